# Notes

## Open questions
- **Must a small branch's five fetches with text be among those that "Lately" covers?** Here they needn't, which protects more. It only matters if the branch's few addresses have been fetched again and again.

The owner has settled these as they're answered here.
- **Does an address that has only failed count toward the minimum sample?** Here it doesn't, or one empty page and 19 failures could get a pattern excluded. So a maze that only ever fails is never proposed by itself.
- **May a section that has only failed be proposed as part of a larger branch?** Not here, if it's too small to judge and the addresses that have only failed would fill a minimum sample. The branch above is "mixed" until the crawler has retried them, and its exhausted parts are still proposed. A section with fewer is only taken in by a rule that would have blocked it anyway.
- **Should `w` ask first?** Here it acts at once, and has no undo.
- **While filler is counted, does a fetch that found only filler count toward "dried up"?** Here it does, since it counts toward the yield that dried up. Only the name is affected.
- **Are `Straße` and `STRASSE` the same word?** Here they aren't, since that would make `Maße` and `Masse` the same too. Nor is an accented letter the same as a letter and a separate accent. Both err toward less filler.
- **Is a part later than a date if it begins with the day?** Here a part is later if the parts before it read as a date by themselves. So copies of the post `/2024/03/10-tips.html` are a maze, but so is a calendar at `/events/2024/01/15.html` whose pages are all the same. Only the name is affected.
- **What is a passage?** The spec doesn't say. Here it's a sentence, or a heading or list item on a line of its own.
- **What does "would have lost" count?** It may mean the text that was first found on the excluded pages, or only the text that no other page has. A review states both.
- **What is a sample?** Here it's a number of different addresses, so that one page that's fetched again and again can't get a pattern excluded.
- **Is a passage new if only a number has changed?** Here it is. But it's filler, or only changes another's date, so by default it's left out of the judging.
- **Should accepting be refused if the loss has grown since it was shown?** Here it's saved if the pattern is still proposed, and the notice gives the larger loss.
- **Is a heading a repeat of an earlier ending of several lines?** Here it isn't.
- **Which passages is a page that repeats an ending a source for?** Here it's those of every earlier cut of that ending.
- **Which crawler?** None is named. The log is JSON Lines and the exclusions are regular expressions, since most crawlers can write the one and read the other.

## Rules that must always hold
1. A repeated passage counts as new only on its first appearance, regardless of spacing, within the limit that README.md gives. A sentence that's really different still counts as new.
2. No pattern is proposed for exclusion before its minimum sample is reached.
3. Every proposal states exactly how much previously collected new text it would have lost, and exactly how much of that is filler.
4. A saved exclusion blocks just the addresses that its proposal counted.
5. A branch that's shown as productive is never proposed, alone or as part of a larger one.
6. Nothing is excluded unless a curator accepts it, and saving never loses the other lines of the exclusions file.
7. Each fetch in the log counts once, however the crawler's writes are cut up.
8. The name that a branch is given never changes whether it's proposed.
9. A passage is filler only if an earlier one had the very same words, apart from those with a digit and those in each one's own address.
10. After any switching, every branch is judged as if the program had started with that setting.
11. A failed fetch never changes a branch's "Lately", or which text is new.
12. A log with no failed fetch gives the same answers as it would with no statuses.
13. Every address that a proposal blocks would also be blocked by a proposal for the same log without its failed lines.
14. No rule is saved on the strength of fetches that the log no longer has when `a` is pressed.
15. Accepting a branch's rule never lowers its "Nowhere else".

## Other rules
Passages
- A passage ends at a sentence mark, even in "Dr." or "3.14". It also ends at a line break, unless the very next line begins in lower case, or is a wrapped number as README.md describes. Any of Unicode's line breaks counts, such as a bare CR or a form feed.
- A wrapped number's four digits may be of any script.
- A passage needs a letter. Punctuation at its start is ignored, but case isn't. Its characters are counted without spacing.
- A sentence that's been seen before, together with any headings above it, adds nothing, wherever its lines are broken.
- An ending that reads the same as an earlier heading or list item is a repeat too.
- The lines of a repeat count as seen, so none of them is new if it turns up by itself later.
- A page that has only a part of a passage isn't a source for it, so "Nowhere else" errs on the high side.

Filler
- A new passage is filler if an earlier new passage, on any page or site, had the same frame, as README.md describes. It still counts as new, as lost, and in "Nowhere else".
- A passage that only changes another's date isn't filler, but its frame counts as seen.
- An accent or a vowel sign that follows no letter or digit is in no word. In an address, a `%` that begins no escape, and escaped bytes that aren't UTF-8, end a word.
- A review of a branch with no filler doesn't mention any, apart from saying when it's counted.
- A frame's count, and its earliest filler passage, are those of the branch under review. The quotation is read from the log, as samples are.
- Switching changes no exclusion or dismissal, and the setting outlasts a log that's replaced. Switching redraws the tree for all the fetches that have been read, so during a burst of them nothing is proposed until the rest have been.

Failed fetches
- A fetch has failed if its `status` is a whole number, either 429 or from 500 to 599. That goes by value, so `503.0` is one. If a line has several statuses, the last counts.
- A failed fetch counts as a fetch, and its address as an address, in the totals, the lists and the reviews. It has no text, so it's no source for "Nowhere else".
- It's left out of "Lately", the joint yield of small branches and the choice of a name. An address's first fetch that doesn't fail is judged as its first.
- A branch whose fetches have all failed is "sampling", and has a dash for "Lately".
- A review says how many of its fetches failed, if any did. Failed fetches are picked as samples too, and show their status in place of their text. But the first sample is a failure only if all the fetches are.

Patterns
- Addresses are compared as they're spelled, apart from a #fragment. So http and https are different sites, and the order of a query matters.
- An address is divided at each `/ ? & = ;`. Whatever follows its 32nd part stays in one branch.
- Three values that differ only in their digits, or two years, become `{n}`.
- A value with five addresses keeps its own branch, unless it looks like a hexadecimal id. If more than 30 would, only those with ten times the median do. Five or more other values become `*`.
- Below a site, a branch isn't divided until it has the minimum sample.
- Those rules group the addresses that have answered as if there were no others. A value that has only failed gets the branch that it would have had if it had answered, unless that would take in a value that has. Then it goes in `{n}` if there's one for it, and otherwise in `*`.
- A branch that's only there because of failed addresses, such as `/docs…` above a lone `/docs/print/{n}`, is never proposed. When it would be exhausted, the tree shows its parts in its place. If it's too deep to have parts, it's "mixed".

Verdicts
- "Lately" covers the latest quarter of a branch's fetches, and at least the minimum sample. It leaves out filler, unless that's being counted, and so does the joint yield of branches that are too small to judge. In either setting, both leave out a fetch of an address again that found nothing that they count.
- An exhausted branch is a "template maze" if it isn't an endless calendar, and the fetches that "Lately" covers would reach the minimum yield with their filler. While filler is left out, a fetch that found only filler doesn't count toward "dried up".
- An address has a date if its numbers read as one, or if it has a number and either "calend", "kalend" or a name whose last word is year, month, week, day or date. README.md says when a run-together name counts.
- The letter that follows a path's date may be of any script, and is taken as it's spelled, so `%C3%A9` has one.
- On an address with a date, a passage that differs from an earlier one on a dated page, even the same page, only in numbers, punctuation, case or English month and day names is left out of "Lately". It still counts as new, and as lost.
- A branch with a low yield is "mixed", and isn't proposed, if a branch below it is productive, or if those that are too small to judge reach the minimum yield together. It's also mixed if one of those has as many addresses that have only failed as the minimum sample, or if its "Lately" reaches the minimum and at least five of its fetches found text that "Lately" counts.
- A section that failures have kept from being judged may have no branch of its own, because a few of its addresses have answered and belong elsewhere. Then no branch that has one of its other addresses is proposed.
- The widest exhausted branches are proposed, but a whole site only if no part of it can be. Any exhausted branch can be accepted from the tree.
- Nothing is proposed until the log has been read to its end. Accepting reads the latest fetches first, and is refused if they overturn the proposal or can't be read.
- The lists and an open review show the figures as of the last redrawing, which on a large crawl can be some seconds behind the totals at the top. They then say "as of fetch N".
- A dismissal lasts until the program ends.

Files
- A line of the log that can't be read is skipped, and the screen counts them. That includes one with no `text` field.
- A fetch counts as soon as its object is whole, even with no line break. Anything that follows it on that line is read as if it were another line.
- The log and `--out` have to be files, and not pipes or devices.
- If the log is replaced, rewritten or cut short, the count starts again from the new log, within the limit that README.md gives. A log that's only touched, or overwritten in place with the same bytes, keeps its count.
- A review's samples are picked when it's opened. They're picked again if its rule stops blocking one, if a page arrives with more new characters that aren't filler, or if it was opened while the log was being read.
- A sample leaves out the spacing at its start, and shows a run of blank lines as one. It shows at most 20,000 bytes of what's left. They take in its first new passage that isn't filler, or its first filler if it has no other.
- Changes that others make to the exclusions file are picked up. Rules that this program wouldn't have written are kept, but the figures don't allow for them.
