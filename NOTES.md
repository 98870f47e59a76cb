# Notes

## Rules that must always hold
1. A repeated passage counts as new only on its first appearance, regardless of spacing, within the limits that README.md gives. A sentence that's really different still counts as new.
2. A passage is filler only if an earlier one had the very same words, apart from those with a digit and those in each one's own address.
3. Each fetch in the log counts once, however the crawler's writes are cut up.
4. No pattern is proposed for exclusion before its minimum sample is reached.
5. A branch that's shown as productive is never proposed, alone or as part of a larger one.
6. The name that a branch is given never changes whether it's proposed.
7. After any switching of filler, every branch is judged as if the program had started with that setting.
8. A status matters only if its fetch failed, and a failed fetch never changes a branch's "Lately", or which text is new.
9. Every address that a proposal blocks would also be blocked by a proposal for the same log without its failed lines.
10. Every proposal states exactly how much previously collected new text it would have lost, and exactly how much of that is filler.
11. Accepting a branch's rule never lowers its "Nowhere else".
12. Nothing is excluded unless a curator accepts it, and saving never loses the other lines of the exclusions file.
13. A saved exclusion blocks just the addresses that its proposal counted.
14. No rule is saved on the strength of fetches that the log no longer has when `a` is pressed.

## Other rules
These are the rules that neither SPEC.md nor README.md gives.

### Passages
- A passage ends at a sentence mark, even in "Dr." or "3.14". It also ends at any of Unicode's line breaks, such as a bare CR or a form feed, unless the very next line begins in lower case or is a wrapped number. That number's digits may be of any script.
- A passage needs a letter. Punctuation at its start is ignored, but its case and its numbers aren't. Its characters are counted without spacing.
- A sentence that's been seen before, together with any headings above it, adds nothing, wherever its lines are broken.
- An ending that reads the same as an earlier heading or list item is a repeat. A heading that reads the same as an earlier ending of several lines isn't.
- The lines of a repeat count as seen, so none of them is new if it turns up by itself later.
- For "Nowhere else", a page that repeats an ending is a source for the passages of every earlier cut of that ending. A page that has only a part of a passage isn't a source for it, so the figure errs on the high side.

### Dates and filler
- An address also has a date if it has a number and either "calend" or "kalend". A date's name is one whose last word is year, month, week, day or date.
- A passage on an address with a date only changes another's date if it differs from an earlier one on a dated page, even the same page, only in numbers, punctuation, case or English month and day names. It still counts as new and as lost, and its frame counts as seen.
- A part of a path is later than its date if the parts before it read as a date by themselves, so copies of `/2024/03/10-tips.html` are a maze. The part's letter may be of any script, and is taken as it's spelled, so `%C3%A9` has one.
- An accent or a vowel sign that follows no letter or digit is in no word. In an address, a `%` that begins no escape, and escaped bytes that aren't UTF-8, end a word.

### Patterns
- Addresses are compared as they're spelled, apart from a #fragment. So http and https are different sites, and the order of a query matters.
- An address is divided at each `/ ? & = ;`. Whatever follows its 32nd part stays in one branch.
- Three values that differ only in their digits, or two years, become `{n}`.
- A value with five addresses keeps its own branch, unless it looks like a hexadecimal id. If more than 30 would, only those with ten times the median do. Five or more other values become `*`.
- Below a site, a branch isn't divided until it has the minimum sample.
- A value that has only failed gets the branch that it would have had if it had answered, unless that would take in a value that has. Then it goes in `{n}` if there's one for it, and otherwise in `*`.
- A section that failures have kept from being judged may have no branch of its own, because a few of its addresses have answered and belong elsewhere. Then no branch that has one of its other addresses is proposed.
- A branch that's only there because of failed addresses, such as `/docs…` above a lone `/docs/print/{n}`, is never proposed. When it would be exhausted, the tree shows its parts in its place. If it's too deep to have parts, it's "mixed".

### Verdicts and proposals
- "Lately" covers the latest quarter of a branch's fetches, and at least the minimum sample. The joint yield of small parts covers all their fetches, and leaves out whatever "Lately" does.
- The five fetches with text that let a small branch protect those above it needn't be among those that its "Lately" covers.
- A fetch that found only filler counts toward the name "dried up" just while filler is counted.
- The widest exhausted branches are proposed, but a whole site only if no part of it can be. Any exhausted branch can be accepted from the tree.
- Nothing is proposed until the log has been read to its end. Switching filler redraws the tree for all the fetches that have been read, so during a burst of them nothing is proposed until the rest have been.
- Accepting reads the latest fetches first, and is refused if they overturn the proposal or can't be read. If they only add to its loss, the rule is saved, and the notice gives the larger loss.
- The lists and an open review show the figures as of the last redrawing, which on a large crawl can be some seconds behind the totals at the top. They then say "as of fetch N".
- A dismissal lasts until the program ends.

### Reviews
- A review mentions filler only if its branch has some, or to say that it's counted. The commonest frame, its count and its earliest passage are those of that branch, and the quotation is read from the log, as samples are.
- Samples are picked when a review is opened. They're picked again if its rule stops blocking one, if a page arrives with more new characters that aren't filler, or if it was opened while the log was being read.
- The first sample is a failed fetch only if all the branch's fetches are.
- A sample leaves out the spacing at its start, and shows a run of blank lines as one. It shows at most 20,000 bytes of what's left. They take in its first new passage that isn't filler, or its first filler if it has no other.

### Files
- A status goes by its value, so `503.0` is a failure. If a line has several, the last counts.
- A fetch counts as soon as its object is whole, even with no line break. Anything that follows it on that line is read as if it were another line.
- The log and `--out` have to be files, and not pipes or devices.
- A log that's only touched, or overwritten in place with the same bytes, keeps its count. The setting for filler outlasts a log that's replaced.
- Changes that others make to the exclusions file are picked up. Rules that this program wouldn't have written are kept, but the figures don't allow for them.
