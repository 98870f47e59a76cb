# crawl-yield

Is the crawl finding text? This terminal monitor follows a crawler's log, learns the site's address patterns, and shows how much new prose each one yields. It proposes excluding the endless calendars, duplicate mazes and template mazes, and saves the exclusions that you accept.

    Pattern                           Fetches    New /fetch Lately State
    ▾ https://gazette.example           2,000 13,904   6.95   7.13 productive
    ├▾ /news/{n}…                         793 11,778  14.85  14.57 productive
    │ ├─ (itself)                         607 11,762  19.37  18.89 productive
    │ └─ ?print=1                         186     16   0.08   0.00 duplicate maze
    ├─ /events/{n}/{n}/{n}                393    394   1.00   0.00 endless calendar
    ├▸ /shop…                             380      3   0.00   0.00 duplicate maze
    ├─ /forum;session=*                   218      1   0.00   0.00 duplicate maze
    └─ /wiki/*                            216  1,728   8.00   8.00 productive

`{n}` is a number, `*` is any value that has no branch of its own, and `…` includes everything below. **New** counts new passages, which are sentences, headings and list items. **Lately** is the yield that a branch is judged by, which leaves out filler unless you ask for that to be counted.

A branch with a low yield is **mixed**, and isn't proposed, if a part of it is productive. Its exhausted parts still are. A part that's too small to judge protects it too, if that part's **Lately** reaches the minimum, and at least five of its fetches found text that **Lately** counts. So do all its small parts, if they reach the minimum together.

The patterns have limits:
- A rule with `…` also blocks paths that were never fetched, even if the maze was only in a query, so `/shop…` blocks `/shop/item/1` when only `/shop?sort={n}` and `/shop?size={n}` were seen.
- Good pages that share a `{n}` or `*` with a maze that answers are judged with it.

## What counts as a repeat

A passage is new only on its first appearance, and its spacing is ignored. Line breaks can't always tell a heading from wrapped prose, so there's a second rule. An **ending** is the text from the start of any passage to the end of its sentence. If it reads the same as an earlier ending, none of it is new, wherever the lines of either were broken and whatever stood above them. So after `We met John there.`, a copy that says `Print view⏎We met⏎John there.` adds only its heading.

That has a limit. A change of spacing can still make old text count as new if the text around it differs too:
- A different heading is run into the sentence on one line, on either page, as in `Print view We met John there.` A sentence that begins in lower case directly below its heading counts as run in.
- A heading or list item is broken or joined differently, and the text from there to the next sentence mark differs, as in `Spring Tides⏎It rose.` and `Spring⏎Tides⏎It fell.`
- A number that begins a sentence is put on a line of its own, below a different heading.
- A heading or list item is directly above a number that's taken for a wrapped one, as described next, and the two are counted as one passage. So a list that's numbered from `1000.` on counts as new again when it's reordered.

A sentence's last line continues the line directly above it if, up to and including its sentence mark, it has no letter and at least four digits. So `It opened in⏎2005.` is new after `It opened in⏎1999.` A line with no letter is still in no passage if it isn't joined to one with a letter, and a sentence that differs only there is missed. That happens if the number has fewer digits, which are taken for a list's number, or is below a blank line, or has no sentence mark on its line. So `It rose by⏎15.` adds nothing after `It rose by⏎12.`

A change only after a decimal point can be missed, so `The fare rose to 3.75.` adds nothing after `The fare rose to 3.50.`

## What counts as a calendar

A calendar's pages each name their own date. So on an address with a date, text that only changes an earlier page's numbers, or its months and days, is left out of **Lately**. An address has a date if its numbers read as one, or if it has a number and a date's name, such as `month` or `eventDate`. A run-together name counts if what stands directly before its `year`, `month`, `week`, `day` or `date` ends in `start`, `end`, `cal`, `event`, `from` or `to`. So `calmonth` is a date's name, and `candidate` isn't.

That goes by spelling alone. A calendar at `?showmonth=3` is missed, though it may be proposed as a template maze. And `photodate` or `fiscalyear` counts whatever it means, so pages there that differ only in their figures are proposed as a calendar.

An exhausted branch is named an "endless calendar" if more than half of its latest fetches count toward that name. A fetch counts if its address has a date, unless it found no new passage, its path has numbers that read as a date, and a later part of the path has a letter. The path's parts are divided by `/`, and the query isn't in it. So copies at `/2024/03/14/some-post/?replytocom=7` are a duplicate maze.

That can be wrong both ways, though only in the name. A calendar at `/events/2024/01/list` or `/events/2024/01/15.html` is called a maze if its pages don't even name their dates. Copies of a post at `/2024/03/14/123` or `/2024-03-14-some-post` are still called a calendar.

## What counts as filler

A maze's pages are seldom exact copies. They stamp the time in a footer, or echo their address, as in `Results for maple`. Such text is new, but it only fills in a template.

A **word** is a run of letters and digits of any script, with their accents and vowel signs, and its case is ignored. An address's words are those of its path and query, with %-escapes read as UTF-8. A passage's **frame** is its words in order, without those that have a digit, and then without those of its own address. A frame may be empty. If that second step leaves out more than four words, counting repeats, the passage is taken for a title, and has no frame.

A new passage is **filler** if an earlier new passage, on any page or site, had the same frame. One that only changes another's date stays that, and isn't also filler. Filler still counts as new, as lost, and in "Nowhere else", but it's left out of **Lately**. So, in either setting, is a fetch of an address again that found nothing that **Lately** counts.

An exhausted branch is a **template maze** if it isn't an endless calendar, and its latest fetches would reach the minimum yield with their filler. That's a guess, so a review of any branch with filler helps you to check it. It states how much of the loss is filler, and quotes the earliest filler of the commonest frame, with that frame's count. It begins with the page that has the most new characters that aren't filler, and shows filler in yellow italics.

The guess has limits:
- Real pages that differ only in their figures, such as prices, scores or weather reports, are filler too. So are short entries that differ only in words of their address. If you want those, press `f` or start with `--count-filler`. The top line then says "filler counted", and no exclusion or dismissal changes.
- Counting filler doesn't rescue figures at dated addresses, so weather reports at `/weather/2024/03/14` are proposed as a calendar in either setting.
- In scripts without spaces, such as Chinese, Japanese or Thai, a whole clause is one word. So an echo inside a clause is missed. And a clause with a digit is left out whole, so quite different sentences that have a number in each clause share the empty frame, and are taken for filler.
- A template is missed if it's filled with words that aren't in the address, such as a month's name or a random tip, or if it echoes more than four words, or spells them differently. Accents count, as does the way that they're encoded, and `ß` isn't `SS`, nor is Turkish `ı` the same as `I`.

## What counts as a failed fetch

A site that's overloaded, or is throttling the crawler, answers every address with the same apology. That isn't held against its pages. A fetch has **failed** if its `status` is a whole number, either 429 or from 500 to 599. Any other status, such as 404 or the string `"503"`, is ignored, so a maze of 404s is still proposed.

A failed fetch still needs its `url` and `text`, and counts as a fetch in the totals, the lists and the reviews. But it's taken to have no text, whatever its line says. In either setting for filler, it's left out of **Lately**, of the joint yield of branches that are too small to judge, and of the choice of a branch's name. A review says how many of its fetches failed, and a sample page that failed shows its status in place of its text.

Crawlers retry, so an address's first fetch that doesn't fail is judged as its first. Only then does the address count toward the minimum sample. A branch whose fetches have all failed stays "sampling", with a dash for **Lately**. If a branch is too small to judge, and the addresses in it that have only failed would fill a minimum sample, the branches above it aren't proposed either. They're "mixed", unless they're productive or too small themselves.

Failures can narrow a proposal or hold it back, but never cause or widen one. The addresses that have answered are grouped as if there were no others. Those that have only failed count in any pattern that matches them, and otherwise get branches of their own.

That has limits:
- An apology that's sent with status 200, or logged with no status, is still taken for a page.
- A maze that only ever fails isn't proposed by itself.

## Running it

    stet build
    python3 demo/crawl.py 2000 > /tmp/crawl.jsonl
    tmp/main /tmp/crawl.jsonl --out /tmp/exclusions.txt

To watch it grow, fill the log with `python3 demo/crawl.py 2000 40 > /tmp/crawl.jsonl &` instead.

The log has a line of JSON for each fetch. `text` may be null, `status` may be left out, and other fields are ignored.

    {"url": "https://gazette.example/news/1", "text": "The ferry is late.", "status": 200}

A line that can't be read is skipped, and the screen counts those. A fetch that's appended to a broken line is skipped with it.

If you replace or correct the log while it's being followed, it's counted again from its start. The screen can miss a correction if the log also grew since the last look at it, usually a quarter of a second earlier, or if it was made within one tick of the disk's clock after the last write. The old figures then stay until you press `a`. That always checks all that was read, and if any of it has changed, nothing is saved and the count starts again.

| Option | Default | |
|-|-|-|
| `--out FILE` | exclusions.txt | where accepted exclusions are saved |
| `--min-sample N` | 20 | how many different addresses a pattern needs before it's judged, apart from those that have only failed |
| `--min-yield N` | 0.5 | a pattern is exhausted below this many new passages per fetch |
| `--count-filler` | | start with filler counted, and not left out of the judging |

| Where | Keys |
|-|-|
| Lists | `1` `2` `3` or Tab switch between Tree, Proposals and Accepted. ↑ ↓ move, `f` switches between leaving filler out and counting it, and `q` quits |
| Tree | → opens a branch, ← closes it, and Enter reviews it |
| Proposals | Enter reviews one |
| Review | `a` accepts and saves, `d` dismisses, ← → change the sample page, ↑ ↓ scroll it, and Esc goes back |
| Accepted | `w` withdraws an exclusion at once |

A review states two losses, in passages and characters. **Would have lost** is the text that was new when the pattern's pages were fetched. **Nowhere else** is the text on those pages that no allowed page outside the branch has, given the exclusions that you've already accepted. It's the same whether or not some or all of the branch itself is excluded.

The exclusions file has a regular expression on each line, which matches whole addresses. Some use `(?!…)`, so the crawler needs Perl-style expressions, as in Python or Java. Accepting the calendar above saves this:

    ^https://gazette\.example/events/[0-9]+/[0-9]+/[0-9]+(#.*)?$

A demo log of a million fetches (860 MB) took 17 seconds and 980 MB to load. At that size, each redrawing of the tree, or press of `f`, holds up the keys for almost a second, or half as long again if some fetches failed. Checking that log before a rule is saved takes a quarter of a second. Every ending is remembered, so long lists and menus cost more for their size: two million different lines with no sentence mark took 2.5 seconds and 310 MB. A long text with no sentence mark is slower still if it's wrapped differently on every page: 10,000 such pages of 1,000 words took 25 seconds. Finding filler adds 15% to 75% to the time, and up to 60% to the memory. It can more than double the time if every address has hundreds of different words, and every page only a few.

## What's proved, and what's tested

Each of these is proved for every input, and is followed by where its proof stops.

**New text**
- The passages and characters recorded for a fetch are exactly those of its page's new passages. A passage is new just if it hasn't appeared before, and isn't part of a repeated sentence or ending. The fetches add up to the total of new passages.
- Spacing can't change the fingerprint of a passage, an ending or a sentence, or a passage's length, or which sentences a page has. So a copy of an earlier page adds nothing, however it's spaced. A page's passages have as many letters as the page does.
- Texts are compared by fingerprint, which is 128 bits of SHA-256, so different texts are assumed to get different ones. Which characters end a sentence, and which line breaks begin a passage, are only tested.

**Filler**
- Given the frames of each page's new passages, and which of them only change a date, the filler recorded for a fetch is exactly the passages and characters of the others whose frame an earlier one had.
- A review's "Filler" line is exactly the sum of those, for the same fetches as its "Would have lost".
- Picking out a page's new passages for this, and working out their words and frames, are only tested, against plain models. Frames are compared by fingerprint too.

**Failed fetches**
- Given which fetches failed, such a fetch has no new text, and leaves the passages and frames that have been seen as they were.
- An address counts toward a sample just once, at its first fetch that doesn't fail.
- Given each fetch's figures, the "Lately" of the addresses in a branch is just what it would be without their failed fetches.
- A review's number of failed fetches is exact, for the same fetches as its "Would have lost".
- Given the figures of a branch's parts, it isn't exhausted if one of them is too small to judge and has a minimum sample of addresses that have only failed.
- Reading a line's status is only tested. So is that failed fetches are left out of a branch's name and of the joint yield of small branches, and that the other fetches' figures are those of a log without them.
- None of this covers which addresses share a branch. It's only tested, on drawn sites, that failures regroup no address that has answered, and never cause or widen a proposal. The protection of a failed section that has no branch of its own is only tested too.

**Proposals**
- Each branch of the tree counts exactly the fetches, different addresses, new passages and characters of the fetches that its pattern matches.
- So does each row of the Proposals list, and it has at least the minimum sample. The tree and the list are exact for the fetches that had been read when they were last redrawn, and "as of fetch N" gives their number.
- A review's "Would have lost" figures are exact for all the fetches that had been read when it was opened or last redrawn. Its samples are among those fetches, and match its pattern. It offers its pattern only if that has the minimum sample, and the log has been read to its end.
- Only an exhausted branch is proposed, and no branch at any depth below it is productive or mixed. A branch isn't exhausted if its "Lately" reaches the minimum. That protects the branches that the tree has, and not good pages that share a `{n}` or `*` with a maze.
- Nor is a branch exhausted if one below it, however small, has a "Lately" that reaches the minimum and five fetches that found text which "Lately" counts.
- Given each fetch's figures, every branch's "Lately" is exactly that of its fetches under the current setting for filler. A switch leaves each site's tree just as it would be learned afresh with the new setting.
- Given the samples and yields of a branch and its parts, the names that they're given can't change whether it's exhausted. An exhausted branch with the minimum sample can be proposed under any name.
- Matching one part of an address, redrawing the lists after a switch and drawing the figures are only tested. So is that branches side by side share no address. That each address has a branch to go to is checked whenever a branch is divided.
- It's only tested that a maze does get proposed, and that small branches which yield text together protect the branch above them.

**Saving**
- No file is changed except by accepting just after `a` is pressed, or withdrawing just after `w` is.
- A rule is saved only if the log has just been checked, and has passed. That the check notices any change to what was read is only tested. It goes by a 64-bit checksum.
- Given the file's contents, accepting only adds to their end. It gives the rule a line of its own, unless it has one already. Withdrawing removes the rule's lines, and keeps all the others, byte for byte and in order.
- That the rule is the one on the screen and has no line break, and that those contents are the file's and are written back safely, through crashes and beside another curator, are only tested.
- That a rule blocks just what its proposal counted is only tested, by Python's regular expressions. test/drawn_sites.stet runs the rules for 200 drawn sites, on their fetched addresses and on others. test/crawler_agrees.py runs those that the built program saves for one site, against the figures on its screen.

**The log**
- The log's lines depend only on its bytes, wherever the reads of it end. Each one that has ended and isn't blank counts once, as a fetch or as unreadable.
- Reading the file, noticing that it's been replaced or rewritten, finding where a line's object ends, and reading a line's JSON are only tested.

Also only tested: learning patterns, spotting calendars, choosing a branch's name, the "Nowhere else" figure and a sample's dimmed text (against plain models), which pages are picked as samples, which filler is quoted and its count, that accepting reads the latest fetches first, and the screens.
