# crawl-yield

This terminal program is for curators who collect text with a web crawler, and don't want to spend days fetching the same words at different addresses. It follows the crawler's log, learns each site's address patterns, and shows how much new prose each one yields. It proposes excluding the endless calendars and mazes, and saves the exclusions that you accept.

## Getting started

**1. Follow a log.** From this folder, build the program and start it on a made-up crawl:

    stet build
    python3 demo/crawl.py 2000 > tmp/crawl.jsonl
    tmp/main tmp/crawl.jsonl --out tmp/exclusions.txt

It draws a tree of patterns, and redraws it as the log grows:

    Pattern                           Fetches    New /fetch Lately State
    ▾ https://gazette.example           2,000 13,904   6.95   7.13 productive
    ├▾ /news/{n}…                         793 11,778  14.85  14.57 productive
    │ ├─ (itself)                         607 11,762  19.37  18.89 productive
    │ └─ ?print=1                         186     16   0.08   0.00 duplicate maze
    ├─ /events/{n}/{n}/{n}                393    394   1.00   0.00 endless calendar
    ├▸ /shop…                             380      3   0.00   0.00 duplicate maze
    ├─ /forum;session=*                   218      1   0.00   0.00 duplicate maze
    └─ /wiki/*                            216  1,728   8.00   8.00 productive

`{n}` is a number, `*` is any value that has no branch of its own, and `…` includes everything below. **New** counts new passages, which are sentences, headings and list items. **Lately** is the recent yield per fetch, which a branch is judged by. To watch a log grow, fill it with `python3 demo/crawl.py 2000 40 > tmp/crawl.jsonl &` instead.

**2. Review a proposal.** Press `2` to list the proposals, and Enter to review the first. These figures appear above a sample page:

    Sample          393 fetches of 393 addresses
    Lately          0.00 per fetch in the last 98, against a minimum of 0.50
    Would have lost 394 passages (7,631 characters) of new text
                    392 of them only changing another's date
    Nowhere else    394 passages (7,631 characters) on no other allowed page

**Would have lost** is the text that was new when these pages were fetched. **Nowhere else** is their text that no page outside the branch has, apart from pages that you've excluded. Excluding the branch itself doesn't change it.

**3. Save its rule.** Press `a` to accept, and `q` to quit. tmp/exclusions.txt now has this line:

    ^https://gazette\.example/events/[0-9]+/[0-9]+/[0-9]+(#.*)?$

Give that file to your crawler. Each line is a regular expression that matches whole addresses. Some use `(?!…)`, so the crawler needs Perl-style expressions, as in Python or Java.

## Using it on your own crawl

The log needs a line of JSON for each fetch. `text` may be null, `status` may be left out, and other fields are ignored.

    {"url": "https://gazette.example/news/1", "text": "The ferry is late.", "status": 200}

| Option | Default | Meaning |
|-|-|-|
| `-o`, `--out FILE` | exclusions.txt | Exclusions are saved here. |
| `--min-sample N` | 20 | A pattern is judged once this many different addresses have answered. |
| `--min-yield N` | 0.5 | A pattern is exhausted below this many new passages per fetch. |
| `--count-filler` | | Filler, such as a timestamp, counts toward Lately. |

| Where | Keys |
|-|-|
| Lists | `1` `2` `3` or Tab switch lists, ↑ ↓ move, `f` switches whether filler counts, and `q` quits. |
| Tree | → opens a branch, ← closes it, and Enter reviews it. |
| Proposals | Enter reviews one. |
| Review | `a` accepts and saves, `d` dismisses, ← → change the sample page, ↑ ↓ scroll it, and Esc goes back. |
| Accepted | `w` withdraws an exclusion at once, with no undo. |

## The rules and their limits

NOTES.md has the finer points.

### What's proposed

A branch is **sampling** until it has its minimum sample. Then it's **productive** if its Lately reaches the minimum yield. Otherwise it's exhausted, and can be proposed as an endless calendar, a template maze, a duplicate maze, dried up or having no text.

But it's **mixed**, and only its exhausted parts are proposed, if a part of it is productive or mixed. A part that's too small to judge protects it too, if that part's Lately reaches the minimum and at least five of its fetches found text that Lately counts. So do all its small parts, if they reach the minimum together.

The patterns have limits:
- A rule with `…` also blocks paths that were never fetched. So `/shop…` blocks `/shop/item/1` when only `/shop?sort={n}` and `/shop?size={n}` were seen.
- Good pages that share a `{n}` or `*` with a maze that answers are judged with it.

### Repeats

A passage is new only on its first appearance, and its spacing is ignored. An **ending** is the text from the start of any passage to the end of its sentence. If it reads the same as an earlier ending, none of it is new, wherever its lines are broken and whatever stands above it. So after `We met John there.`, the page `Print view⏎We met⏎John there.` adds only its heading.

A sentence's last line is a **wrapped number**, and continues the line directly above, if it has no letter and at least four digits up to its sentence mark. So `It opened in⏎2005.` is new after `It opened in⏎1999.`

A change of spacing can still make old text count as new, if the text around it differs too:
- A different heading is run into the sentence on either page, as in `Print view We met John there.` A sentence that begins in lower case directly below its heading counts as run in.
- A heading or list item is broken or joined differently, and the text from there to the next sentence mark differs, as in `Spring Tides⏎It rose.` and `Spring⏎Tides⏎It fell.`
- A number that begins a sentence is put on a line of its own, below a different heading.
- A heading or list item is joined to a number below it that's taken for a wrapped one. So a list that's numbered from `1000.` on is new again when it's reordered.

New text can also be missed:
- A line with no letter is in no passage unless it's joined to one with a letter. A number isn't joined if it has under four digits, is below a blank line, or has no sentence mark on its line. So `It rose by⏎15.` adds nothing after `It rose by⏎12.`
- A decimal point ends a passage, so `The fare rose to 3.75.` adds nothing after `The fare rose to 3.50.`

### Calendars

On an address with a date, text that only changes an earlier page's numbers, months or days is left out of Lately. An address has a date if its numbers read as one, or if it has a number and a date's name, such as `month` or `eventDate`. A run-together name counts if its `year`, `month`, `week`, `day` or `date` directly follows `start`, `end`, `cal`, `event`, `from` or `to`. So `calmonth` does, and `candidate` doesn't.

An exhausted branch is an **endless calendar** if more than half of its latest fetches have a date. A fetch doesn't count toward that if it found nothing new, and its path, without the query, has a date in numbers and then a part between slashes that has a letter. So copies at `/2024/03/14/some-post/?replytocom=7` are a duplicate maze.

Both rules go by spelling alone:
- A calendar at `?showmonth=3` is missed, though it may be proposed as a template maze.
- `photodate` and `fiscalyear` count whatever they mean, so pages there that differ only in their figures are proposed as a calendar.
- The name can be wrong both ways. A calendar at `/events/2024/01/list` or `/events/2024/01/15.html` is called a maze if its pages don't name their dates. Copies of a post at `/2024/03/14/123` or `/2024-03-14-some-post` are called a calendar.

### Filler

A maze's pages often stamp the time in a footer, or echo their address, as in `Results for maple`. Such text only fills in a template.

A **word** is a run of letters and digits of any script, with their accents and vowel signs, and its case is ignored. A passage's **frame** is its words in order, without those that have a digit, and then without those in its address's path and query, whose %-escapes are read as UTF-8. A frame may be empty. If that second step leaves out more than four words, counting repeats, the passage is taken for a title, and has no frame.

A new passage is **filler** if an earlier new passage, on any page or site, had the same frame, unless it only changes another's date. Filler counts as new, as lost and in "Nowhere else", but it's left out of Lately. In either setting, so is a repeated fetch that found nothing that Lately counts.

An exhausted branch is a **template maze** if it isn't an endless calendar, and its latest fetches would reach the minimum yield with their filler. To help you check that guess, a review states how much of the loss is filler, and quotes the earliest filler of the commonest frame, with its count. It begins with the page that has the most new characters that aren't filler, and shows filler in yellow italics.

The guess has limits:
- Real pages that differ only in their figures, such as prices or scores, are filler too. So are short entries that differ only in words of their address. If you want those, press `f`. The top line then says "filler counted", and no exclusion or dismissal changes.
- Counting filler doesn't rescue figures at dated addresses, so reports at `/weather/2024/03/14` are proposed as a calendar in either setting.
- In scripts without spaces, such as Chinese, Japanese or Thai, a whole clause is one word. So an echo inside a clause is missed, and different sentences with a digit in each clause share the empty frame, and are taken for filler.
- A template is missed if it's filled with words that aren't in the address, such as a month's name, or if it echoes more than four words, or spells them differently. Accents and their encoding count, `ß` isn't `SS`, and Turkish `ı` isn't `I`.

### Failed fetches

A fetch has **failed** if its `status` is a whole number, either 429 or from 500 to 599. Any other status, such as 404 or the string `"503"`, is ignored, so a maze of 404s is still proposed.

A failed fetch still needs its `url` and `text`. It counts, as does its address, in the totals, lists and reviews, but it's taken to have no text. It's left out of Lately, the joint yield of small parts and the choice of a name. A review says how many fetches failed, and a failed sample shows its status.

An address's first fetch that doesn't fail is judged as its first, and only then does it count toward the minimum sample. So a branch that has only failed stays "sampling", with a dash for Lately. If a branch is too small to judge, and a whole minimum sample of its addresses have only failed, the branches above it are mixed when they'd be exhausted.

Failures can narrow a proposal or hold it back, but never cause or widen one. The addresses that have answered are grouped as if there were no others. The rest count in any pattern that matches them, and otherwise get branches of their own.

That has limits:
- An apology with status 200, or with no status, is taken for a page.
- A maze that only ever fails isn't proposed by itself.

### The log

A line that can't be read, or has no `text`, is skipped, and the screen counts those. A fetch that's appended to a broken line is skipped with it.

If the log is replaced, corrected or cut short, it's counted again from its start. The screen can miss a correction if the log also grew since the last look, usually a quarter of a second earlier, or if it came within one tick of the disk's clock after the last write. The old figures then stay until you press `a`. That checks all that was read, and if any has changed, nothing is saved and the count starts again.

### Speed

A demo log of a million fetches (860 MB) took 17 seconds and 980 MB to load. At that size, each redrawing or press of `f` holds up the keys for almost a second, or half as long again if some fetches failed. Checking the log before saving takes a quarter of a second.

Long lists cost more for their size: two million different lines with no sentence mark took 2.5 seconds and 310 MB. Such text is slower still if each page wraps it differently: 10,000 pages of 1,000 words took 25 seconds. Finding filler adds 15% to 75% to the time, and up to 60% to the memory. It can more than double the time if addresses have hundreds of different words, and pages only a few.

## What's proved, and what's only tested

Each item in these lists is proved for every input on which the code returns an answer. Anything that isn't listed is at most tested. Texts and frames are compared by a fingerprint of 128 bits of SHA-256, and different ones are assumed to get different fingerprints.

**New text and filler**
- The passages and characters recorded for a fetch are exactly those of its page's new passages, and add up to the total. A passage is new just if it hasn't appeared before, and isn't part of a repeated sentence or ending.
- Spacing can't change the fingerprint of a passage, an ending or a sentence, or a passage's length, or which sentences a page has. So a copy of an earlier page adds nothing, however it's spaced. A page's passages have as many letters as the page.
- Given the frames of a page's new passages, and which of them only change a date, its recorded filler is exactly the others whose frame an earlier one had.

It's only tested which characters end a sentence, and which line breaks begin a passage. So are spotting dates, picking out the new passages to frame, and working out their frames.

**Failed fetches**
- A failed fetch has no new text, and leaves the passages and frames that have been seen as they were.
- An address counts toward a sample just once, at its first fetch that doesn't fail.
- Given each fetch's figures, the Lately of a branch's addresses is what it would be without their failed fetches.
- Given the figures of a branch's parts, it isn't exhausted if one is too small to judge and has a minimum sample of addresses that have only failed.

Reading a status is only tested. So is that failures are left out of names and joint yields, change no other fetch's figures, regroup no address that has answered, and never cause or widen a proposal. So is the protection of a failed section that has no branch of its own.

**Proposals**
- Each branch and each listed proposal counts exactly the fetches, addresses, new passages and characters that its pattern matches, as of the last redrawing. Given each fetch's figures, a branch's Lately is exact too, under the current setting for filler.
- Only an exhausted branch with the minimum sample is proposed, and no branch at any depth below it is productive or mixed.
- A branch isn't exhausted if its Lately reaches the minimum. Nor is it if that's so of a branch below it, however small, that has five fetches with text that Lately counts.
- Given the same samples, yields and failures, names can't change whether a branch is exhausted. An exhausted branch with the minimum sample can be proposed under any name.
- Switching filler leaves each site's tree just as it would be learned afresh.
- A review's "Would have lost", "Filler" and number of failed fetches are exact sums over the matching fetches that had been read when it was last drawn up. Its samples are among those. It offers its pattern only if that has the minimum sample, and the log has been read to its end.

Learning the patterns and matching one part of an address are only tested. So is that branches side by side share no address, that a maze does get proposed, and that small parts protect together. That each address has a branch to go to is checked whenever a branch is divided. The choice of names, samples and quotations, "Nowhere else", redrawing the lists after a switch, and everything that the screens draw are only tested.

**Saving**
- No file is changed except by accepting just after `a` is pressed, or withdrawing just after `w` is.
- A rule is saved only if the log has just passed its check.
- Given the file's contents, accepting only adds to their end, and gives the rule a line of its own unless it has one. Withdrawing removes the rule's lines, and keeps the others byte for byte and in order.

It's only tested that the check, a 64-bit checksum, notices any change, and that accepting reads the latest fetches first. So is that the rule is the one on the screen, begins with `^` and has no line break, and that the file is read and written safely, through crashes and beside another curator. That a rule blocks just what its proposal counted is only tested, with Python's regular expressions.

**The log**
- Its lines depend only on its bytes, wherever the reads of it end. Each line that has ended and isn't blank counts once, as a fetch or as unreadable.

Reading the file, noticing that it's been replaced or rewritten, finding where a line's object ends, and reading its JSON are only tested.
