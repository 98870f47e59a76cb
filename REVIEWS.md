# Reviews

## 2027-01-09, of 6560c51

I ran the built program in a terminal, mostly at 80 by 24, and found one bug.

These were right:
- The ticket's cases 1 and 2, and 96 reviews of random logs with failures and retries. I compared their counts, "Lately" and both losses with a Python model that ran each review's rule.
- A log that grew just before accepting, or was replaced, emptied, deleted or reached through a link. An exclusions file behind a link, in a missing folder, or shared by two curators.
- Control characters, broken escapes, repeated statuses, extreme options, tiny screens and the fullest review.
- A million failed fetches, 200,000 sites, 300,000 filter addresses, a page of a million sentences and an address of 1 MB. Each loaded in under 4 seconds.

### Bug: one failed fetch gets a productive branch proposed as "dried up"

**Input.** One site, with the default options. Stories are as in the ticket.
1. `/forum/1/1` to `/forum/1/40` are stories.
2. `/forum/2/1` to `/forum/2/100` each read `Nothing here.`
3. `/forum/3/1` reads `Service unavailable.`, with status 503.

**The right answer** is the one that's shown before that last line. `/forum/1/{n}` is productive, with Lately 3.00, and only `/forum/2/{n}` is proposed, which would have lost 1 passage. The ticket says that a failed fetch never changes a branch's "Lately" (rule 11 in NOTES.md), and it was written so that an outage can't get good stories proposed.

**What the program did.** After the last line, both branches are gone. The stories are in `/forum/{n}/{n}`, with Lately 0.00. It's proposed as "dried up", and would have lost 121 passages. Pressing `a` saves `^https://a\.org/forum/[0-9]+/[0-9]+(#.*)?$`, which blocks every story, and the maze can no longer be accepted by itself. The tree is the same after a restart with filler counted.

NOTES.md does say that failed addresses can regroup branches. It doesn't say that this can turn a productive branch into a proposal, and I don't think that an owner could have wanted that.

Two more inputs show the same:
- `/news/{n}` has 40 stories. Then `/shop/{n}` has 45 pages, and 12 other sections have 25 each, all reading `Nothing here.` The news is productive. Then 17 new sections each have five numbered addresses, with status 503. Now the only branch is `/*/{n}`, which is proposed as a duplicate maze, news and all.
- 30 pages at `/wiki/TITLE` read `Nothing here.`, and then `/wiki/ferry` has 15 sentences of its own. `/wiki/*` is productive, with Lately 0.75. Then four addresses like `/wiki/ferry?rev=1` fail. Now the row `/wiki/*` has Lately 0.03, and is proposed, though its rule spares `/wiki/ferry`.

### For the owner to decide

These look deliberate, but could hurt a curator. I saw each of them.
1. **Should an outage that's spread over small sections widen a proposal?** `/docs/print/{n}` has 100 copies, and 20 other sections of `/docs/` each have 15 addresses that have only failed. All of `/docs…` is proposed as a duplicate maze that would have lost 1 passage, though 300 of its 400 addresses have never answered. The review does say "300 failed". One section of 19 failed addresses widens it too. This is the second open question in NOTES.md.
2. **Should "Nowhere else" be 0 for a branch that's already excluded?** Accept `/news/{n}` in the ticket's case 2, and review it again from the tree. It read 901 passages, and now reads "0 passages (0 characters) on no other allowed page", though no other page has any of them. The figure is only what the rule would lose beyond the accepted ones. A curator who's deciding whether to withdraw it could take that to mean that the text is safe elsewhere.
3. **Should a change after a decimal point be new?** `The fare rose to 3.75.` adds nothing after `The fare rose to 3.50.`, so it's in neither loss. That follows from the rules for passages, but NOTES.md also says that a passage is new if only a number has changed, and README.md's limits don't give this case.
4. **Should a whole fetch be lost with a broken one?** If a crawler is killed in the middle of a line, and appends its next fetch right there, both are skipped as one unreadable line. A log with nine whole fetches showed eight, with that warning.

## 2027-01-09, of 6914b34

A second review of the same code, where the first didn't look. I ran the built program in a terminal, mostly at 80 by 24, and found one more bug. I didn't retry the one above.

These were right:
- The ticket's cases 3 to 6, and odd values in a line's other fields.
- The loss and the "Filler" line for 40 random logs in five scripts, against a Python model. Rewrapped copies of 79 real manual pages added nothing.
- 200 accepted rules for addresses full of regular expression syntax. In Python, each blocked as many fetches as its review gave, and each was read back and withdrawn.
- A log that was written in random pieces while keys were pressed, which ended with the same proposals as a fresh start.
- Keys typed ahead, a paste, scrolling, wide text, tabs, suspending, resizing, closing the terminal, and pipes or a hard link for the log and `--out`.
- 20,000 sites with 10,000 accepted rules, and a link loop of 200,000 addresses up to 60 parts deep. Each loaded in under 3 seconds.

### Bug: a log that's replaced by a corrected copy isn't read again

**Input.** One site, with the default options. Stories are as in the ticket.
1. In `log`, `/news/1` to `/news/300` are stories. `/news/301` to `/news/400` each read `Service unavailable.`, with status 200. Then `/about/1` to `/about/5` are stories.
2. Start the program. `/news/{n}` is proposed as "dried up", as README.md warns.
3. `fixed` is the same log with those hundred statuses corrected to 503, so it's the same size. While the program runs, do `cp fixed log`.

**The right answer** is what a fresh start on that file shows: 915 new passages, `/news/{n}` productive with Lately 3.00, and no proposal. NOTES.md says "If the log is replaced or cut short, the count starts again from the new log", and `mv fixed log` does withdraw the proposal.

**What the program did.** It kept the old log's figures with no notice, said "following the log", and went on to count a line that was appended. `/news/{n}` stayed proposed, with Lately 0.01, no failed fetches and a loss of 901 passages, where the log gives 900. The sample of `/news/400` read "(This page has no text.)", which is true of neither log. Pressing `a` saved `^https://a\.org/news/[0-9]+(#.*)?$`, which blocks every story. The proposal also stayed after `cat fixed > log`, and after `rm log; cp fixed log`.

### For the owner to decide

These look deliberate, but could hurt a curator. I saw each of them.
1. **Should a maze in a query block the paths below it too?** `/shop?sort={n}` and `/shop?size={n}` each have 30 copies, and nothing under `/shop/` has been fetched. The one proposal is `/shop…`, which would have lost 1 passage, and its rule blocks `/shop/item/1` as well. When 30 stories were then logged there, their row read "excluded" with Lately 3.00. A crawler that obeyed the rule would never have found them.
2. **Should counting filler rescue figures at dated addresses?** README.md says to press `f` for "prices, scores or weather reports". But 100 reports at `/weather/2024/MM/DD` that differ only in their figures are proposed as an endless calendar, with Lately 0.00, in either setting. That follows from the rule for dates, and no option turns it off.
3. **Should small mazes outvote a small section of stories?** `/docs/print/{n}` has 100 copies, six other sections of `/docs/` have 19 each, and `/docs/guide/{n}` has 19 stories, with Lately 3.00. The one proposal is all of `/docs…`, as a duplicate maze that would have lost 58 passages, 57 of them the guide's. The guide is one fetch short of being judged.
4. **Should `w` ask first, or be undoable?** It removes a rule at once, and a second press removes the next. A rule for a site that isn't in this log can't be accepted again. The notice reads `Withdrew https://b.org/*…`, without the sections that the rule spared, so it can't be retyped from that either.
5. **Should a sample skip a page's leading blank lines?** A story below 120 blank lines opens as an empty panel. Below 22,000 bytes of spacing, the sample has none of the story even when it's scrolled, though NOTES.md says that it takes in the first new passage.
