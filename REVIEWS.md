# Reviews

## 2027-01-09, of 6560c51

I ran the built program in a terminal, mostly at 80 by 24, and found one bug.

These were right:
- The ticket's cases 1 and 2, and 96 reviews of random logs with failures and retries. I compared their counts, "Lately" and both losses with a Python model that ran each review's rule.
- A log that grew just before accepting, or was replaced, emptied, deleted or reached through a link. An exclusions file behind a link, in a missing folder, or shared by two curators.
- Control characters, broken escapes, repeated statuses, extreme options, tiny screens and the fullest review.
- A million failed fetches, 200,000 sites, 300,000 filter addresses, a page of a million sentences and an address of 1 MB. Each loaded in under 4 seconds.

### Bug: one failed fetch gets a productive branch proposed as "dried up"

**Input.** One site, with the default options. Stories are as in the ticket.
1. `/forum/1/1` to `/forum/1/40` are stories.
2. `/forum/2/1` to `/forum/2/100` each read `Nothing here.`
3. `/forum/3/1` reads `Service unavailable.`, with status 503.

**The right answer** is the one that's shown before that last line. `/forum/1/{n}` is productive, with Lately 3.00, and only `/forum/2/{n}` is proposed, which would have lost 1 passage. The ticket says that a failed fetch never changes a branch's "Lately" (rule 11 in NOTES.md), and it was written so that an outage can't get good stories proposed.

**What the program did.** After the last line, both branches are gone. The stories are in `/forum/{n}/{n}`, with Lately 0.00. It's proposed as "dried up", and would have lost 121 passages. Pressing `a` saves `^https://a\.org/forum/[0-9]+/[0-9]+(#.*)?$`, which blocks every story, and the maze can no longer be accepted by itself. The tree is the same after a restart with filler counted.

NOTES.md does say that failed addresses can regroup branches. It doesn't say that this can turn a productive branch into a proposal, and I don't think that an owner could have wanted that.

Two more inputs show the same:
- `/news/{n}` has 40 stories. Then `/shop/{n}` has 45 pages, and 12 other sections have 25 each, all reading `Nothing here.` The news is productive. Then 17 new sections each have five numbered addresses, with status 503. Now the only branch is `/*/{n}`, which is proposed as a duplicate maze, news and all.
- 30 pages at `/wiki/TITLE` read `Nothing here.`, and then `/wiki/ferry` has 15 sentences of its own. `/wiki/*` is productive, with Lately 0.75. Then four addresses like `/wiki/ferry?rev=1` fail. Now the row `/wiki/*` has Lately 0.03, and is proposed, though its rule spares `/wiki/ferry`.

### For the owner to decide

These look deliberate, but could hurt a curator. I saw each of them.
1. **Should an outage that's spread over small sections widen a proposal?** `/docs/print/{n}` has 100 copies, and 20 other sections of `/docs/` each have 15 addresses that have only failed. All of `/docs…` is proposed as a duplicate maze that would have lost 1 passage, though 300 of its 400 addresses have never answered. The review does say "300 failed". One section of 19 failed addresses widens it too. This is the second open question in NOTES.md.
2. **Should "Nowhere else" be 0 for a branch that's already excluded?** Accept `/news/{n}` in the ticket's case 2, and review it again from the tree. It read 901 passages, and now reads "0 passages (0 characters) on no other allowed page", though no other page has any of them. The figure is only what the rule would lose beyond the accepted ones. A curator who's deciding whether to withdraw it could take that to mean that the text is safe elsewhere.
3. **Should a change after a decimal point be new?** `The fare rose to 3.75.` adds nothing after `The fare rose to 3.50.`, so it's in neither loss. That follows from the rules for passages, but NOTES.md also says that a passage is new if only a number has changed, and README.md's limits don't give this case.
4. **Should a whole fetch be lost with a broken one?** If a crawler is killed in the middle of a line, and appends its next fetch right there, both are skipped as one unreadable line. A log with nine whole fetches showed eight, with that warning.
