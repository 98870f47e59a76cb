# Notes

## Open questions
- **What is a passage?** The spec doesn't say. Here it's a sentence, or a heading or list item on a line of its own.
- **What does "would have lost" count?** It may mean the text that was first found on the excluded pages, or only the text that no other page has. A review states both.
- **What is a sample?** Here it's a number of different addresses, so that one page that's fetched again and again can't get a pattern excluded.
- **Which crawler?** None is named. The log is JSON Lines and the exclusions are regular expressions, since most crawlers can write the one and read the other.

## Rules that must always hold
1. A repeated passage counts as new only on its first appearance, regardless of spacing.
2. No pattern is proposed for exclusion before its minimum sample is reached.
3. Every proposal states exactly how much previously collected new text it would have lost.
4. A saved exclusion blocks just the addresses that its proposal counted.
5. A branch that's still yielding text is never proposed, alone or as part of a larger one.
6. Nothing is excluded unless a curator accepts it, and saving never loses the other lines of the exclusions file.
7. Each fetch in the log counts once, however the crawler's writes are cut up.
