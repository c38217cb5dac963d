# Reviews

## 2027-01-06, at ad2b554
**No bug found.** I tried these from a separate project that imports the package:
- 5,500 random runs against a scan of my own, with late readings, many ties, shared dates and changes of retention, of which about 24,000 discarded most of the entries. The values were Ints, floats, Texts, records, lists and Durations. Every refusal, standing, answer and entry count that I compared agreed.
- A NaN inside records, arrays and nested lists, the first and last Moments, and a retention that's zero, negative or the longest there is.
- The time and memory of cutting a full day, of 2 million changes that discard nothing, and of late batches. I also ran the demo.

### For the owner to decide
README.md or NOTES.md allows each of these, but they could hurt a user. Times are in seconds.

1. **After a retention is made longer, a reading can be called a record though it was beaten within the new retention.** With a retention of 60, add 90 at 100 and 10 at 170, set the retention to 300, and add 50 at 171. It's a `:record` on the high side, 71 seconds after the 90. That follows the rule that only unexpired readings count, which was decided before a retention could change. A query that reaches as far back is marked incomplete, but an arrival has no such mark, so a dashboard that doesn't read `horizon` can announce "the highest this week" on one day's data. Should `Standings` say how far back it looked?
2. **A longer retention doesn't take effect at once, even when nothing has been lost.** This is the open question in NOTES.md. With a retention of 60 and an allowance of 100, add 90 at 100 and set the retention to 300. The high since 0 is incomplete, though the tracker holds every reading that it was given. A peak of 99 at 30 is then refused as "older than the retention period", though it's within both the allowance and the new retention. The ticket says that completeness and refusals go by the new retention at once, and NOTES.md's rule 10 says that the horizon never moves back. Which should win here?
3. **A cut from a day to an hour may save no memory,** which is the ticket's reason for cutting. After the ticket's full day, one cut takes the process from 402 MB to 9 MB. Cutting to 12, 6, 3, 2 and then 1 hour leaves the same entries, and all 402 MB. So does one cut that comes after a peak has emptied the queue, with just 3 entries held. Should a cut free memory whenever a queue is mostly empty?
4. **A large late batch can take minutes.** Two sources share a steady fall, at 50 readings a second each, and the allowance is 2 hours. One is live, and the other uploads in batches. A minute's batch takes 0.04 s, ten minutes' 6 s, and an hour's 155 s. The ticket for late readings allows that cost, but README.md's advice to count batches as delay and to err on the long side leads to it. Is that fast enough for a source that catches up after an outage?
