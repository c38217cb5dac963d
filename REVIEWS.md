# Reviews

The owner has since decided all nine questions below. README.md and NOTES.md say what holds today.

## 2027-01-06, at ad2b554
**No bug found.** I tried these from a separate project that imports the package:
- 5,500 random runs against a scan of my own, with late readings, many ties, shared dates and changes of retention, of which about 24,000 discarded most of the entries. The values were Ints, floats, Texts, records, lists and Durations. Every refusal, standing, answer and entry count that I compared agreed.
- A NaN inside records, arrays and nested lists, the first and last Moments, and a retention that's zero, negative or the longest there is.
- The time and memory of cutting a full day, of 2 million changes that discard nothing, and of late batches. I also ran the demo.

### For the owner to decide
README.md or NOTES.md allows each of these, but they could hurt a user. Times are in seconds.

1. **After a retention is made longer, a reading can be called a record though it was beaten within the new retention.** With a retention of 60, add 90 at 100 and 10 at 170, set the retention to 300, and add 50 at 171. It's a `:record` on the high side, 71 seconds after the 90. That follows the rule that only unexpired readings count, which was decided before a retention could change. A query that reaches as far back is marked incomplete, but an arrival has no such mark, so a dashboard that doesn't read `horizon` can announce "the highest this week" on one day's data. Should `Standings` say how far back it looked?
2. **A longer retention doesn't take effect at once, even when nothing has been lost.** This is the open question in NOTES.md. With a retention of 60 and an allowance of 100, add 90 at 100 and set the retention to 300. The high since 0 is incomplete, though the tracker holds every reading that it was given. A peak of 99 at 30 is then refused as "older than the retention period", though it's within both the allowance and the new retention. The ticket says that completeness and refusals go by the new retention at once, and NOTES.md's rule 10 says that the horizon never moves back. Which should win here?
3. **A cut from a day to an hour may save no memory,** which is the ticket's reason for cutting. After the ticket's full day, one cut takes the process from 402 MB to 9 MB. Cutting to 12, 6, 3, 2 and then 1 hour leaves the same entries, and all 402 MB. So does one cut that comes after a peak has emptied the queue, with just 3 entries held. Should a cut free memory whenever a queue is mostly empty?
4. **A large late batch can take minutes.** Two sources share a steady fall, at 50 readings a second each, and the allowance is 2 hours. One is live, and the other uploads in batches. A minute's batch takes 0.04 s, ten minutes' 6 s, and an hour's 155 s. The ticket for late readings allows that cost, but README.md's advice to count batches as delay and to err on the long side leads to it. Is that fast enough for a source that catches up after an outage?

## 2027-01-06, at dbc960f
**No bug found.** The review above varied the readings, so this one varied the caller. From separate projects, I tried:
- 6,000 random runs against a scan of my own, with payloads on the heap, and trackers that were copied, changed and put back midway. The 12 types of value included Frozen, Box, Bool, `()`, Char, bytes, Texts with NULs and emoji, and the ends of Int and u64. All agreed, as did fewer runs of a development build and of JavaScript. A NaN in a Frozen, a Box, an F32 or a distinct type is refused.
- 200,000 readings from several cores through a locked port, which gave the same highs and entry count as in order.
- The time of each call with payloads of up to 100 KB, of a tracker in a Map or in `shared_state`, of a copy, and of cutting and regrowing 50 times.
- Releasing the package, and callers that say `must not panic` or `must only panic explicitly`. Only a recursive type of value is rejected, under the first, since comparing one could run out of stack.
- A source whose clock is ahead, a wrong `advance`, a value that never changes, a reading that's sent twice and a clock that's stuck.

### For the owner to decide
The four above still stand. None of these is a wrong answer, but they could hurt a user. Times are in seconds.

5. **A tracker that was once large stays slow to copy, and `shared_state` copies it for every add.** Add a day's steady fall at 100 readings a second, with Text payloads, and then a peak and two lower readings, which leaves 5 entries. In `shared_state`, where Stet's guide tells a server to keep its state, 100 more adds take 38 s. They take 1 s after an hour's fall, and 0.06 ms after a second's. Made directly, they take 0.006 ms. Should README.md say that a copy costs by a queue's largest size, and that a server should use a locked port?
6. **One change of retention can take time for entries that went long ago.** Set the retention of that same tracker to 0. It discards 3 entries, and takes 111 ms, against 0.001 ms after a second's fall. The next cut is quick again. README.md says that a change "takes time only for the entries that it discards", which leaves out giving back memory. Is that pause acceptable, and if so, should README.md name it?
7. **A source whose clock is slightly ahead is either lost, or keeps the longest panel incomplete.** "Choosing an allowance" allows for clocks that are 100 ms apart, but the example skips any reading that's dated after `now`. With a clock 100 ms ahead and a delay of 20 ms, its check skips all of 1,000 readings. Without the check, the present is ahead of the dashboard's clock, so with a retention of 24 hours, `high_since(now - 24h)` is incomplete after each of the 1,000. Should the example tolerate a little skew, and retain a little more than its longest window?
8. **One wrong `advance` ends a tracker, and README.md only warns of readings.** With a retention of 60, add 90 at 100, and advance to 100,000 and then to 101. The 90 is gone, and a reading at 101 is refused as expired, even after the retention is set to 1,000,000. That follows the decision that a time in the future is believed, but the example passes `Clock.now()` unchecked, and a wall clock can jump. Should the warning cover `advance`?
9. **A value that never changes is a record on both sides, every time.** Add 100 at 100, 101 and 102, and then send the last one again. All four are a `:record` high and a `:record` low, since an equal value doesn't beat one. So the example's wording would announce "the warmest so far" for every reading from a stuck or saturated sensor, and for every retry of a record. Should a caller be able to tell a record that's equaled from one that's broken?
