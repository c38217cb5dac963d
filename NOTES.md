# Notes

## Open questions
None.

## Rules that must always hold
"Newest", "latest" and "later" go by date. Only among readings of one date is the last one added the later. A reading is late if it's dated before the newest accepted reading. The retention period runs from the horizon to the present. The horizon is the retention before the present, or where it already was if that's later. A reading from before it has expired, for good.

1. Within the retention period, a high or a low is the one that a scan of every reading would find, with its payload. A tie goes to the newest.
2. An answer is marked incomplete exactly when the query reaches back past the retention period.
3. A reading is kept until it expires or a later one equals or beats it, and no longer. So a change of retention discards at once the readings that have expired under the new one, and no others.
4. An extreme expires when its answer said that it would, unless the retention is changed first. Then it expires at its own date plus the new retention.
5. On each side, an arrival learns that it's already beaten, if a later-dated reading strictly beats it. Otherwise it learns the gap back from its own date to the latest unexpired reading that strictly beats it, so a gap is never negative and never reaches past such a reading. It learns that it's a record only if no unexpired reading of any date beats it.
6. A reading is out of order only if it's earlier than the newest accepted reading by more than the allowance. Telling the tracker the time uses none of the allowance.
7. A refused reading changes nothing. If several reasons to refuse it apply, `:not_comparable` comes first, then `:out_of_order`, then `:expired`.
8. The order of arrival makes no difference. The answers and the kept entries are those of a tracker with no allowance that was given the accepted readings sorted by date (those of one date in their order of arrival), and then told the same present. Any change of retention is made at the same present in both.
9. A tracker's allowance never changes, and its horizon never moves back. Its retention changes only when a caller sets it, and setting the one that it already has changes nothing. Neither a late reading nor a change of retention moves the present or `newest`.
10. A query takes time that's logarithmic in the length of a queue, and an add takes amortized constant time. A late reading may also take time for each kept entry that's dated after it, averaged over the feed, but not for the whole queue. Late readings that come in order of date take time in proportion to the readings added plus the entries that they pass, even with live readings and queries in between. A change of retention may take time for each entry that it discards, but not for those that it keeps. Any one call may pause to give back memory, if that averages out to a constant for each entry discarded.
11. Beyond a small fixed amount, a tracker's memory, and the time to copy it, are at most a fixed multiple of what its entries need now. A steady feed needs no new memory.
12. These can't change without breaking callers:
    - `Arrival` can't gain a field, since callers take one apart with a pattern.
    - `Refusal` can't gain a case or change its wording, since callers match on all three and print them.
    - `Tracker.new` has to work with a retention alone, even when it's passed as a function.
    - `add` has to report an already beaten reading as a gap of 0s, since callers take none to mean a record.

## Other rules
- A query from before the retention period is incomplete even if no reading has expired yet.
- A tracker that has never been given a time answers `:complete(none)` to every query, and just takes a new retention.
- The floats 0.0 and -0.0 tie, and infinities are ordinary values.
- `expires_after` stops at the last Moment that there is.
- A queue gives back its spare memory when it falls below a quarter of its largest size since it last did so, unless that size was 256 entries or fewer.
