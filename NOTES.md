# Notes

## Open questions
- **May readings arrive out of order?** We refuse one that's older than the last reading. What last beat it may have been discarded by then, so it couldn't be told how long ago that was. The cost is that a late peak is missing from answers that are marked complete. The alternative is to insert it, which isn't constant time, and say that its arrival is unknown.
- **What about a timestamp that's wrongly in the future?** The package has no clock, and can't tell one from a quiet spell, so it's believed. Correctly dated readings are refused until they catch up, and if it's far ahead, everything before it expires. Callers have to check timestamps that they don't trust. The alternative is to refuse a reading from after the last `advance`, which every caller would then have to call first.
- **Does an extreme "expire" when it leaves the retention period, or the window that was asked about?** We take it to be the retention period, as in the spec's rule for discarding. So the last minute's high can say that it expires in 23 hours. The alternative is for a query to take a window's length, and say when the extreme leaves that.
- **Should a reading be discarded if an earlier one with the same time beats it?** The spec says both. It can never be an extreme, since no window has it without the other, but it hasn't expired and no later one beats it. We keep it. No answer depends on this, but coarse timestamps cost more memory than they need to, and a clock that's stuck lets a queue grow without limit.
- **What should an arrival learn if only expired readings beat it?** We say none, as we do if nothing ever beat it, since those readings have been discarded. So a reading that lags a whole retention period behind `advance` gets none even if it was beaten a second earlier. The alternative is to mark such an arrival incomplete, as we do a query.

## Rules that must always hold
1. Within the retention period, a high or a low is the one that a scan of every reading would find, with its payload. A tie goes to the newest.
2. An answer is marked incomplete exactly when the query reaches back past the retention period.
3. A reading is kept until it expires or a later one equals or beats it, and no longer.
4. An extreme expires when its answer said that it would.
5. An arrival learns the time since the latest unexpired reading that beat it, or that there is none.
6. A refused reading changes nothing. If several reasons to refuse it apply, `:not_comparable` comes first, then `:out_of_order`, then `:expired`.
7. A tracker's retention never changes, and its horizon never moves back.
8. A query takes time that's logarithmic in the length of a queue, and an add takes amortized constant time.

## Other rules
- A query from before the retention period is incomplete even if no reading has expired yet. A tracker that has never been given a time answers `:complete(none)` to every query.
- The floats 0.0 and -0.0 tie, and infinities are ordinary values.
- `expires_after` stops at the last Moment that there is.
