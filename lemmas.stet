// The lemmas that the proofs cite, and a map of those proofs.
//
// rules.stet defines the terms, and each of three files proves its claims from the one before:
// 1. queue.stet says what each call does to a queue's entries, however they're split.
// 2. extremes.stet says that those entries are the contenders, which are the accepted readings that
//    could still be an extreme. It follows that a tracker answers as a scan of every reading would.
// 3. proved.stet checks those claims in other words, proves the rules that take several calls, and
//    lists the types of value that all of it is proved for.
//
// The lemmas have a part for each subject:
// - lemmas/split.stet is about a queue's two parts, and why a call can work on one at a time. Only
//   queue.stet cites it.
// - lemmas/sorting.stet is about sorting by date, which takes a tracker's feed to the series that
//   its claims are about.
// - lemmas/contenders.stet is about contenders and scans: how the contenders change, and why they
//   can answer for every reading. Start at `first_contender_is_extreme` for a query, and at
//   `queue_after_arrival` for an add.

part lemmas/split, lemmas/sorting, lemmas/contenders

import ./readings { Reading, Side }
import ./rules {
  belongs_at_back, by_date, contenders, is_monotonic, is_series, kept_with, outranks, placed, scan,
  standing_among, those_after, those_outranking, those_since, those_until,
}

// The prover finds these laws of order by itself for a number or a text, but for a list they have
// to be cited.
proof fn order_laws<Value: Ordered>(side: Side, first: Value, second: Value, third: Value) {
  require first == first, second == second, third == third
  claim if outranks(side, first, second) and outranks(side, second, third) {
    outranks(side, first, third)
  }

  claim if outranks(side, first, third) {
    outranks(side, first, second) or outranks(side, second, third)
  }
}
