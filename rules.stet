// The terms that the claims are written in. They share no function with the code that they check.
//
// A list of readings goes by one of two names, here and in the proofs:
// - A feed is in order of arrival.
// - A series is in order of date, so a "later" reading is one that's further along it. `by_date`
//   makes one from a feed, and a queue's entries are one too.

import ./readings { Reading, Side, Standing }

pub spec fn outranks<Value: Ordered>(side: Side, value: Value, other: Value) -> Bool {
  if side == :high { other < value } else { value < other }
}

// The readings are in order of date, and none holds a NaN.
pub spec fn is_series<Value: Ordered, Payload>(series: [Reading<Value, Payload>]) -> Bool {
  (every reading in series { reading.value == reading.value }) and every later in 0..series.size {
    every earlier in 0..later { series[earlier].at <= series[later].at }
  }
}

// The readings are a series, and each beats all those behind it.
pub spec fn is_monotonic<Value: Ordered, Payload>(
  side: Side,
  kept: [Reading<Value, Payload>],
) -> Bool {
  is_series(kept) and every later in 0..kept.size {
    every earlier in 0..later { outranks(side, kept[earlier].value, kept[later].value) }
  }
}

// The queue is in order, and the arrival holds no NaN and is dated no earlier than any entry.
pub spec fn belongs_at_back<Value: Ordered, Payload>(
  side: Side,
  kept: [Reading<Value, Payload>],
  arrival: Reading<Value, Payload>,
) -> Bool {
  is_monotonic(side, kept)
    and arrival.value == arrival.value
    and every entry in kept { entry.at <= arrival.at }
}

pub spec fn those_since<Value: Copy, Payload: Copy>(
  series: [Reading<Value, Payload>],
  since: Moment,
) -> [Reading<Value, Payload>] {
  series.filter(reading => reading.at >= since)
}

pub spec fn those_until<Value: Copy, Payload: Copy>(
  series: [Reading<Value, Payload>],
  at: Moment,
) -> [Reading<Value, Payload>] {
  series.filter(reading => reading.at <= at)
}

pub spec fn those_after<Value: Copy, Payload: Copy>(
  series: [Reading<Value, Payload>],
  at: Moment,
) -> [Reading<Value, Payload>] {
  series.filter(reading => reading.at > at)
}

// The readings in order of date, with those of one date in their order of arrival.
pub spec fn by_date<Value: Copy, Payload: Copy>(
  feed: [Reading<Value, Payload>],
) -> [Reading<Value, Payload>] {
  last = feed.last() else return []
  placed(by_date(feed[..feed.size - 1]), last)
}

// The series, with the reading put before the first one that's dated after it.
pub spec fn placed<Value: Copy, Payload: Copy>(
  series: [Reading<Value, Payload>],
  reading: Reading<Value, Payload>,
) -> [Reading<Value, Payload>] {
  first = series.first() else return [reading]
  if first.at > reading.at { [reading] + series } else { [first] + placed(series[1..], reading) }
}

pub spec fn those_outranking<Value: Ordered + Copy, Payload: Copy>(
  side: Side,
  series: [Reading<Value, Payload>],
  value: Value,
) -> [Reading<Value, Payload>] {
  series.filter(reading => outranks(side, reading.value, value))
}

// The readings that have to be kept: they haven't expired, and no later one equals or beats them.
pub spec fn contenders<Value: Ordered + Copy, Payload: Copy>(
  side: Side,
  series: [Reading<Value, Payload>],
  horizon: Moment,
) -> [Reading<Value, Payload>] {
  first = series.first() else return []
  rest = contenders(side, series[1..], horizon)
  is_unmatched = every later in series[1..] { outranks(side, first.value, later.value) }
  if first.at >= horizon and is_unmatched { [first] + rest } else { rest }
}

// The extreme that's found by looking at every reading. An older one only wins by beating the rest.
pub spec fn scan<Value: Ordered + Copy, Payload: Copy>(
  side: Side,
  series: [Reading<Value, Payload>],
  since: Moment,
) -> Reading<Value, Payload>? {
  first = series.first() else return none
  best_of_rest = scan(side, series[1..], since)
  if first.at < since { return best_of_rest }
  if best_of_rest is some(best) and not outranks(side, first.value, best.value) {
    best
  } else {
    first
  }
}

// What a queue holds once it's given a reading of any date.
pub spec fn kept_with<Value: Ordered + Copy, Payload: Copy>(
  side: Side,
  kept: [Reading<Value, Payload>],
  reading: Reading<Value, Payload>,
) -> [Reading<Value, Payload>] {
  earlier = those_outranking(side, those_until(kept, reading.at), reading.value)
  later = those_after(kept, reading.at)
  is_unmatched = every other in later { outranks(side, reading.value, other.value) }
  if is_unmatched { earlier + [reading] + later } else { earlier + later }
}

// The standing of a value that's dated `at`, which goes by the last of the rivals to beat it.
pub spec fn standing_among<Value: Ordered + Copy, Payload: Copy>(
  side: Side,
  rivals: [Reading<Value, Payload>],
  at: Moment,
  value: Value,
) -> Standing {
  winner = those_outranking(side, rivals, value).last() else return :record
  if winner.at > at { :already_beaten } else { :gap(at - winner.at) }
}

// The time from the last unexpired reading that beats `value` until `at`, or 0s if it's after `at`.
pub spec fn time_since_beaten<Value: Ordered + Copy, Payload: Copy>(
  side: Side,
  series: [Reading<Value, Payload>],
  horizon: Moment,
  at: Moment,
  value: Value,
) -> Duration? {
  those_outranking(side, those_since(series, horizon), value)
    .last()
    .map(last => max(at - last.at, 0s))
}
