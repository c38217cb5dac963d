// The terms that the claims are written in. They share no function with the code that they check.

import ./readings { Reading, Side }

pub spec fn outranks<Value: Ordered>(side: Side, value: Value, other: Value) -> Bool {
  if side == :high { other < value } else { value < other }
}

// The readings are in order of time, and none holds a NaN.
pub spec fn is_valid_feed<Value: Ordered, Payload>(feed: [Reading<Value, Payload>]) -> Bool {
  (every reading in feed { reading.value == reading.value }) and every later in 0..feed.size {
    every earlier in 0..later { feed[earlier].at <= feed[later].at }
  }
}

pub spec fn those_since<Value: Copy, Payload: Copy>(
  feed: [Reading<Value, Payload>],
  since: Moment,
) -> [Reading<Value, Payload>] {
  feed.filter(reading => reading.at >= since)
}

pub spec fn those_outranking<Value: Ordered + Copy, Payload: Copy>(
  side: Side,
  feed: [Reading<Value, Payload>],
  value: Value,
) -> [Reading<Value, Payload>] {
  feed.filter(reading => outranks(side, reading.value, value))
}

// The readings that have to be kept: they haven't expired, and no later one equals or beats them.
pub spec fn contenders<Value: Ordered + Copy, Payload: Copy>(
  side: Side,
  feed: [Reading<Value, Payload>],
  horizon: Moment,
) -> [Reading<Value, Payload>] {
  first = feed.first() else return []
  rest = contenders(side, feed[1..], horizon)
  is_unmatched = every later in feed[1..] { outranks(side, first.value, later.value) }
  if first.at >= horizon and is_unmatched { [first] + rest } else { rest }
}

// The extreme that's found by looking at every reading. An older one only wins by beating the rest.
pub spec fn scan<Value: Ordered + Copy, Payload: Copy>(
  side: Side,
  feed: [Reading<Value, Payload>],
  since: Moment,
) -> Reading<Value, Payload>? {
  first = feed.first() else return none
  best_of_rest = scan(side, feed[1..], since)
  if first.at < since { return best_of_rest }
  if best_of_rest is some(best) and not outranks(side, first.value, best.value) {
    best
  } else {
    first
  }
}

// The time from the last unexpired reading that beats `value` until `at`.
pub spec fn time_since_beaten<Value: Ordered + Copy, Payload: Copy>(
  side: Side,
  feed: [Reading<Value, Payload>],
  horizon: Moment,
  at: Moment,
  value: Value,
) -> Duration? {
  those_outranking(side, those_since(feed, horizon), value).last().map(last => at - last.at)
}
