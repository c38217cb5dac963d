// The terms that the claims are written in. They share no function with the code that they check.

import ./readings { Reading, Side }

pub spec fn outranks<Value: Ordered>(side: Side, value: Value, other: Value) -> Bool {
  if side == :high { other < value } else { value < other }
}

// The readings are in order of time, and none holds a NaN.
pub spec fn is_valid_feed<Value: Ordered, Payload>(feed: [Reading<Value, Payload>]) -> Bool {
  (every reading in feed { reading.value == reading.value }) and every later in 0..feed.size {
    every earlier in 0..later { feed[earlier].at <= feed[later].at }
  }
}

pub spec fn those_since<Value: Copy, Payload: Copy>(
  feed: [Reading<Value, Payload>],
  since: Moment,
) -> [Reading<Value, Payload>] {
  feed.filter(reading => reading.at >= since)
}

pub spec fn those_outranking<Value: Ordered + Copy, Payload: Copy>(
  side: Side,
  feed: [Reading<Value, Payload>],
  value: Value,
) -> [Reading<Value, Payload>] {
  feed.filter(reading => outranks(side, reading.value, value))
}
