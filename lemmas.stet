// How a feed's contenders change as it goes on, and why they can answer for all of it.

import ./readings { Reading, Side }
import ./rules { contenders, is_valid_feed, outranks, those_outranking, those_since }

pub proof fn contenders_after_arrival<Value: Ordered + Copy, Payload: Copy>(
  side: Side,
  feed: [Reading<Value, Payload>],
  horizon: Moment,
  arrival: Reading<Value, Payload>,
) {
  require arrival.at >= horizon
  claim identical(
    contenders(side, feed + [arrival], horizon),
    those_outranking(side, contenders(side, feed, horizon), arrival.value) + [arrival],
  )

  if feed.size > 0 {
    contenders_after_arrival(side, feed[1..], horizon, arrival)
    prove identical((feed + [arrival])[1..], feed[1..] + [arrival])
  }
}

pub proof fn contenders_since<Value: Ordered + Copy, Payload: Copy>(
  side: Side,
  feed: [Reading<Value, Payload>],
  horizon: Moment,
  since: Moment,
) {
  claim identical(
    those_since(contenders(side, feed, horizon), since),
    contenders(side, feed, max(horizon, since)),
  )

  if feed.size > 0 { contenders_since(side, feed[1..], horizon, since) }
}
