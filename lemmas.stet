// How a feed's contenders change as it goes on, and why they can answer for all of it.

import ./readings { Reading, Side }
import ./rules {
  contenders, is_monotonic, is_valid_feed, kept_with, outranks, scan, standing_among, those_after,
  those_outranking, those_since, those_until,
}

// The prover finds these laws of order by itself for a number or a text, but for a list they have
// to be cited.
pub proof fn order_laws<Value: Ordered>(side: Side, first: Value, second: Value, third: Value) {
  require first == first, second == second, third == third
  claim if outranks(side, first, second) and outranks(side, second, third) {
    outranks(side, first, third)
  }

  claim if outranks(side, first, third) {
    outranks(side, first, second) or outranks(side, second, third)
  }
}

pub proof fn contenders_after_arrival<Value: Ordered + Copy, Payload: Copy>(
  side: Side,
  feed: [Reading<Value, Payload>],
  horizon: Moment,
  arrival: Reading<Value, Payload>,
) {
  require arrival.at >= horizon
  claim identical(
    contenders(side, feed + [arrival], horizon),
    those_outranking(side, contenders(side, feed, horizon), arrival.value) + [arrival],
  )

  if feed.size > 0 { contenders_after_arrival(side, feed[1..], horizon, arrival) }
}

pub proof fn contenders_since<Value: Ordered + Copy, Payload: Copy>(
  side: Side,
  feed: [Reading<Value, Payload>],
  horizon: Moment,
  since: Moment,
) {
  claim identical(
    those_since(contenders(side, feed, horizon), since),
    contenders(side, feed, max(horizon, since)),
  )

  if feed.size > 0 { contenders_since(side, feed[1..], horizon, since) }
}

pub proof fn scan_misses_nothing<Value: Ordered + Copy, Payload: Copy>(
  side: Side,
  feed: [Reading<Value, Payload>],
  since: Moment,
) {
  require is_valid_feed(feed)
  claim if scan(side, feed, since) is some(best) {
    best.at >= since and any reading in feed { identical(reading, best) }
  }

  claim every reading in feed {
    if reading.at >= since {
      scan(side, feed, since) is some(best) and not outranks(side, reading.value, best.value)
    }
  }

  if feed.size > 0 { scan_misses_nothing(side, feed[1..], since) }
}

pub proof fn first_contender_is_extreme<Value: Ordered + Copy, Payload: Copy>(
  side: Side,
  feed: [Reading<Value, Payload>],
  since: Moment,
) {
  require is_valid_feed(feed)
  claim identical(contenders(side, feed, since).first(), scan(side, feed, since))

  if feed.size > 0 {
    first_contender_is_extreme(side, feed[1..], since)
    scan_misses_nothing(side, feed[1..], since)
  }
}

// The last reading to beat a value also beats everything after it, so it hasn't been discarded.
pub proof fn last_to_outrank_is_a_contender<Value: Ordered + Copy, Payload: Copy>(
  side: Side,
  feed: [Reading<Value, Payload>],
  horizon: Moment,
  value: Value,
) {
  require is_valid_feed(feed), value == value
  claim identical(
    those_outranking(side, contenders(side, feed, horizon), value).last(),
    those_outranking(side, those_since(feed, horizon), value).last(),
  )

  if feed.size > 0 {
    last_to_outrank_is_a_contender(side, feed[1..], horizon, value)

    // If the first reading beats the value, so does any later one that equals or beats the first.
    prove every later in feed[1..] {
      if outranks(side, feed[0].value, value) {
        outranks(side, feed[0].value, later.value) or outranks(side, later.value, value)
      }
    } by {
      order_laws(side, feed[0].value, later.value, value)
    }
  }
}

pub proof fn scan_of_shorter_window<Value: Ordered + Copy, Payload: Copy>(
  side: Side,
  feed: [Reading<Value, Payload>],
  since: Moment,
  later: Moment,
) {
  require is_valid_feed(feed), since <= later
  claim if scan(side, feed, later) is some(best) { best.at >= later }
  claim if scan(side, feed, since) is some(best) and best.at >= later {
    identical(scan(side, feed, later), some(best))
  }

  if feed.size > 0 { scan_of_shorter_window(side, feed[1..], since, later) }
}

pub proof fn last_to_outrank_is_the_latest<Value: Ordered + Copy, Payload: Copy>(
  side: Side,
  feed: [Reading<Value, Payload>],
  horizon: Moment,
  value: Value,
) {
  spec winner = those_outranking(side, those_since(feed, horizon), value).last()

  require is_valid_feed(feed)

  claim if winner is some(last) {
    any reading in feed { reading.at == last.at }
  }

  claim every reading in feed {
    if reading.at >= horizon and outranks(side, reading.value, value) {
      winner is some(last) and reading.at <= last.at
    }
  }

  if feed.size > 0 {
    last_to_outrank_is_the_latest(side, feed[1..], horizon, value)
  }
}

// Where in the feed a scan's reading is, if it finds one.
spec fn scan_position<Value: Ordered + Copy, Payload: Copy>(
  side: Side,
  feed: [Reading<Value, Payload>],
  since: Moment,
) -> Int {
  first = feed.first() else return 0
  is_best = first.at >= since
    and every later in feed[1..] { outranks(side, first.value, later.value) }
  if is_best { 0 } else { 1 + scan_position(side, feed[1..], since) }
}

pub proof fn scan_beats_all_newer<Value: Ordered + Copy, Payload: Copy>(
  side: Side,
  feed: [Reading<Value, Payload>],
  since: Moment,
) {
  spec position = scan_position(side, feed, since)

  require is_valid_feed(feed)

  claim if scan(side, feed, since) is some(best) {
    0 <= position < feed.size
      and identical(feed[position], best)
      and best.at >= since
      and every newer in feed[position + 1..] { outranks(side, best.value, newer.value) }
  }

  if feed.size > 0 {
    scan_beats_all_newer(side, feed[1..], since)
    scan_misses_nothing(side, feed[1..], since)
  }
}

// If one entry of a queue beats a value, so do all those ahead of it.
pub proof fn survivors_are_a_prefix<Value: Ordered + Copy, Payload: Copy>(
  side: Side,
  kept: [Reading<Value, Payload>],
  count: Int,
  value: Value,
) {
  require is_monotonic(side, kept), value == value, 0 <= count <= kept.size
  require count == 0 or outranks(side, kept[count - 1].value, value)
  require every i in count..kept.size { not outranks(side, kept[i].value, value) }
  claim identical(those_outranking(side, kept, value), kept[..count])

  prove every i in 0..count { outranks(side, kept[i].value, value) } by {
    // Citing the law spares a search for it in each type of value.
    order_laws(side, kept[i].value, kept[count - 1].value, value)
  }
}

// Once the entries that are dated after an arrival are set aside, it belongs at the back. Of those,
// only the first matters to its standing.
pub proof fn queue_splits<Value: Ordered + Copy, Payload: Copy>(
  side: Side,
  kept: [Reading<Value, Payload>],
  place: Int,
  arrival: Reading<Value, Payload>,
) {
  require is_monotonic(side, kept), arrival.value == arrival.value, 0 <= place <= kept.size
  require place == 0 or kept[place - 1].at <= arrival.at
  require every i in place..kept.size { kept[i].at > arrival.at }
  claim is_monotonic(side, kept[..place])
    and every entry in kept[..place] { entry.at <= arrival.at }
  claim identical(
    kept_with(side, kept[..place], arrival),
    those_outranking(side, kept[..place], arrival.value) + [arrival],
  )
  claim standing_among(side, kept, arrival.at, arrival.value)
    == if place < kept.size and outranks(side, kept[place].value, arrival.value) {
      :already_beaten
    } else {
      standing_among(side, kept[..place], arrival.at, arrival.value)
    }

  prove identical(those_until(kept[..place], arrival.at), kept[..place])
  prove those_after(kept[..place], arrival.at).size == 0
  prove identical(
    those_outranking(side, kept, arrival.value),
    those_outranking(side, kept[..place], arrival.value)
      + those_outranking(side, kept[place..], arrival.value),
  )
  prove every i in place + 1..kept.size {
    if outranks(side, kept[i].value, arrival.value) {
      outranks(side, kept[place].value, arrival.value)
    }
  } by {
    order_laws(side, kept[place].value, kept[i].value, arrival.value)
  }
}

// An entry that was set aside belongs at the back, and pushing it discards at most the arrival.
pub proof fn kept_with_one_more<Value: Ordered + Copy, Payload: Copy>(
  side: Side,
  kept: [Reading<Value, Payload>],
  count: Int,
  arrival: Reading<Value, Payload>,
) {
  spec so_far = kept_with(side, kept[..count], arrival)

  require is_monotonic(side, kept), 0 <= count < kept.size, kept[count].at > arrival.at
  require arrival.value == arrival.value

  claim every entry in so_far { entry.at <= kept[count].at }
  claim identical(
    kept_with(side, kept[..count + 1], arrival),
    those_outranking(side, so_far, kept[count].value) + [kept[count]],
  )

  spec earlier = those_outranking(side, those_until(kept[..count], arrival.at), arrival.value)
  spec later = those_after(kept[..count], arrival.at)
  prove identical(
    those_until(kept[..count + 1], arrival.at),
    those_until(kept[..count], arrival.at),
  )
  prove identical(those_after(kept[..count + 1], arrival.at), later + [kept[count]])
  prove every entry in kept[..count] { outranks(side, entry.value, kept[count].value) }
  prove every entry in earlier { outranks(side, entry.value, kept[count].value) }
  prove identical(those_outranking(side, earlier, kept[count].value), earlier)
  prove identical(those_outranking(side, later, kept[count].value), later)
}
