// How a feed's contenders change as it goes on, and why they can answer for all of it.

import ./readings { Reading, Side }
import ./rules {
  belongs_at_back, by_date, placed, contenders, is_monotonic, is_valid_feed, kept_with, outranks,
  scan, standing_among, those_after, those_outranking, those_since, those_until,
}

// The prover finds these laws of order by itself for a number or a text, but for a list they have
// to be cited.
pub proof fn order_laws<Value: Ordered>(side: Side, first: Value, second: Value, third: Value) {
  require first == first, second == second, third == third
  claim if outranks(side, first, second) and outranks(side, second, third) {
    outranks(side, first, third)
  }

  claim if outranks(side, first, third) {
    outranks(side, first, second) or outranks(side, second, third)
  }
}

pub proof fn contenders_after_arrival<Value: Ordered + Copy, Payload: Copy>(
  side: Side,
  feed: [Reading<Value, Payload>],
  horizon: Moment,
  arrival: Reading<Value, Payload>,
) {
  require arrival.at >= horizon
  claim identical(
    contenders(side, feed + [arrival], horizon),
    those_outranking(side, contenders(side, feed, horizon), arrival.value) + [arrival],
  )

  if feed.size > 0 { contenders_after_arrival(side, feed[1..], horizon, arrival) }
}

pub proof fn contenders_since<Value: Ordered + Copy, Payload: Copy>(
  side: Side,
  feed: [Reading<Value, Payload>],
  horizon: Moment,
  since: Moment,
) {
  claim identical(
    those_since(contenders(side, feed, horizon), since),
    contenders(side, feed, max(horizon, since)),
  )

  if feed.size > 0 { contenders_since(side, feed[1..], horizon, since) }
}

pub proof fn scan_misses_nothing<Value: Ordered + Copy, Payload: Copy>(
  side: Side,
  feed: [Reading<Value, Payload>],
  since: Moment,
) {
  require is_valid_feed(feed)
  claim if scan(side, feed, since) is some(best) {
    best.at >= since and any reading in feed { identical(reading, best) }
  }

  claim every reading in feed {
    if reading.at >= since {
      scan(side, feed, since) is some(best) and not outranks(side, reading.value, best.value)
    }
  }

  if feed.size > 0 { scan_misses_nothing(side, feed[1..], since) }
}

pub proof fn first_contender_is_extreme<Value: Ordered + Copy, Payload: Copy>(
  side: Side,
  feed: [Reading<Value, Payload>],
  since: Moment,
) {
  require is_valid_feed(feed)
  claim identical(contenders(side, feed, since).first(), scan(side, feed, since))

  if feed.size > 0 {
    first_contender_is_extreme(side, feed[1..], since)
    scan_misses_nothing(side, feed[1..], since)
  }
}

// The last reading to beat a value also beats everything after it, so it hasn't been discarded.
pub proof fn last_to_outrank_is_a_contender<Value: Ordered + Copy, Payload: Copy>(
  side: Side,
  feed: [Reading<Value, Payload>],
  horizon: Moment,
  value: Value,
) {
  require is_valid_feed(feed), value == value
  claim identical(
    those_outranking(side, contenders(side, feed, horizon), value).last(),
    those_outranking(side, those_since(feed, horizon), value).last(),
  )

  if feed.size > 0 {
    last_to_outrank_is_a_contender(side, feed[1..], horizon, value)

    // If the first reading beats the value, so does any later one that equals or beats the first.
    prove every later in feed[1..] {
      if outranks(side, feed[0].value, value) {
        outranks(side, feed[0].value, later.value) or outranks(side, later.value, value)
      }
    } by {
      order_laws(side, feed[0].value, later.value, value)
    }
  }
}

pub proof fn scan_of_shorter_window<Value: Ordered + Copy, Payload: Copy>(
  side: Side,
  feed: [Reading<Value, Payload>],
  since: Moment,
  later: Moment,
) {
  require is_valid_feed(feed), since <= later
  claim if scan(side, feed, later) is some(best) { best.at >= later }
  claim if scan(side, feed, since) is some(best) and best.at >= later {
    identical(scan(side, feed, later), some(best))
  }

  if feed.size > 0 { scan_of_shorter_window(side, feed[1..], since, later) }
}

pub proof fn last_to_outrank_is_the_latest<Value: Ordered + Copy, Payload: Copy>(
  side: Side,
  feed: [Reading<Value, Payload>],
  horizon: Moment,
  value: Value,
) {
  spec winner = those_outranking(side, those_since(feed, horizon), value).last()

  require is_valid_feed(feed)

  claim if winner is some(last) {
    last.at >= horizon and any reading in feed {
      reading.at == last.at and outranks(side, reading.value, value)
    }
  }

  claim every reading in feed {
    if reading.at >= horizon and outranks(side, reading.value, value) {
      winner is some(last) and reading.at <= last.at
    }
  }

  if feed.size > 0 {
    last_to_outrank_is_the_latest(side, feed[1..], horizon, value)
  }
}

// Where in the feed a scan's reading is, if it finds one.
spec fn scan_position<Value: Ordered + Copy, Payload: Copy>(
  side: Side,
  feed: [Reading<Value, Payload>],
  since: Moment,
) -> Int {
  first = feed.first() else return 0
  is_best = first.at >= since
    and every later in feed[1..] { outranks(side, first.value, later.value) }
  if is_best { 0 } else { 1 + scan_position(side, feed[1..], since) }
}

pub proof fn scan_beats_all_newer<Value: Ordered + Copy, Payload: Copy>(
  side: Side,
  feed: [Reading<Value, Payload>],
  since: Moment,
) {
  spec position = scan_position(side, feed, since)

  require is_valid_feed(feed)

  claim if scan(side, feed, since) is some(best) {
    0 <= position < feed.size
      and identical(feed[position], best)
      and best.at >= since
      and every newer in feed[position + 1..] { outranks(side, best.value, newer.value) }
  }

  if feed.size > 0 {
    scan_beats_all_newer(side, feed[1..], since)
    scan_misses_nothing(side, feed[1..], since)
  }
}

// If one entry of a queue beats a value, so do all those ahead of it.
pub proof fn survivors_are_a_prefix<Value: Ordered + Copy, Payload: Copy>(
  side: Side,
  kept: [Reading<Value, Payload>],
  count: Int,
  value: Value,
) {
  require is_monotonic(side, kept), value == value, 0 <= count <= kept.size
  require count == 0 or outranks(side, kept[count - 1].value, value)
  require every i in count..kept.size { not outranks(side, kept[i].value, value) }
  claim identical(those_outranking(side, kept, value), kept[..count])

  prove every i in 0..count { outranks(side, kept[i].value, value) } by {
    // Citing the law spares a search for it in each type of value.
    order_laws(side, kept[i].value, kept[count - 1].value, value)
  }
}

// Each part of a queue is a queue, and the earlier one's entries beat the later one's.
proof fn parts_are_monotonic<Value: Ordered + Copy, Payload: Copy>(
  side: Side,
  earlier: [Reading<Value, Payload>],
  later: [Reading<Value, Payload>],
) {
  require is_monotonic(side, earlier + later)
  claim is_monotonic(side, earlier) and is_monotonic(side, later)
  claim is_ahead_of(side, earlier, later)
}

proof fn joined_is_monotonic<Value: Ordered + Copy, Payload: Copy>(
  side: Side,
  earlier: [Reading<Value, Payload>],
  later: [Reading<Value, Payload>],
) {
  require is_monotonic(side, earlier), is_monotonic(side, later), is_ahead_of(side, earlier, later)
  claim is_monotonic(side, earlier + later)
}

spec fn is_ahead_of<Value: Ordered, Payload>(
  side: Side,
  earlier: [Reading<Value, Payload>],
  later: [Reading<Value, Payload>],
) -> Bool {
  every first in earlier {
    every second in later {
      first.at <= second.at and outranks(side, first.value, second.value)
    }
  }
}

// Each part of a queue can be searched, or trimmed, by itself.
pub proof fn parts_since<Value: Ordered + Copy, Payload: Copy>(
  side: Side,
  earlier: [Reading<Value, Payload>],
  later: [Reading<Value, Payload>],
  since: Moment,
) {
  spec kept = earlier + later

  require is_monotonic(side, kept)

  claim is_valid_feed(earlier) and is_valid_feed(later)
  claim identical(those_since(kept, since), those_since(earlier, since) + those_since(later, since))
  claim is_monotonic(side, those_since(kept, since))

  parts_are_monotonic(side, earlier, later)
}

// An arrival that's dated between the parts only has to be compared with the first of the later
// one. If it beats that, it goes on the back of the earlier part. If not, it changes nothing.
pub proof fn arrival_between<Value: Ordered + Copy, Payload: Copy>(
  side: Side,
  earlier: [Reading<Value, Payload>],
  later: [Reading<Value, Payload>],
  arrival: Reading<Value, Payload>,
) {
  spec kept = earlier + later
  spec survivors = those_outranking(side, earlier, arrival.value)
  spec is_kept = later.size == 0 or outranks(side, arrival.value, later[0].value)
  spec is_beaten = later.size > 0 and outranks(side, later[0].value, arrival.value)

  require is_monotonic(side, kept), arrival.value == arrival.value
  require earlier.size == 0 or kept[earlier.size - 1].at <= arrival.at
  require later.size == 0 or kept[earlier.size].at > arrival.at

  claim is_monotonic(side, earlier) and every entry in earlier { entry.at <= arrival.at }
  claim if not is_kept { identical(survivors, earlier) }
  claim identical(
    kept_with(side, kept, arrival),
    if is_kept { survivors + [arrival] + later } else { kept },
  )
  claim if is_kept and is_monotonic(side, survivors + [arrival]) {
    is_monotonic(side, survivors + [arrival] + later)
  }

  claim standing_among(side, kept, arrival.at, arrival.value)
    == if is_beaten {
      :already_beaten
    } else {
      standing_among(side, earlier, arrival.at, arrival.value)
    }

  parts_are_monotonic(side, earlier, later)
  prove every entry in earlier { entry.at <= arrival.at }
  prove every entry in later { entry.at > arrival.at }
  prove identical(those_until(kept, arrival.at), earlier)
  prove identical(those_after(kept, arrival.at), later)
  prove identical(
    those_outranking(side, kept, arrival.value),
    survivors + those_outranking(side, later, arrival.value),
  )
  prove every i in 0..later.size {
    (if is_kept { outranks(side, arrival.value, later[i].value) })
      and if not is_beaten { not outranks(side, later[i].value, arrival.value) }
  } by {
    order_laws(side, arrival.value, later[0].value, later[i].value)
    order_laws(side, later[0].value, later[i].value, arrival.value)
  }

  if not is_kept {
    prove every entry in earlier { outranks(side, entry.value, arrival.value) } by {
      order_laws(side, entry.value, arrival.value, later[0].value)
    }
  } else if is_monotonic(side, survivors + [arrival]) {
    prove is_ahead_of(side, survivors, later)
    joined_is_monotonic(side, survivors + [arrival], later)
  }
}

// The newest reading leaves the earlier part alone, if the first of the later one beats it.
pub proof fn arrival_behind<Value: Ordered + Copy, Payload: Copy>(
  side: Side,
  earlier: [Reading<Value, Payload>],
  later: [Reading<Value, Payload>],
  arrival: Reading<Value, Payload>,
) {
  spec kept = earlier + later
  spec survivors = those_outranking(side, later, arrival.value)

  require belongs_at_back(side, kept, arrival)
  require later.size > 0 and outranks(side, later[0].value, arrival.value)

  claim is_monotonic(side, later) and every entry in later { entry.at <= arrival.at }
  claim identical(those_outranking(side, kept, arrival.value), earlier + survivors)
  claim if is_monotonic(side, survivors + [arrival]) {
    is_monotonic(side, earlier + (survivors + [arrival]))
  }

  claim standing_among(side, kept, arrival.at, arrival.value)
    == standing_among(side, later, arrival.at, arrival.value)

  prove identical(those_outranking(side, earlier, arrival.value), earlier)
}

proof fn placed_is_an_insertion<Value: Copy, Payload: Copy>(
  feed: [Reading<Value, Payload>],
  arrival: Reading<Value, Payload>,
) {
  spec place = feed.find_where(reading => reading.at > arrival.at) else feed.size

  claim identical(placed(feed, arrival), feed[..place] + [arrival] + feed[place..])

  if feed.size > 0 { placed_is_an_insertion(feed[1..], arrival) }
}

proof fn placed_keeps_order<Value: Ordered + Copy, Payload: Copy>(
  feed: [Reading<Value, Payload>],
  arrival: Reading<Value, Payload>,
) {
  require is_valid_feed(feed), arrival.value == arrival.value
  claim is_valid_feed(placed(feed, arrival))
  claim if every reading in feed { reading.at <= arrival.at } {
    identical(placed(feed, arrival), feed + [arrival])
  }
}

pub proof fn by_date_has_the_same_readings<Value: Copy, Payload: Copy>(
  feed: [Reading<Value, Payload>],
) {
  claim is_permutation(by_date(feed), feed)

  if feed.last() is some(last) {
    by_date_has_the_same_readings(feed[..feed.size - 1])
    placed_is_an_insertion(by_date(feed[..feed.size - 1]), last)
  }
}

// This checks the definition of by_date, which the tracker's claims all rest on.
pub proof fn by_date_is_a_stable_sort<Value: Ordered + Copy, Payload: Copy>(
  feed: [Reading<Value, Payload>],
  date: Moment,
) {
  require every reading in feed { reading.value == reading.value }
  claim is_valid_feed(by_date(feed))
  claim identical(
    by_date(feed).filter(reading => reading.at == date),
    feed.filter(reading => reading.at == date),
  )

  if feed.last() is some(last) {
    by_date_is_a_stable_sort(feed[..feed.size - 1], date)
    placed_keeps_order(by_date(feed[..feed.size - 1]), last)
    placed_follows_its_date(by_date(feed[..feed.size - 1]), last, date)
  }
}

proof fn placed_follows_its_date<Value: Ordered + Copy, Payload: Copy>(
  feed: [Reading<Value, Payload>],
  arrival: Reading<Value, Payload>,
  date: Moment,
) {
  require is_valid_feed(feed)
  claim identical(
    placed(feed, arrival).filter(reading => reading.at == date),
    (feed + [arrival]).filter(reading => reading.at == date),
  )

  if feed.size > 0 and feed[0].at <= arrival.at {
    placed_follows_its_date(feed[1..], arrival, date)
  } else if arrival.at == date {
    prove feed.filter(reading => reading.at == date).size == 0
  }
}

pub proof fn by_date_leaves_a_sorted_feed<Value: Ordered + Copy, Payload: Copy>(
  feed: [Reading<Value, Payload>],
) {
  require is_valid_feed(feed)
  claim identical(by_date(feed), feed)

  if feed.last() is some(last) {
    by_date_leaves_a_sorted_feed(feed[..feed.size - 1])
    placed_keeps_order(feed[..feed.size - 1], last)
  }
}

// Whatever discarded a reading equals or beats it, so the contenders can stand in for them all.
proof fn outranking_the_contenders<Value: Ordered + Copy, Payload: Copy>(
  side: Side,
  feed: [Reading<Value, Payload>],
  horizon: Moment,
  value: Value,
) {
  require is_valid_feed(feed), value == value, every reading in feed { reading.at >= horizon }
  claim (every reading in feed { outranks(side, value, reading.value) })
    == (every reading in contenders(side, feed, horizon) { outranks(side, value, reading.value) })

  if feed.size > 0 { outranking_the_contenders(side, feed[1..], horizon, value) }
}

proof fn contenders_are_from_the_feed<Value: Ordered + Copy, Payload: Copy>(
  side: Side,
  feed: [Reading<Value, Payload>],
  horizon: Moment,
) {
  claim every kept in contenders(side, feed, horizon) {
    any reading in feed { reading.at == kept.at }
  }

  if feed.size > 0 { contenders_are_from_the_feed(side, feed[1..], horizon) }
}

proof fn kept_with_one_ahead<Value: Ordered + Copy, Payload: Copy>(
  side: Side,
  first: Reading<Value, Payload>,
  rest: [Reading<Value, Payload>],
  arrival: Reading<Value, Payload>,
) {
  require first.at <= arrival.at
  claim identical(
    kept_with(side, [first] + rest, arrival),
    if outranks(side, first.value, arrival.value) {
      [first] + kept_with(side, rest, arrival)
    } else {
      kept_with(side, rest, arrival)
    },
  )

  prove identical(those_after([first] + rest, arrival.at), those_after(rest, arrival.at))
}

proof fn contenders_after_late_arrival<Value: Ordered + Copy, Payload: Copy>(
  side: Side,
  feed: [Reading<Value, Payload>],
  horizon: Moment,
  arrival: Reading<Value, Payload>,
) {
  require is_valid_feed(feed), arrival.value == arrival.value, arrival.at >= horizon
  claim identical(
    contenders(side, placed(feed, arrival), horizon),
    kept_with(side, contenders(side, feed, horizon), arrival),
  )

  if feed.size > 0 and feed[0].at <= arrival.at {
    contenders_after_late_arrival(side, feed[1..], horizon, arrival)
    placed_is_an_insertion(feed[1..], arrival)
    prove (every later in placed(feed[1..], arrival) { outranks(side, feed[0].value, later.value) })
      == (outranks(side, feed[0].value, arrival.value)
        and every later in feed[1..] { outranks(side, feed[0].value, later.value) })
    spec rest = contenders(side, feed[1..], horizon)
    kept_with_one_ahead(side, feed[0], rest, arrival)
    prove identical(placed(feed, arrival)[1..], placed(feed[1..], arrival))
  } else {
    spec kept = contenders(side, feed, horizon)
    outranking_the_contenders(side, feed, horizon, arrival.value)
    contenders_are_from_the_feed(side, feed, horizon)
    prove identical(those_after(kept, arrival.at), kept)
    prove those_until(kept, arrival.at).size == 0
  }
}

pub proof fn feed_after_arrival<Value: Ordered + Copy, Payload: Copy>(
  feed: [Reading<Value, Payload>],
  arrival: Reading<Value, Payload>,
) {
  spec dated = by_date(feed)

  require is_valid_feed(dated), arrival.value == arrival.value

  claim identical(by_date(feed + [arrival]), placed(dated, arrival))
  claim is_valid_feed(placed(dated, arrival))
  claim placed(dated, arrival).last()?.at == max(dated.last()?.at else arrival.at, arrival.at)

  placed_is_an_insertion(dated, arrival)
}

// All that a tracker needs to know about one of its queues, when it accepts a reading.
pub proof fn queue_after_arrival<Value: Ordered + Copy, Payload: Copy>(
  side: Side,
  feed: [Reading<Value, Payload>],
  horizon: Moment,
  arrival: Reading<Value, Payload>,
) {
  spec before = contenders(side, feed, horizon)
  spec after = contenders(side, placed(feed, arrival), horizon)

  require is_valid_feed(feed), arrival.value == arrival.value, arrival.at >= horizon

  claim if feed.last() is some(newest) and arrival.at < newest.at {
    identical(after, kept_with(side, before, arrival))
      and every kept in after { kept.at <= newest.at }
  } else {
    identical(after, those_outranking(side, before, arrival.value) + [arrival])
      and every kept in after { kept.at <= arrival.at }
  }

  claim standing_among(side, before, arrival.at, arrival.value)
    == standing_among(side, those_since(feed, horizon), arrival.at, arrival.value)

  placed_keeps_order(feed, arrival)
  contenders_are_from_the_feed(side, feed, horizon)
  contenders_after_arrival(side, feed, horizon, arrival)
  contenders_after_late_arrival(side, feed, horizon, arrival)
  last_to_outrank_is_a_contender(side, feed, horizon, arrival.value)
}
