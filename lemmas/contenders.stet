// Contenders and scans: why the readings that a tracker keeps can answer for all of them.

part of lemmas

// ---- What a look at every reading finds

pub proof fn scan_misses_nothing<Value: Ordered + Copy, Payload: Copy>(
  side: Side,
  series: [Reading<Value, Payload>],
  since: Moment,
) {
  require is_series(series)
  claim if scan(side, series, since) is some(best) {
    best.at >= since and any reading in series { identical(reading, best) }
  }

  claim every reading in series {
    if reading.at >= since {
      scan(side, series, since) is some(best) and not outranks(side, reading.value, best.value)
    }
  }

  if series.size > 0 { scan_misses_nothing(side, series[1..], since) }
}

pub proof fn scan_of_shorter_window<Value: Ordered + Copy, Payload: Copy>(
  side: Side,
  series: [Reading<Value, Payload>],
  since: Moment,
  later: Moment,
) {
  require is_series(series), since <= later
  claim if scan(side, series, later) is some(best) { best.at >= later }
  claim if scan(side, series, since) is some(best) and best.at >= later {
    identical(scan(side, series, later), some(best))
  }

  if series.size > 0 { scan_of_shorter_window(side, series[1..], since, later) }
}

// Where in the series a scan's reading is, if it finds one.
spec fn scan_position<Value: Ordered + Copy, Payload: Copy>(
  side: Side,
  series: [Reading<Value, Payload>],
  since: Moment,
) -> Int {
  first = series.first() else return 0
  is_best = first.at >= since
    and every later in series[1..] { outranks(side, first.value, later.value) }
  if is_best { 0 } else { 1 + scan_position(side, series[1..], since) }
}

pub proof fn scan_beats_all_newer<Value: Ordered + Copy, Payload: Copy>(
  side: Side,
  series: [Reading<Value, Payload>],
  since: Moment,
) {
  spec position = scan_position(side, series, since)

  require is_series(series)

  claim if scan(side, series, since) is some(best) {
    0 <= position < series.size
      and identical(series[position], best)
      and best.at >= since
      and every newer in series[position + 1..] { outranks(side, best.value, newer.value) }
  }

  if series.size > 0 {
    scan_beats_all_newer(side, series[1..], since)
    scan_misses_nothing(side, series[1..], since)
  }
}

pub proof fn last_to_outrank_is_the_latest<Value: Ordered + Copy, Payload: Copy>(
  side: Side,
  series: [Reading<Value, Payload>],
  horizon: Moment,
  value: Value,
) {
  spec winner = those_outranking(side, those_since(series, horizon), value).last()

  require is_series(series)

  claim if winner is some(last) {
    last.at >= horizon and any reading in series {
      reading.at == last.at and outranks(side, reading.value, value)
    }
  }

  claim every reading in series {
    if reading.at >= horizon and outranks(side, reading.value, value) {
      winner is some(last) and reading.at <= last.at
    }
  }

  if series.size > 0 {
    last_to_outrank_is_the_latest(side, series[1..], horizon, value)
  }
}

// ---- Why the contenders give the same answers

proof fn contenders_are_from_the_series<Value: Ordered + Copy, Payload: Copy>(
  side: Side,
  series: [Reading<Value, Payload>],
  horizon: Moment,
) {
  claim every kept in contenders(side, series, horizon) {
    any reading in series { reading.at == kept.at }
  }

  if series.size > 0 { contenders_are_from_the_series(side, series[1..], horizon) }
}

pub proof fn first_contender_is_extreme<Value: Ordered + Copy, Payload: Copy>(
  side: Side,
  series: [Reading<Value, Payload>],
  since: Moment,
) {
  require is_series(series)
  claim identical(contenders(side, series, since).first(), scan(side, series, since))

  if series.size > 0 {
    first_contender_is_extreme(side, series[1..], since)
    scan_misses_nothing(side, series[1..], since)
  }
}

// The last reading to beat a value also beats everything after it, so it hasn't been discarded.
proof fn last_to_outrank_is_a_contender<Value: Ordered + Copy, Payload: Copy>(
  side: Side,
  series: [Reading<Value, Payload>],
  horizon: Moment,
  value: Value,
) {
  require is_series(series), value == value
  claim identical(
    those_outranking(side, contenders(side, series, horizon), value).last(),
    those_outranking(side, those_since(series, horizon), value).last(),
  )

  if series.size > 0 {
    last_to_outrank_is_a_contender(side, series[1..], horizon, value)

    // If the first reading beats the value, so does any later one that equals or beats the first.
    prove every later in series[1..] {
      if outranks(side, series[0].value, value) {
        outranks(side, series[0].value, later.value) or outranks(side, later.value, value)
      }
    } by {
      order_laws(side, series[0].value, later.value, value)
    }
  }
}

// Whatever discarded a reading equals or beats it, so the contenders can stand in for them all.
proof fn outranking_the_contenders<Value: Ordered + Copy, Payload: Copy>(
  side: Side,
  series: [Reading<Value, Payload>],
  horizon: Moment,
  value: Value,
) {
  require is_series(series), value == value, every reading in series { reading.at >= horizon }
  claim (every reading in series { outranks(side, value, reading.value) })
    == (every reading in contenders(side, series, horizon) { outranks(side, value, reading.value) })

  if series.size > 0 { outranking_the_contenders(side, series[1..], horizon, value) }
}

// ---- How the contenders change, as time passes and readings arrive

pub proof fn contenders_since<Value: Ordered + Copy, Payload: Copy>(
  side: Side,
  series: [Reading<Value, Payload>],
  horizon: Moment,
  since: Moment,
) {
  claim identical(
    those_since(contenders(side, series, horizon), since),
    contenders(side, series, max(horizon, since)),
  )

  if series.size > 0 { contenders_since(side, series[1..], horizon, since) }
}

proof fn contenders_after_arrival<Value: Ordered + Copy, Payload: Copy>(
  side: Side,
  series: [Reading<Value, Payload>],
  horizon: Moment,
  arrival: Reading<Value, Payload>,
) {
  require arrival.at >= horizon
  claim identical(
    contenders(side, series + [arrival], horizon),
    those_outranking(side, contenders(side, series, horizon), arrival.value) + [arrival],
  )

  if series.size > 0 {
    contenders_after_arrival(side, series[1..], horizon, arrival)
  }
}

proof fn kept_with_one_ahead<Value: Ordered + Copy, Payload: Copy>(
  side: Side,
  first: Reading<Value, Payload>,
  rest: [Reading<Value, Payload>],
  arrival: Reading<Value, Payload>,
) {
  require first.at <= arrival.at
  claim identical(
    kept_with(side, [first] + rest, arrival),
    if outranks(side, first.value, arrival.value) {
      [first] + kept_with(side, rest, arrival)
    } else {
      kept_with(side, rest, arrival)
    },
  )

  prove identical(those_after([first] + rest, arrival.at), those_after(rest, arrival.at))
}

proof fn contenders_after_late_arrival<Value: Ordered + Copy, Payload: Copy>(
  side: Side,
  series: [Reading<Value, Payload>],
  horizon: Moment,
  arrival: Reading<Value, Payload>,
) {
  require is_series(series), arrival.value == arrival.value, arrival.at >= horizon
  claim identical(
    contenders(side, placed(series, arrival), horizon),
    kept_with(side, contenders(side, series, horizon), arrival),
  )

  if series.size > 0 and series[0].at <= arrival.at {
    contenders_after_late_arrival(side, series[1..], horizon, arrival)
    placed_is_an_insertion(series[1..], arrival)
    prove (every later in placed(series[1..], arrival) {
      outranks(side, series[0].value, later.value)
    })
      == (outranks(side, series[0].value, arrival.value)
        and every later in series[1..] { outranks(side, series[0].value, later.value) })
    spec rest = contenders(side, series[1..], horizon)
    kept_with_one_ahead(side, series[0], rest, arrival)
    prove identical(placed(series, arrival)[1..], placed(series[1..], arrival))
  } else {
    spec kept = contenders(side, series, horizon)
    outranking_the_contenders(side, series, horizon, arrival.value)
    contenders_are_from_the_series(side, series, horizon)
    prove identical(those_after(kept, arrival.at), kept)
    prove those_until(kept, arrival.at).size == 0
  }
}

// All that a tracker needs to know about one of its queues, when it accepts a reading.
pub proof fn queue_after_arrival<Value: Ordered + Copy, Payload: Copy>(
  side: Side,
  series: [Reading<Value, Payload>],
  horizon: Moment,
  arrival: Reading<Value, Payload>,
) {
  spec before = contenders(side, series, horizon)
  spec after = contenders(side, placed(series, arrival), horizon)

  require is_series(series), arrival.value == arrival.value, arrival.at >= horizon

  claim if series.last() is some(newest) and arrival.at < newest.at {
    identical(after, kept_with(side, before, arrival))
      and every kept in after { kept.at <= newest.at }
  } else {
    identical(after, those_outranking(side, before, arrival.value) + [arrival])
      and every kept in after { kept.at <= arrival.at }
  }

  claim standing_among(side, before, arrival.at, arrival.value)
    == standing_among(side, those_since(series, horizon), arrival.at, arrival.value)

  placed_keeps_order(series, arrival)
  contenders_are_from_the_series(side, series, horizon)
  contenders_after_arrival(side, series, horizon, arrival)
  contenders_after_late_arrival(side, series, horizon, arrival)
  last_to_outrank_is_a_contender(side, series, horizon, arrival.value)
}
