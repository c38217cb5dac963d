// Sorting by date: where `placed` puts one reading, and so what `by_date` makes of a whole feed.

part of lemmas

proof fn placed_is_an_insertion<Value: Copy, Payload: Copy>(
  series: [Reading<Value, Payload>],
  arrival: Reading<Value, Payload>,
) {
  spec place = series.find_where(reading => reading.at > arrival.at) else series.size

  claim identical(placed(series, arrival), series[..place] + [arrival] + series[place..])

  if series.size > 0 { placed_is_an_insertion(series[1..], arrival) }
}

proof fn placed_keeps_order<Value: Ordered + Copy, Payload: Copy>(
  series: [Reading<Value, Payload>],
  arrival: Reading<Value, Payload>,
) {
  require is_series(series), arrival.value == arrival.value
  claim is_series(placed(series, arrival))
  claim if every reading in series { reading.at <= arrival.at } {
    identical(placed(series, arrival), series + [arrival])
  }
}

proof fn placed_follows_its_date<Value: Ordered + Copy, Payload: Copy>(
  series: [Reading<Value, Payload>],
  arrival: Reading<Value, Payload>,
  date: Moment,
) {
  require is_series(series)
  claim identical(
    placed(series, arrival).filter(reading => reading.at == date),
    (series + [arrival]).filter(reading => reading.at == date),
  )

  if series.size > 0 and series[0].at <= arrival.at {
    placed_follows_its_date(series[1..], arrival, date)
  } else if arrival.at == date {
    prove series.filter(reading => reading.at == date).size == 0
  }
}

pub proof fn by_date_has_the_same_readings<Value: Copy, Payload: Copy>(
  feed: [Reading<Value, Payload>],
) {
  claim is_permutation(by_date(feed), feed)

  if feed.last() is some(last) {
    by_date_has_the_same_readings(feed[..feed.size - 1])
    placed_is_an_insertion(by_date(feed[..feed.size - 1]), last)
  }
}

// This checks the definition of by_date, which the tracker's claims all rest on.
pub proof fn by_date_is_a_stable_sort<Value: Ordered + Copy, Payload: Copy>(
  feed: [Reading<Value, Payload>],
  date: Moment,
) {
  require every reading in feed { reading.value == reading.value }
  claim is_series(by_date(feed))
  claim identical(
    by_date(feed).filter(reading => reading.at == date),
    feed.filter(reading => reading.at == date),
  )

  if feed.last() is some(last) {
    by_date_is_a_stable_sort(feed[..feed.size - 1], date)
    placed_keeps_order(by_date(feed[..feed.size - 1]), last)
    placed_follows_its_date(by_date(feed[..feed.size - 1]), last, date)
  }
}

pub proof fn by_date_leaves_a_series_alone<Value: Ordered + Copy, Payload: Copy>(
  series: [Reading<Value, Payload>],
) {
  require is_series(series)
  claim identical(by_date(series), series)

  if series.last() is some(last) {
    by_date_leaves_a_series_alone(series[..series.size - 1])
    placed_keeps_order(series[..series.size - 1], last)
  }
}

pub proof fn feed_after_arrival<Value: Ordered + Copy, Payload: Copy>(
  feed: [Reading<Value, Payload>],
  arrival: Reading<Value, Payload>,
) {
  spec series = by_date(feed)

  require is_series(series), arrival.value == arrival.value

  claim identical(by_date(feed + [arrival]), placed(series, arrival))
  claim is_series(placed(series, arrival))
  claim placed(series, arrival).last()?.at == max(series.last()?.at else arrival.at, arrival.at)

  placed_is_an_insertion(series, arrival)
}
