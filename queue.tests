// Pushes the values one second apart, starting at the epoch.
fn queue_of(side: Side, values: [Int]) -> Queue<Int, ()> {
  var queue = Queue<Int, ()>.new(side)
  for second, value in values {
    _ = queue.push(Reading { at: Moment.from_seconds(second), value, payload: () })
  }

  queue
}

test "a queue keeps the readings that beat every later one" {
  values = [1, 9, 4, 7, 2, 5]
  expect queue_of(:high, values).readings.map(reading => reading.value) == [9, 7, 5]
  expect queue_of(:low, values).readings.map(reading => reading.value) == [1, 2, 5]
}

test "an equal reading replaces the older one" {
  expect queue_of(each(Side.all), [3, 3, 3]).readings.map(reading => reading.at.seconds()) == [2]
}

test "the extreme since a time counts a reading at that very time" {
  queue = queue_of(:high, [1, 9, 4, 7, 2, 5])
  for second, high in [9, 9, 7, 7, 5, 5] {
    expect queue.extreme_since(Moment.from_seconds(second))?.value == high
  }

  expect queue.extreme_since(Moment.from_seconds(5) + 1us) is none
}
