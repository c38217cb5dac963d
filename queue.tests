// Pushes the values one second apart, starting at the epoch.
fn queue_of(side: Side, values: [Int]) -> Queue<Int, ()> {
  var queue = Queue<Int, ()>.new(side)
  for second, value in values {
    _ = queue.push(Reading { at: Moment.from_seconds(second), value, payload: () })
  }

  queue
}

fn Queue.entries(self) -> List<Reading<Value, Payload>> {
  @earlier.map(entry => entry) + @later.map(entry => entry)
}

test "a queue keeps the readings that beat every later one" {
  values = [1, 9, 4, 7, 2, 5]
  expect queue_of(:high, values).entries().map(reading => reading.value) == [9, 7, 5]
  expect queue_of(:low, values).entries().map(reading => reading.value) == [1, 2, 5]
}

test "an equal reading replaces the older one" {
  expect queue_of(each(Side.all), [3, 3, 3]).entries().map(reading => reading.at.seconds()) == [2]
}

test "the extreme since a time counts a reading at that very time" {
  queue = queue_of(:high, [1, 9, 4, 7, 2, 5])
  for second, high in [9, 9, 7, 7, 5, 5] {
    expect queue.extreme_since(Moment.from_seconds(second))?.value == high
  }

  expect queue.extreme_since(Moment.from_seconds(5) + 1us) is none
}

// Inserts a reading among highs of 90, 70, 50 and 30, which are a second apart from the epoch on.
fn after_inserting(ms: Int, value: Int) -> (Standing, List<Int>) {
  var queue = queue_of(:high, [90, 70, 50, 30])
  standing = queue.insert_late(Reading { at: Moment.from_ms(ms), value, payload: () })
  (standing, queue.entries().map(reading => reading.value))
}

test after_inserting {
  3500, 40 => (:gap(1.5s), [90, 70, 50, 40])
  1500, 60 => (:gap(0.5s), [90, 70, 60, 50, 30])
  1000, 60 => (:gap(0s), [90, 70, 60, 50, 30])
  2500, 70 => (:gap(2.5s), [90, 70, 30])
  2500, 99 => (:record, [99, 30])
  -500, 99 => (:record, [99, 90, 70, 50, 30])
  1500, 50 => (:gap(0.5s), [90, 70, 50, 30])  // It's equaled, which isn't beaten.
  -500, 90 => (:record, [90, 70, 50, 30])
  1500, 49 => (:already_beaten, [90, 70, 50, 30])
}
