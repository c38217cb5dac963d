fn second(n: Int) -> Moment { Moment.from_seconds(n) }

// Ten seconds apart, from 100 to 140.
fn five_readings() -> Tracker<Int, Text> {
  var tracker = Tracker<Int, Text>.new()
  for i, (value, name) in [(9, "a"), (1, "b"), (7, "c"), (3, "d"), (5, "e")] {
    tracker.add(second(100 + 10 * i), value, name)
  }

  tracker
}

test "one tracker answers for every window" {
  tracker = five_readings()
  for (since, high, low) in [(100, "a", "b"), (101, "c", "b"), (120, "c", "d"), (140, "e", "e")] {
    expect tracker.high_since(second(since))?.payload == high
    expect tracker.low_since(second(since))?.payload == low
  }
}

test "a window with no readings has no extreme" {
  expect five_readings().high_since(second(141)) is none
  expect Tracker<Int>.new().low_since(second(0)) is none
}

test "a tie goes to the reading that was added last, even at the same time" {
  var tracker = Tracker<Int, Text>.new()
  tracker.add(second(1), 5, "older")
  tracker.add(second(each(1, 2)), 5, "newer")
  expect tracker.high_since(second(0))?.payload == "newer"
  expect tracker.low_since(second(0))?.payload == "newer"
}

test "a reading that's out of order is refused, and changes nothing" {
  var tracker = five_readings()
  expect tracker.add(second(140) - 1us, 99, "late") fails :out_of_order
  expect tracker.high_since(second(100))?.payload == "a"
  expect tracker.newest == second(140)
}

test "a NaN is refused, but an infinity isn't" {
  var tracker = Tracker<F64>.new()
  tracker.add(second(1), F64.infinity(), ())
  expect tracker.add(second(999), 0.0 / 0.0, ()) fails :not_comparable
  tracker.add(second(2), -F64.infinity(), ())
  expect tracker.high_since(second(0))?.value == F64.infinity()
  expect tracker.low_since(second(0))?.value == -F64.infinity()
}

test "a NaN inside a value is refused too" {
  var tracker = Tracker<(Int, F64)>.new()
  expect tracker.add(second(1), (1, 0.0 / 0.0), ()) fails :not_comparable
}

test "the two zeros of a float tie" {
  var tracker = Tracker<F64, Text>.new()
  tracker.add(second(1), 0.0, "older")
  tracker.add(second(2), -0.0, "newer")
  expect tracker.high_since(second(0))?.payload == "newer"
}

data Version { major: Int, name: Text }
Version is Ordered

test "a value can be an ordered record" {
  var tracker = Tracker<Version>.new()
  for (major, name) in [(2, "ash"), (10, "birch"), (10, "alder")] {
    tracker.add(second(1), Version { major, name }, ())
  }

  expect tracker.high_since(second(0))?.value == Version { major: 10, name: "birch" }
  expect tracker.low_since(second(0))?.value == Version { major: 2, name: "ash" }
}
