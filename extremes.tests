// Worked cases of each rule, by subject. The helpers come first.

import sim
import tasks

fn second(n: Int) -> Moment { Moment.from_seconds(n) }

fn extreme_of(value: Int, at: Int, expires_after: Int) -> Extreme<Int> {
  Extreme { at: second(at), value, payload: (), expires_after: second(expires_after) }
}

// The extreme in an answer that has to be complete.
fn Answer.found<Value: Copy, Payload: Copy>(self) -> Extreme<Value, Payload>? {
  :complete(extreme) = self else panic("the answer is incomplete")
  extreme
}

// Ten seconds apart, from 100 to 140.
fn five_readings() -> Tracker<Int, Text> {
  var tracker = Tracker<Int, Text>.new(60s)
  for i, (value, name) in [(9, "a"), (1, "b"), (7, "c"), (3, "d"), (5, "e")] {
    tracker.add(second(100 + 10 * i), value, name)
  }

  tracker
}

// A tracker that retains a minute, after it's given each (time, value).
fn tracker_with(readings: [(Int, Int)], allowance: Duration = 0s) -> Tracker<Int> {
  var tracker = Tracker<Int>.new(60s, allowance)
  for (at, value) in readings { tracker.add(second(at), value, ()) }
  tracker
}

// What a tracker says to a reading, after one at 100 and with its present at `now`.
fn refusal_of(now: Int, at: Int, value: F64) -> Refusal? {
  var tracker = Tracker<F64>.new(60s)
  tracker.add(second(100), 1.0, ()) catch _ { panic("the first reading is valid") }
  tracker.advance(second(now))
  tracker.add(second(at), value, ()) catch reason { return reason }
  none
}

fn panics(call: fn()) -> Bool {
  tasks.isolated(() => call()) catch tasks.StopReport(_) { return true }
  false
}

data Version { major: Int, name: Text }
Version is Ordered

// ---- Queries

test "one tracker answers for every window" {
  tracker = five_readings()
  for (since, high, low) in [(100, "a", "b"), (101, "c", "b"), (120, "c", "d"), (140, "e", "e")] {
    expect tracker.high_since(second(since)).found()?.payload == high
    expect tracker.low_since(second(since)).found()?.payload == low
  }
}

test "a window with no readings has no extreme" {
  expect five_readings().high_since(second(141)) is :complete(none)
  expect Tracker<Int>.new(60s).low_since(second(0)) is :complete(none)
}

test "a query that reaches past the retention period is incomplete" {
  var tracker = five_readings()
  tracker.add(second(175), 4, "f")
  expect tracker.low_since(second(115)).found()?.payload == "d"
  expect tracker.low_since(second(115) - 1us) is :incomplete(some(low)) and low.payload == "d"
}

test "a value can be an ordered record" {
  var tracker = Tracker<Version>.new(60s)
  for (major, name) in [(2, "ash"), (10, "birch"), (10, "alder")] {
    tracker.add(second(1), Version { major, name }, ())
  }

  expect tracker.high_since(second(0)).found()?.value == Version { major: 10, name: "birch" }
  expect tracker.low_since(second(0)).found()?.value == Version { major: 2, name: "ash" }
}

// ---- Ties and shared times

test "a tie goes to the reading that was added last, even at the same time" {
  var tracker = Tracker<Int, Text>.new(60s)
  tracker.add(second(1), 5, "older")
  tracker.add(second(each(1, 2)), 5, "newer")
  expect tracker.high_since(second(0)).found()?.payload == "newer"
  expect tracker.low_since(second(0)).found()?.payload == "newer"
}

test "a tie goes by date, and then by arrival" {
  var tracker = Tracker<Int, Text>.new(60s, allowance: 5s)
  tracker.add(second(100), 7, "a")
  tracker.add(second(104), 3, "")
  tied = Standings { high: :record, low: :already_beaten }
  expect tracker.add_with_standings(second(100), 7, "b") == tied
  expect tracker.add_with_standings(second(99), 7, "c") == tied
  expect tracker.high_since(second(99)).found()?.payload == "b"
}

test "the two zeros of a float tie" {
  var tracker = Tracker<F64, Text>.new(60s)
  tracker.add(second(1), 0.0, "older")
  tracker.add(second(2), -0.0, "newer")
  expect tracker.high_since(second(0)).found()?.payload == "newer"
}

test "a reading is kept if only an earlier one at the same time beats it" {
  var tracker = Tracker<Int>.new(0s)
  for value in [9, 8, 7] { tracker.add(second(1), value, ()) }
  expect tracker.high_since(second(1)).found()?.value == 9

  // All three are among the highs, though no query can return the 8 or the 7 as one.
  expect tracker.entry_count() == 3 + 1
}

// ---- Expiry

test "an extreme lasts until the moment that it said, and no longer" {
  var tracker = five_readings()
  peak = Extreme<Int, Text> { at: second(100), value: 9, payload: "a", expires_after: second(160) }
  expect tracker.high_since(second(100)) == :complete(peak)

  tracker.advance(peak.expires_after)
  expect tracker.high_since(tracker.horizon) == :complete(peak)

  tracker.advance(peak.expires_after + 1us)
  expect tracker.high_since(tracker.horizon).found()?.payload == "c"
}

test "a quiet spell empties the tracker, and turning the clock back doesn't hide that" {
  var tracker = five_readings()
  tracker.advance(second(201))
  expect tracker.entry_count() == 0

  tracker.advance(second(140))
  expect tracker.high_since(second(140)) is :incomplete(none)
  expect tracker.high_since(second(141)) is :complete(none)
}

test "a long steady fall keeps one retention period of readings" {
  var tracker = Tracker<Int>.new(60s)
  for n in 0..10_000 { tracker.add(second(n), -n, ()) }
  expect tracker.entry_count() == 61 + 1
}

test "a retention of zero keeps only the present moment" {
  var tracker = Tracker<Int>.new(0s)
  for (at, value) in [(1, 9), (2, 5), (2, 3)] { tracker.add(second(at), value, ()) }
  expect tracker.high_since(second(2)).found()?.value == 5
  expect tracker.high_since(second(1)) is :incomplete(some(high)) and high.value == 5
}

test "the longest retention keeps a reading from the first Moment to the last" {
  longest = Duration.from_seconds(Int.max_value())
  last_moment = Moment.epoch() + longest
  var tracker = Tracker<Int>.new(longest)
  tracker.add(earliest_moment, Int.max_value(), ())
  tracker.add(last_moment, Int.min_value(), ())
  high = try tracker.high_since(earliest_moment).found()
  expect high.at == earliest_moment and high.expires_after == last_moment
}

// ---- Refusals

// Every combination of the three reasons.
test refusal_of {
  100, 100, 2.0       => none
  100, 100, 0.0 / 0.0 => :not_comparable
  100, 99, 2.0        => :out_of_order
  100, 99, 0.0 / 0.0  => :not_comparable
  200, 139, 2.0       => :expired
  200, 139, 0.0 / 0.0 => :not_comparable
  200, 99, 2.0        => :out_of_order  // It has expired too.
  200, 99, 0.0 / 0.0  => :not_comparable
}

test "each refusal says what was wrong" {
  expect "{Refusal.not_comparable}" == "the reading's value can't be compared with others"
  expect "{Refusal.out_of_order}" == "the reading is older than the one before it"
  expect "{Refusal.expired}" == "the reading is older than the retention period"
}

test "a reading that's out of order is refused, and changes nothing" {
  var tracker = five_readings()
  expect tracker.add(second(140) - 1us, 99, "late") fails :out_of_order
  expect tracker.high_since(second(100)).found()?.payload == "a"
  expect tracker.newest == second(140)
}

test "with no allowance, a late peak is refused" {
  var tracker = Tracker<Int>.new(60s)
  tracker.add(second(100), 10, ())
  tracker.add(second(103), 12, ())
  expect tracker.add(second(101), 50, ()) fails :out_of_order
  expect tracker.high_since(second(100)).found()?.value == 12
}

test "the allowance is measured from the newest reading, and advancing uses none of it" {
  var tracker = Tracker<F64>.new(60s, allowance: 5s)
  tracker.add(second(100), 1.0, ())
  tracker.add(second(95), 1.0, ())
  expect tracker.add(second(95) - 1us, 1.0, ()) fails :out_of_order

  tracker.advance(second(130))
  tracker.add(second(96), 1.0, ())

  tracker.advance(second(158))
  tracker.add(second(98), 1.0, ())
  expect tracker.add(second(97), 1.0, ()) fails :expired
  expect tracker.add(second(94), 1.0, ()) fails :out_of_order
  expect tracker.add(second(94), 0.0 / 0.0, ()) fails :not_comparable
}

test "a feed may lag the clock by as much as the retention period" {
  var tracker = five_readings()
  tracker.advance(second(300))
  expect tracker.add(second(240) - 1us, 2, "too old") fails :expired
  tracker.add(second(240), 2, "just in time")
  expect tracker.high_since(second(240)).found()?.payload == "just in time"
  expect tracker.horizon == second(240)
}

test "a NaN is refused, but an infinity isn't" {
  var tracker = Tracker<F64>.new(60s)
  tracker.add(second(1), F64.infinity(), ())
  expect tracker.add(second(999), 0.0 / 0.0, ()) fails :not_comparable
  tracker.add(second(2), -F64.infinity(), ())
  expect tracker.high_since(second(0)).found()?.value == F64.infinity()
  expect tracker.low_since(second(0)).found()?.value == -F64.infinity()
}

test "a NaN inside a value is refused too" {
  var tracker = Tracker<(Int, F64)>.new(60s)
  expect tracker.add(second(1), (1, 0.0 / 0.0), ()) fails :not_comparable
}

// ---- Times that are wrong

test "a reading that's dated a little ahead shuts out others until its time" {
  var tracker = five_readings()
  tracker.add(second(150), 4, "ahead")
  expect tracker.add(second(141), 99, "peak") fails :out_of_order
  expect tracker.high_since(second(141)).found()?.payload == "ahead"
  tracker.add(second(150), 6, "caught up")
}

test "a reading that's dated far ahead expires the rest, and answers say so" {
  var tracker = five_readings()
  tracker.add(second(141_000), 4, "ahead")
  expect tracker.add(second(142), 99, "peak") fails :out_of_order
  expect tracker.high_since(second(100)) is :incomplete(some(high)) and high.payload == "ahead"
}

test "after it's told a time far ahead, only a new tracker accepts correct readings" {
  var tracker = five_readings()
  tracker.advance(second(100_000))
  tracker.advance(second(141))
  tracker.set_retention(1_000_000s)
  expect tracker.add(second(141), 99, "peak") fails :expired
  expect tracker.entry_count() == 0 and tracker.horizon > second(141)

  tracker = Tracker.new(tracker.retention, tracker.allowance)
  tracker.add(second(141), 4, "after")
  expect tracker.high_since(second(100)).found()?.payload == "after"
}

// ---- What an arrival is told

test "nothing has beaten the first arrival" {
  var tracker = Tracker<Int>.new(60s)
  expect tracker.add(second(1), 5, ()) == Arrival { since_higher: none, since_lower: none }
}

test "an arrival learns how long ago it was last beaten, and a tie doesn't count" {
  var tracker = five_readings()
  expect tracker.add(second(145), 5, "f") == Arrival { since_higher: 25s, since_lower: 15s }
  expect tracker.add(second(150), 9, "g") == Arrival { since_higher: none, since_lower: 5s }
}

test "an arrival isn't beaten by a reading that has expired" {
  var tracker = five_readings()
  expect tracker.add(second(160), 8, "f").since_higher == 60s
  expect tracker.add(second(160) + 1us, 8, "g").since_higher is none
}

test "a lagging arrival looks back only as far as the horizon" {
  var tracker = Tracker<Int>.new(60s)
  tracker.add(second(100), 9, ())
  var advanced = copy tracker
  advanced.advance(second(161))
  expect tracker.add(second(101), 1, ()).since_higher == 1s
  expect advanced.add(second(101), 1, ()).since_higher is none
}

test "a late peak is a record on one side, and already beaten on the other" {
  var tracker = tracker_with([(100, 10), (103, 12)], allowance: 5s)
  expect tracker.add_with_standings(second(101), 50, ())
    == Standings { high: :record, low: :already_beaten }
}

test "a late reading that's equaled isn't beaten" {
  var tracker = tracker_with([(100, 9), (104, 5)], allowance: 5s)
  expect tracker.add_with_standings(second(102), 5, ())
    == Standings { high: :gap(2s), low: :record }
  expect tracker.low_since(second(100)).found()?.at == second(104)
  expect tracker.entry_count() == 3
}

test "a gap of zero is told apart from being already beaten, and neither is a record" {
  var tracker = tracker_with([(100, 9), (104, 1)], allowance: 5s)
  expect tracker.add_with_standings(second(100), 5, ())
    == Standings { high: :gap(0s), low: :already_beaten }
  expect tracker.add(second(100), 5, ()) == Arrival { since_higher: 0s, since_lower: 0s }
}

test "a late reading that only expired ones beat is a record" {
  var tracker = tracker_with([(100, 9), (104, 1)], allowance: 5s)
  tracker.advance(second(161))
  expect tracker.add_with_standings(second(101), 5, ()).high == :record
}

// ---- Late readings

test "an allowance can be read back, and is zero unless it's given" {
  expect tracker_with([(100, 1), (96, 2)], allowance: 5s).allowance == 5s
  expect Tracker<Int>.new(60s).allowance == 0s
}

test "a late peak counts at its own date, and expires by it" {
  var tracker = tracker_with([(100, 10), (103, 12)], allowance: 5s)
  expect tracker.add(second(101), 50, ()) == Arrival { since_higher: none, since_lower: 0s }
  expect tracker.newest == second(103) and tracker.horizon == second(43)

  peak = Extreme<Int> { at: second(101), value: 50, payload: (), expires_after: second(161) }
  expect tracker.high_since(second(100)) == :complete(peak)
  expect tracker.high_since(second(102)).found()?.value == 12
  expect tracker.low_since(second(100)).found()?.value == 10
  expect tracker.low_since(second(101)).found()?.value == 12

  tracker.advance(second(161))
  expect tracker.high_since(second(101)) == :complete(peak)
  tracker.advance(second(162))
  expect tracker.high_since(second(101)) is :incomplete(some(high)) and high.value == 12
}

test "a late reading discards from the middle of a queue, and isn't kept if it's beaten" {
  var tracker = tracker_with([(100, 90), (102, 40), (104, 30), (106, 20)], allowance: 5s)
  expect tracker.entry_count() == 5

  expect tracker.add_with_standings(second(103), 50, ())
    == Standings { high: :gap(3s), low: :already_beaten }
  expect tracker.entry_count() == 5
  expect tracker.high_since(second(101)).found()?.value == 50

  expect tracker.add_with_standings(second(102), 25, ())
    == Standings { high: :already_beaten, low: :already_beaten }
  expect tracker.entry_count() == 5
}

test "a late reading can be from before all the others" {
  var tracker = tracker_with([(120, 70), (130, 50)], allowance: 60s)
  expect tracker.add_with_standings(second(100), 10, ())
    == Standings { high: :already_beaten, low: :record }
  expect tracker.entry_count() == 4
  expect tracker.low_since(second(100)) == :complete(extreme_of(10, at: 100, expires_after: 160))
  expect tracker.low_since(second(101)).found()?.value == 50
}

test "the longest allowance takes a reading from the first Moment after one from the last" {
  longest = Duration.from_seconds(Int.max_value())
  var tracker = Tracker<Int>.new(longest, allowance: longest)
  tracker.add(Moment.epoch() + longest, 1, ())
  tracker.add(earliest_moment, 2, ())
  expect tracker.high_since(earliest_moment).found()?.at == earliest_moment
}

// ---- Catching up

test "two backlogs can alternate" {
  var tracker = tracker_with([(110, 90), (120, 70), (130, 50), (140, 30)], allowance: 60s)
  for (at, value, gap) in [(115, 80, 5s), (135, 40, 5s), (116, 75, 1s), (136, 45, 6s)] {
    expect tracker.add_with_standings(second(at), value, ())
      == Standings { high: :gap(gap), low: :already_beaten }
  }

  expect tracker.entry_count() == 8
  expect tracker.high_since(second(131)) == :complete(extreme_of(45, at: 136, expires_after: 196))
}

test "a live reading can equal an entry during a catch-up" {
  var tracker = tracker_with([(100, 90), (120, 70), (130, 50), (110, 80)], allowance: 60s)
  expect tracker.add_with_standings(second(131), 70, ())
    == Standings { high: :gap(21s), low: :gap(1s) }
  expect tracker.entry_count() == 5
  expect tracker.high_since(second(111)) == :complete(extreme_of(70, at: 131, expires_after: 191))

  expect tracker.add_with_standings(second(112), 75, ()).high == :gap(2s)
  expect tracker.high_since(second(111)).found()?.value == 75
  expect tracker.entry_count() == 6
}

test "expiry can overtake a catch-up" {
  var tracker = tracker_with([(100, 90), (120, 70), (130, 50), (110, 80)], allowance: 60s)
  tracker.advance(second(185))
  expect tracker.entry_count() == 2
  expect tracker.high_since(second(100)) is :incomplete(some(high)) and high.value == 50

  expect tracker.add(second(124), 60, ()) fails :expired
  expect tracker.add_with_standings(second(125), 60, ())
    == Standings { high: :record, low: :already_beaten }
  expect tracker.entry_count() == 3
}

// ---- Changing the retention

test "a shorter retention discards what has expired under it at once" {
  var tracker = tracker_with([(100, 90), (130, 40), (150, 20)])
  expect tracker.entry_count() == 4

  tracker.set_retention(30s)
  expect tracker.retention == 30s and tracker.entry_count() == 3
  expect tracker.high_since(second(120)) == :complete(extreme_of(40, at: 130, expires_after: 160))
  expect tracker.high_since(second(100)) is :incomplete(some(high)) and high.value == 40
}

test "a shortened retention period includes both of its ends, and may be zero" {
  var tracker = tracker_with([(100, 90), (130, 40), (150, 20)])
  tracker.set_retention(20s)
  expect tracker.high_since(second(130)) == :complete(extreme_of(40, at: 130, expires_after: 150))

  tracker.set_retention(20s - 1us)
  expect tracker.high_since(second(130)) is :incomplete(some(high)) and high.value == 20
  expect tracker.entry_count() == 2

  tracker.set_retention(0s)
  expect tracker.high_since(second(150)) == :complete(extreme_of(20, at: 150, expires_after: 150))
}

test "a longer retention keeps the readings that are already held for longer" {
  var tracker = tracker_with([(100, 90), (130, 40)])
  tracker.set_retention(300s)
  peak = extreme_of(90, at: 100, expires_after: 400)
  expect tracker.high_since(second(100)) == :complete(peak)

  tracker.advance(second(400))
  expect tracker.high_since(second(100)) == :complete(peak)
  tracker.advance(second(401))
  expect tracker.high_since(second(100)) is :incomplete(some(high)) and high.value == 40
}

test "a longer retention doesn't hide that a peak has already expired" {
  var tracker = tracker_with([(100, 90), (170, 40)])
  tracker.set_retention(300s)
  rest = extreme_of(40, at: 170, expires_after: 470)
  expect tracker.high_since(second(100)) == :incomplete(rest)
  expect tracker.high_since(second(110)) == :complete(rest)

  // The period grows until it has its new length, and only then does its start move.
  for (now, horizon) in [(200, 110), (410, 110), (411, 111)] {
    tracker.advance(second(now))
    expect tracker.horizon == second(horizon)
  }
}

test "a longer retention doesn't reach back, even where nothing was lost" {
  var tracker = Tracker<Int>.new(60s, allowance: 100s)
  tracker.add(second(100), 90, ())
  tracker.set_retention(300s)
  expect tracker.high_since(second(0)) is :incomplete(some(high)) and high.value == 90
  expect tracker.add(second(30), 99, ()) fails :expired
}

test "undoing a shorter retention brings back neither its readings nor their times" {
  var tracker = tracker_with([(97, 90), (100, 10)], allowance: 5s)
  tracker.set_retention(2s)
  tracker.set_retention(60s)
  expect tracker.high_since(second(97)) is :incomplete(some(high)) and high.value == 10

  // If this were accepted, it would be called a record, though the 90 beat it.
  expect tracker.add(second(97), 50, ()) fails :expired
  tracker.add(second(98), 50, ())
}

test "a second change of retention counts back from the same present" {
  var tracker = tracker_with([(100, 90), (130, 40)])
  tracker.advance(second(140))
  tracker.set_retention(each(300s, Duration.from_seconds(Int.max_value())))
  tracker.set_retention(25s)
  expect tracker.high_since(second(115)) == :complete(extreme_of(40, at: 130, expires_after: 155))
  expect tracker.high_since(second(114)) is :incomplete(_)
}

test "an arrival looks back by the new retention" {
  var tracker = tracker_with([(100, 90)])
  tracker.set_retention(300s)
  expect tracker.add_with_standings(second(380), 50, ()).high == :gap(280s)

  tracker.set_retention(100s)
  expect tracker.add_with_standings(second(381), 60, ())
    == Standings { high: :record, low: :gap(1s) }
}

test "while a longer retention fills up, a record reaches back only to the horizon" {
  var tracker = tracker_with([(100, 90), (170, 10)])
  tracker.set_retention(300s)
  expect tracker.add_with_standings(second(171), 50, ()).high == :record
  expect second(171) - tracker.horizon == 61s
}

test "a late reading expires by the new retention, and the allowance is as it was" {
  var tracker = tracker_with([(100, 10)], allowance: 5s)
  tracker.set_retention(2s)
  tracker.add(second(98), 10, ())
  expect tracker.add(second(97), 10, ()) fails :expired
  expect tracker.add(second(94), 10, ()) fails :out_of_order
  expect tracker.allowance == 5s and tracker.newest == second(100)
}

test "a tracker that has never been given a time just takes the new retention" {
  var tracker = tracker_with([])
  tracker.set_retention(10s)
  expect tracker.high_since(each(second(0), earliest_moment)) is :complete(none)

  tracker.add(second(100), 5, ())
  expect tracker.high_since(second(90)) is :complete(_)
  expect tracker.high_since(second(89)) is :incomplete(_)
}

test "a tracker that has only been told the time counts the new retention back from it" {
  var tracker = tracker_with([])
  tracker.advance(second(100))
  tracker.set_retention(10s)
  expect tracker.newest is none
  expect tracker.high_since(second(90)) is :complete(none)
  expect tracker.high_since(second(89)) is :incomplete(none)

  expect tracker.add(second(89), 5, ()) fails :expired
  expect tracker.add_with_standings(second(90), 5, ()) == Standings { high: :record, low: :record }
  expect tracker.high_since(second(90)) == :complete(extreme_of(5, at: 90, expires_after: 100))
}

// ---- Negative durations

test "a negative retention panics" {
  retention = each(0s, -1us)
  sim.allow_panics(1)
  expect panics(() => { _ = Tracker<Int>.new(retention) }) == (retention < 0s)
}

test "a negative allowance panics, and one that's longer than the retention doesn't" {
  allowance = each(0s, 1h, -1us)
  sim.allow_panics(1)
  expect panics(() => { _ = Tracker<Int>.new(60s, allowance) }) == (allowance < 0s)
}

test "setting a negative retention panics" {
  retention = each(0s, -1us)
  sim.allow_panics(1)
  expect panics(() => {
    var tracker = tracker_with([(100, 5)]) catch _ { panic("the reading is valid") }
    tracker.set_retention(retention)
  }) == (retention < 0s)
}
