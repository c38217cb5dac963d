// Checks that a tracker's memory follows the entries that it holds now.

import extremes { Tracker }
import sim

const interval = 10ms
const day_count = 24h / interval

fn time_of(number: Int) -> Moment { Moment.epoch() + number * interval }

// A test can't see what's held, but a copy asks for as much again, with the spare room.
fn bytes_held<Payload: Copy + Owned>(tracker: Tracker<Int, Payload>) -> Int {
  var twin: Tracker<Int, Payload>? = none
  bytes = sim.bytes_allocated(() => { twin = copy tracker })
  expect twin?.entry_count() == tracker.entry_count()
  bytes
}

fn days_fall() -> Tracker<Int> {
  var tracker = Tracker<Int>.new(24h)
  for number in 0..day_count { tracker.add(time_of(number), -number, ()) }
  tracker
}

test "a day's fall leaves no memory behind once it's beaten" {
  set_time_limit(120s)
  var tracker = days_fall()
  for i, value in [30, 20, 10] { tracker.add(time_of(day_count + i), value, ()) }
  expect tracker.entry_count() == 5
  expect bytes_held(tracker) < 1_000_000
}

test "a day's fall leaves no memory behind once it has expired" {
  set_time_limit(120s)
  var tracker = days_fall()
  tracker.advance(time_of(day_count) + 48h)
  expect bytes_held(tracker) < 1_000_000
}

test "cutting a day to an hour in steps gives back most of its memory" {
  set_time_limit(120s)
  var tracker = days_fall()
  before = bytes_held(tracker)
  for retention in [12h, 6h, 3h, 2h, 1h] { tracker.set_retention(retention) }
  expect tracker.entry_count() == 360_002
  expect bytes_held(tracker) <= before / 4
}

// A step's size is a power of two, so that a short list of them has both long and short queues.
type Scale = Int where 0 <= it <= 14
type Slope = Int where -1 <= it <= 1

type Step =
  | run(Scale, Slope)
  | jump(Scale, Slope)
  | late(Scale, Slope)
  | wait(Scale)
  | retain(Scale)

// These allow 24 times the 32 bytes that an entry takes.
const fixed_bytes = 100_000
const bytes_per_entry = 768

test "a tracker's memory follows its entries after every step" (steps: [Step; 12]) {
  var tracker = Tracker<Int>.new((1 << 14) * interval, allowance: 24h), now = 0, value = 0
  for step in steps {
    match step {
      :run(scale, slope) => for _ in 0..1 << scale {
        now += 1
        value += slope
        tracker.add(time_of(now), value, ())
      }
      :jump(scale, slope) => {
        value += slope * (1 << scale)
        tracker.add(time_of(now), value, ())
      }
      :late(scale, slope) => {
        at = time_of(now - (1 << scale))
        if at >= tracker.horizon { tracker.add(at, value - slope * (1 << scale), ()) }
      }
      :wait(scale) => {
        now += 1 << scale
        tracker.advance(time_of(now))
      }
      :retain(scale) => tracker.set_retention((1 << scale) * interval)
    }

    expect bytes_held(tracker) <= fixed_bytes + bytes_per_entry * tracker.entry_count()
  }
}
