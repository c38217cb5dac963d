// Checks that a tracker's memory follows the entries that it holds now, and that a steady feed
// needs no more.

import extremes { Tracker }
import sim
import ./feed { Feed, Trend }
import ./timeline { day_count, interval, time_of }

// What an entry takes in a queue of Ints, whether its payload is an Int or nothing.
const entry_bytes = 32

// Giving back memory allocates more than that for each entry that it moves, since
// `Deque.shrink_to_fit` also asks for the 24 bytes of a bare reading.
const moved_entry_bytes = entry_bytes + 24

// The most that a tracker may hold.
const fixed_bytes = 100_000
const bytes_per_entry = 24 * entry_bytes

// A test can't see what's held, but a copy asks for as much again, with the spare room.
fn bytes_held<Payload: Copy + Owned>(tracker: Tracker<Int, Payload>) -> Int {
  var twin: Tracker<Int, Payload>? = none
  bytes = sim.bytes_allocated(() => { twin = copy tracker })
  expect twin?.entry_count() == tracker.entry_count()
  bytes
}

fn days_fall() -> Tracker<Int> {
  var tracker = Tracker<Int>.new(24h)
  for number in 0..day_count { tracker.add(time_of(number), -number, ()) }
  tracker
}

// A step's size is a power of two, so that a short list of them has both long and short queues.
type Scale = Int where 0 <= it <= 14
type Slope = Int where -1 <= it <= 1

type Step =
  | run(Scale, Slope)
  | jump(Scale, Slope)
  | late(Scale, Slope)
  | wait(Scale)
  | retain(Scale)

// ---- What a tracker holds

test "a day's fall leaves no memory behind once it's beaten" {
  set_time_limit(120s)
  var tracker = days_fall()
  for i, value in [30, 20, 10] { tracker.add(time_of(day_count + i), value, ()) }
  expect tracker.entry_count() == 5
  expect bytes_held(tracker) < 1_000_000
}

test "a day's fall leaves no memory behind once it has expired" {
  set_time_limit(120s)
  var tracker = days_fall()
  tracker.advance(time_of(day_count) + 48h)
  expect bytes_held(tracker) < 1_000_000
}

test "cutting a day to an hour in steps gives back most of its memory" {
  set_time_limit(120s)
  var tracker = days_fall()
  before = bytes_held(tracker)
  for retention in [12h, 6h, 3h, 2h, 1h] { tracker.set_retention(retention) }
  expect tracker.entry_count() == 360_002
  expect bytes_held(tracker) <= before / 4
}

test "a tracker's memory follows its entries after every step" (steps: [Step; 12]) {
  var tracker = Tracker<Int>.new((1 << 14) * interval, allowance: 24h), now = 0, value = 0
  for step in steps {
    match step {
      :run(scale, slope) => for _ in 0..1 << scale {
        now += 1
        value += slope
        tracker.add(time_of(now), value, ())
      }
      :jump(scale, slope) => {
        value += slope * (1 << scale)
        tracker.add(time_of(now), value, ())
      }
      :late(scale, slope) => {
        at = time_of(now - (1 << scale))
        if at >= tracker.horizon { tracker.add(at, value - slope * (1 << scale), ()) }
      }
      :wait(scale) => {
        now += 1 << scale
        tracker.advance(time_of(now))
      }
      :retain(scale) => tracker.set_retention((1 << scale) * interval)
    }

    expect bytes_held(tracker) <= fixed_bytes + bytes_per_entry * tracker.entry_count()
  }
}

// ---- What its calls ask for

test "giving back memory moves fewer entries than were discarded" {
  var feed = Feed.full(each(Trend.all), 10_000)
  expect sim.bytes_allocated(() => feed.shorten(9999)) < 9999 * moved_entry_bytes
}

// An `expect` allocates, so the helpers that this calls have none.
test "a steady feed needs no more memory, even after a cut" {
  var feed = Feed.full(each(Trend.all), 10_000)
  feed.retain(each(10_000, 1000))
  expect sim.bytes_allocated(() => {
    feed.add_more(30_000)
    feed.add_ties(10_000)
  }) == 0
}

test "a short queue that empties and fills again needs no more memory" {
  var feed = Feed.full(each(Trend.all), 256)
  expect sim.bytes_allocated(() => {
    feed.go_quiet()
    feed.add_more(10_000)
    feed.spike()
  }) == 0
}

test "a late reading needs no more memory than an earlier one that was as late" {
  var feed = Feed.full(each(Trend.all), 1000, allowance: 24h)
  feed.add_late(1)
  expect sim.bytes_allocated(() => feed.add_late(10_000)) == 0
}

test "a steady feed needs no more memory after a late reading" {
  var feed = Feed.full(each(Trend.all), 1000, allowance: 24h)
  number = each(0, 300, 500, 990)
  feed.tracker.add(time_of(number), feed.trend.slope * number, number)
  feed.retain(each(1000, 200))
  expect sim.bytes_allocated(() => feed.add_more(10_000)) == 0
}

// A test can't see memory being freed, but it can see the queue ask for it again.
test "a queue gives back its memory only once three quarters of its entries have gone" {
  (kept, is_freed) = each((1000, false), (250, false), (249, true), (1, true))
  var feed = Feed.full(each(Trend.all), 1000)
  feed.retain(kept)
  feed.ask_across(kept)

  feed.retain(1000)
  expect (sim.bytes_allocated(() => feed.add_more(1000)) > 0) == is_freed
  feed.ask_across(1000)
}
