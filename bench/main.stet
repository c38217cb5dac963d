// Times a tracker that retains a day, over two days of 100 readings a second. A steady fall is the
// worst case, since every reading stays in the queue of highs until it expires.

import extremes { Tracker }
import random

const interval = 10ms
const reading_count = 48h / interval
const run_size = 200ms / interval
const query_count = 1_000_000

fn time_feed(name: Str, next_value: fn(Int) -> Int) {
  var tracker = Tracker<Int, Int>.new(24h), now = Moment.epoch()
  start = Clock.monotonic()
  for number in 0..reading_count {
    now += interval
    tracker.add(now, next_value(number), number)
  }

  // The checksum is printed so that the queries can't be optimized away.
  added = Clock.monotonic()
  var rng = random.new(2), checksum = 0
  for _ in 0..query_count {
    since = now - rng.below(24h / interval) * interval
    :complete(some(high)) = tracker.high_since(since) else panic("every window has a reading")
    checksum += high.payload
  }

  add_nanos = (added - start).micros() * 1000 / reading_count
  query_nanos = (Clock.monotonic() - added).micros() * 1000 / query_count
  Console.print("{name}: {add_nanos} ns an add, {query_nanos} ns a query")
  Console.print("  {tracker.entry_count()} entries, checksum {checksum}")
}

// The same fall, but each 200 ms of it comes backwards.
fn time_late_feed() {
  var tracker = Tracker<Int, Int>.new(24h, allowance: 1s)
  start = Clock.monotonic()
  for first in 0..reading_count by run_size {
    for number in reverse first..first + run_size {
      tracker.add(Moment.epoch() + number * interval, -number, number)
    }
  }

  add_nanos = (Clock.monotonic() - start).micros() * 1000 / reading_count
  Console.print("late fall: {add_nanos} ns an add")
  Console.print("  {tracker.entry_count()} entries")
}

fn main() {
  var rng = random.new(1)
  time_feed("noise", _ => rng.below(1_000_000_000))
  time_feed("steady fall", number => -number)
  time_late_feed()
}
