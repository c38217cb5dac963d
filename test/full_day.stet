// Runs the README's worst case at its real size: a day's steady fall or rise at 100 readings a
// second, which leaves 8.6 million entries in one queue. The other tests hold far fewer, so they'd
// miss a limit on a queue's length.

import extremes { Answer, Extreme, Tracker }
import random
import /tests/timeline { day_count, interval, time_of }

const retention = 24h
const reading_count = 30h / interval
const first_kept = reading_count - 1 - retention / interval

fn answer_for(slope: Int, number: Int) -> Answer<Int, Int> {
  at = time_of(number)
  :complete(Extreme { at, value: slope * number, payload: number, expires_after: at + retention })
}

fn check_trend(slope: Int) {
  var tracker = Tracker<Int, Int>.new(retention)
  for number in 0..reading_count { tracker.add(time_of(number), slope * number, number) }
  if tracker.entry_count() != 8_640_002 { panic("it holds {tracker.entry_count()} entries") }

  // A window's extremes are its first reading and its last.
  last = answer_for(slope, reading_count - 1)
  for number in first_kept..reading_count by 101 {
    first = answer_for(slope, number)
    found = (tracker.high_since(time_of(number)), tracker.low_since(time_of(number)))
    expected = if slope < 0 { (first, last) } else { (last, first) }
    if found != expected { panic("the answers since reading {number} are wrong") }
  }
}

// A day's steady fall gives the same answers whether or not each reading is delayed by up to 200
// ms.
fn check_delays() {
  longest_delay = 200ms / interval
  var in_order = Tracker<Int, Int>.new(retention)
  var delayed = Tracker<Int, Int>.new(retention, allowance: 1s)

  // Each slot has the numbers of the readings that are due at one of the next ticks.
  var due = List.filled(longest_delay + 1, List<Int>()), rng = random.new(1), late_count = 0
  for tick in 0..day_count + longest_delay {
    if tick < day_count {
      in_order.add(time_of(tick), -tick, tick)
      due[(tick + rng.below(longest_delay + 1)) % due.size].push(tick)
    }

    for number in due[tick % due.size] {
      if delayed.newest is some(newest) and time_of(number) < newest { late_count += 1 }
      delayed.add(time_of(number), -number, number)
    }

    due[tick % due.size].clear()
  }

  if late_count < day_count / 2 { panic("only {late_count} readings were late") }
  if delayed.entry_count() != in_order.entry_count() { panic("the entry counts differ") }
  for window in [1m, 1h, 24h] {
    since = time_of(day_count - 1) - window
    if delayed.high_since(since) != in_order.high_since(since) {
      panic("the {window} highs differ")
    }

    if delayed.low_since(since) != in_order.low_since(since) { panic("the {window} lows differ") }
  }
}

// Two sources share a day's steady fall, and one uploads all of its readings at the end.
fn check_catch_up() {
  var tracker = Tracker<Int, Int>.new(retention, allowance: retention)
  for number in 1..day_count by 2 { tracker.add(time_of(number), -number, number) }
  for number in 0..day_count by 2 { tracker.add(time_of(number), -number, number) }
  if tracker.entry_count() != 8_640_001 { panic("it holds {tracker.entry_count()} entries") }
  for number in 0..day_count by 101 {
    if tracker.high_since(time_of(number)) != answer_for(-1, number) {
      panic("the high since reading {number} is wrong")
    }
  }
}

// Cutting a day's steady fall down to an hour leaves the extremes of that hour as they were.
fn check_cut() {
  var tracker = Tracker<Int, Int>.new(retention)
  for number in 0..day_count { tracker.add(time_of(number), -number, number) }

  before = recent_values(tracker, time_of(day_count - 1))
  tracker.set_retention(1h)
  if tracker.entry_count() != 360_002 { panic("the cut left {tracker.entry_count()} entries") }
  if recent_values(tracker, time_of(day_count - 1)) != before { panic("the cut changed a value") }
}

// The high and the low for the last minute, and for the last hour.
fn recent_values(tracker: Tracker<Int, Int>, now: Moment) -> List<(Int, Int)> {
  [1m, 1h].map(window => {
    :complete(some(high)) = tracker.high_since(now - window) else panic("there's no {window} high")
    :complete(some(low)) = tracker.low_since(now - window) else panic("there's no {window} low")
    (high.value, low.value)
  })
}

fn main() {
  check_trend(-1)
  check_trend(1)
  check_delays()
  check_catch_up()
  check_cut()
}
