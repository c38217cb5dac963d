// Checks how much work a tracker's calls take. memory.tests checks what they allocate.
//
// Stet stops a test after a fixed number of steps. These take a small part of that, but would go
// far past it if a call walked or copied a queue. So don't give them a `set_time_limit`, which
// lifts that limit. test/cost.sh sets tighter ones.

import extremes { Tracker }
import ./feed { Feed, Trend }
import ./timeline { interval, time_of }

test "a query doesn't walk a long queue" {
  feed = Feed.full(each(Trend.all), 300_000)
  feed.ask_across(300_000)
  feed.ask_outside(300_000)
}

test "an add doesn't walk a long queue, and nor does a call that changes nothing" {
  var feed = Feed.full(each(Trend.all), 300_000)
  feed.add_more(300_000)
  feed.add_ties(300_000)
  feed.idle(300_000)
}

test "one call can empty a long queue" {
  var feed = Feed.full(each(Trend.all), 300_000)
  feed.go_quiet()
  expect feed.tracker.entry_count() == 0

  // The spike is in both queues, and the reading before it is still the other side's extreme.
  feed.add_more(300_000)
  feed.spike()
  expect feed.tracker.entry_count() == 3
}

// The allowance covers the whole queue, so it isn't what limits the work.
test "a late reading doesn't walk the entries that are dated before it" {
  var feed = Feed.full(each(Trend.all), 300_000, allowance: 24h)
  feed.add_late(75_000)
  expect feed.tracker.entry_count() == 300_000 + 1
}

test "a late reading doesn't move the later entries again for each one that it discards" {
  var feed = Feed.full(each(Trend.all), 300_000, allowance: 24h)
  feed.late_spike()
  expect feed.tracker.entry_count() == 1 + 150_000 + 1
}

test "a change of retention doesn't walk the entries that it keeps" {
  var feed = Feed.full(each(Trend.all), 300_000)
  feed.lengthen_and_undo(100_000)
  feed.shorten(200_000)
  expect feed.tracker.entry_count() == 100_000 + 1
}

// Two sources share a fall, and the one with the even readings has missed an hour.
const hour_count = 1h / interval

fn after_an_outage() -> Tracker<Int> {
  var tracker = Tracker<Int>.new(24h, allowance: 2h)
  for number in 1..hour_count by 2 { tracker.add(time_of(number), -number, ()) }
  tracker
}

test "a source catches up without passing the later entries for each reading" {
  var tracker = after_an_outage()
  for number in 0..hour_count by 2 {
    standings = tracker.add_with_standings(time_of(number), -number, ())
    expect standings.high == if number == 0 { :record } else { :gap(interval) }
    expect standings.low == :already_beaten
  }

  expect tracker.entry_count() == 360_001
}

test "a source catches up as quickly with live readings and queries in between" {
  var tracker = after_an_outage()
  for number in 0..hour_count by 2 {
    tracker.add(time_of(number), -number, ())
    expect tracker.high_since(time_of(number)) is :complete(some(high)) and high.value == -number
    live = hour_count + number / 2
    tracker.add(time_of(live), -live, ())
  }

  expect tracker.entry_count() == 540_001
  expect tracker.low_since(time_of(0)) is :complete(some(low)) and low.value == -539_999
}
