// Works a tracker whose queue is as long as it can be, to check what its calls cost.
//
// Stet stops a test after a fixed number of steps. These take a small part of that, but would go
// far past it if a call walked or copied a queue. So don't give them a `set_time_limit`, which
// lifts that limit. test/cost.sh sets tighter ones, using the same helpers.

import extremes { Answer, Tracker }
import sim

const interval = 10ms

// A steady trend is the worst case, since one queue keeps each reading until it expires.
table Trend | slope: Int {
  falling   | -1
  rising    | 1
}

// A tracker that retains `size` readings. A reading's payload is its number, counting from 0.
type Feed { trend: Trend, size: Int, tracker: Tracker<Int, Int>, count: Int = 0 }

fn time_of(number: Int) -> Moment { Moment.epoch() + number * interval }

fn Feed.full(trend: Trend, size: Int, allowance: Duration = 0s) -> Feed {
  var feed = Feed { trend, size, tracker: Tracker.new((size - 1) * interval, allowance) }
  feed.add_more(size)
  feed
}

// Once the tracker is full, each of these expires the oldest reading.
fn Feed.add_more(edit self, count: Int) {
  for _ in 0..count {
    @tracker.add(time_of(@count), @trend.slope * @count, @count) catch _ { panic("it's in order") }
    @count += 1
  }
}

// Repeats the newest reading, which discards one from the back of the long queue each time.
fn Feed.add_ties(edit self, count: Int) {
  newest = @count - 1
  for _ in 0..count {
    @tracker.add(time_of(newest), @trend.slope * newest, newest) catch _ { panic("it's in order") }
  }
}

// Carries on the trend in runs of four that each come backwards, so three in four are late.
fn Feed.add_late(edit self, run_count: Int) {
  for _ in 0..run_count {
    for number in reverse @count..@count + 4 {
      @tracker.add(time_of(number), @trend.slope * number, number) catch _ { panic("it's allowed") }
    }

    @count += 4
  }
}

// Sends a late reading for each entry, oldest first, with a query and some live readings after
// each. It has the value of the entry that's `shift` further on, so it's beaten if that's positive.
fn Feed.catch_up(edit self, shift: Int, live_count: Int) {
  @tracker.set_retention(24h)
  for number in @count - @size..@count {
    @tracker.add(time_of(number), @trend.slope * (number + shift), number) catch _ {
      panic("it's allowed")
    }

    expect @ask(time_of(number)) is :complete(some(_))
    @add_more(live_count)
  }
}

// Empties the older half of the long queue in one call, by a late reading that beats all of it.
fn Feed.late_spike(edit self) {
  middle = @count - @size / 2 - 1
  @tracker.add(time_of(middle), -@trend.slope, middle) catch _ { panic("it's allowed") }
}

// Makes the calls that leave the queues as they are.
fn Feed.idle(edit self, count: Int) {
  for _ in 0..count {
    @tracker.advance(time_of(@count - 1))
    expect @tracker.add(time_of(@count - 2), 0, 0) fails :out_of_order
    expect @tracker.entry_count() == @size + 1
  }
}

// Empties the long queue in one call, by a reading that beats all of it.
fn Feed.spike(edit self) {
  @tracker.add(time_of(@count - 1), -@trend.slope, @count) catch _ { panic("it's in order") }
}

// Empties the long queue in one call, by letting all of it expire.
fn Feed.go_quiet(edit self) {
  @count += @size
  @tracker.advance(time_of(@count))
}

// Shortens the retention by one reading at a time, so each change discards one entry.
fn Feed.shorten(edit self, count: Int) {
  for _ in 0..count { @retain(@size - 1) }
}

// Makes the changes of retention that discard nothing.
fn Feed.lengthen_and_undo(edit self, count: Int) {
  retention = @tracker.retention
  for _ in 0..count {
    @tracker.set_retention(retention)
    @tracker.set_retention(retention * 2)
    @tracker.set_retention(retention)
  }
}

fn Feed.retain(edit self, size: Int) {
  @size = size
  @tracker.set_retention((size - 1) * interval)
}

// Asks the long queue about windows that start evenly across the retention period. The first
// reading of each is its extreme.
fn Feed.ask_across(self, count: Int) {
  for i in 0..count {
    number = @count - @size + i * @size / count
    expect @ask(time_of(number)) is :complete(some(extreme)) and extreme.payload == number
  }
}

// Asks about a time that has expired, and one that hasn't come.
fn Feed.ask_outside(self, count: Int) {
  for _ in 0..count {
    expect @ask(time_of(@count - @size - 1)) is :incomplete(some(_))
    expect @ask(time_of(@count)) is :complete(none)
  }
}

fn Feed.ask(self, since: Moment) -> Answer<Int, Int> {
  match @trend {
    :falling => @tracker.high_since(since)
    :rising => @tracker.low_since(since)
  }
}

test "a query doesn't walk a long queue" {
  feed = Feed.full(each(Trend.all), 300_000)
  feed.ask_across(300_000)
  feed.ask_outside(300_000)
}

test "an add doesn't walk a long queue, and nor does a call that changes nothing" {
  var feed = Feed.full(each(Trend.all), 300_000)
  feed.add_more(300_000)
  feed.add_ties(300_000)
  feed.idle(300_000)
}

test "one call can empty a long queue" {
  var feed = Feed.full(each(Trend.all), 300_000)
  feed.go_quiet()
  expect feed.tracker.entry_count() == 0

  // The spike is in both queues, and the reading before it is still the other side's extreme.
  feed.add_more(300_000)
  feed.spike()
  expect feed.tracker.entry_count() == 3
}

// The allowance covers the whole queue, so it isn't what limits the work.
test "a late reading doesn't walk the entries that are dated before it" {
  var feed = Feed.full(each(Trend.all), 300_000, allowance: 24h)
  feed.add_late(75_000)
  expect feed.tracker.entry_count() == 300_000 + 1
}

test "a late reading doesn't move the later entries again for each one that it discards" {
  var feed = Feed.full(each(Trend.all), 300_000, allowance: 24h)
  feed.late_spike()
  expect feed.tracker.entry_count() == 1 + 150_000 + 1
}

test "a change of retention doesn't walk the entries that it keeps" {
  var feed = Feed.full(each(Trend.all), 300_000)
  feed.lengthen_and_undo(100_000)
  feed.shorten(200_000)
  expect feed.tracker.entry_count() == 100_000 + 1
}

// In a test, one of these entries takes 56 bytes.
test "giving back memory moves fewer entries than were discarded" {
  var feed = Feed.full(each(Trend.all), 10_000)
  expect sim.bytes_allocated(() => feed.shorten(9999)) < 9999 * 56
}

// An `expect` allocates, so the helpers that this calls have none.
test "a steady feed needs no more memory, even after a cut" {
  var feed = Feed.full(each(Trend.all), 10_000)
  feed.retain(each(10_000, 1000))
  expect sim.bytes_allocated(() => {
    feed.add_more(30_000)
    feed.add_ties(10_000)
  }) == 0
}

test "a short queue that empties and fills again needs no more memory" {
  var feed = Feed.full(each(Trend.all), 256)
  expect sim.bytes_allocated(() => {
    feed.go_quiet()
    feed.add_more(10_000)
    feed.spike()
  }) == 0
}

test "a late reading needs no more memory than an earlier one that was as late" {
  var feed = Feed.full(each(Trend.all), 1000, allowance: 24h)
  feed.add_late(1)
  expect sim.bytes_allocated(() => feed.add_late(10_000)) == 0
}

test "a steady feed needs no more memory after a late reading" {
  var feed = Feed.full(each(Trend.all), 1000, allowance: 24h)
  number = each(0, 300, 500, 990)
  feed.tracker.add(time_of(number), feed.trend.slope * number, number)
  feed.retain(each(1000, 200))
  expect sim.bytes_allocated(() => feed.add_more(10_000)) == 0
}

// A test can't see memory being freed, but it can see the queue ask for it again.
test "a queue gives back its memory only once three quarters of its entries have gone" {
  (kept, is_freed) = each((1000, false), (250, false), (249, true), (1, true))
  var feed = Feed.full(each(Trend.all), 1000)
  feed.retain(kept)
  feed.ask_across(kept)

  feed.retain(1000)
  expect (sim.bytes_allocated(() => feed.add_more(1000)) > 0) == is_freed
  feed.ask_across(1000)
}

// Two sources share a fall, and the one with the even readings has missed an hour.
const hour_count = 1h / interval

fn after_an_outage() -> Tracker<Int> {
  var tracker = Tracker<Int>.new(24h, allowance: 2h)
  for number in 1..hour_count by 2 { tracker.add(time_of(number), -number, ()) }
  tracker
}

test "a source catches up without passing the later entries for each reading" {
  var tracker = after_an_outage()
  for number in 0..hour_count by 2 {
    standings = tracker.add_with_standings(time_of(number), -number, ())
    expect standings.high == if number == 0 { :record } else { :gap(interval) }
    expect standings.low == :already_beaten
  }

  expect tracker.entry_count() == 360_001
}

test "a source catches up as quickly with live readings and queries in between" {
  var tracker = after_an_outage()
  for number in 0..hour_count by 2 {
    tracker.add(time_of(number), -number, ())
    expect tracker.high_since(time_of(number)) is :complete(some(high)) and high.value == -number
    live = hour_count + number / 2
    tracker.add(time_of(live), -live, ())
  }

  expect tracker.entry_count() == 540_001
  expect tracker.low_since(time_of(0)) is :complete(some(low)) and low.value == -539_999
}
