// A tracker whose queue is as long as it can be, and ways to work it. cost.tests, memory.tests and
// test/cost.sh all use it.

import extremes { Answer, Tracker }
import ./timeline { interval, time_of }

// A steady trend is the worst case, since one queue keeps each reading until it expires.
pub table Trend | slope: Int {
  falling       | -1
  rising        | 1
}

// A tracker that retains `size` readings. A reading's payload is its number, counting from 0.
pub data Feed { trend: Trend, size: Int, tracker: Tracker<Int, Int>, count: Int = 0 }

pub fn Feed.full(trend: Trend, size: Int, allowance: Duration = 0s) -> Feed {
  var feed = Feed { trend, size, tracker: Tracker.new((size - 1) * interval, allowance) }
  feed.add_more(size)
  feed
}

// Once the tracker is full, each of these expires the oldest reading.
pub fn Feed.add_more(edit self, count: Int) {
  for _ in 0..count {
    @tracker.add(time_of(@count), @trend.slope * @count, @count) catch _ { panic("it's in order") }
    @count += 1
  }
}

// Repeats the newest reading, which discards one from the back of the long queue each time.
pub fn Feed.add_ties(edit self, count: Int) {
  newest = @count - 1
  for _ in 0..count {
    @tracker.add(time_of(newest), @trend.slope * newest, newest) catch _ { panic("it's in order") }
  }
}

// Carries on the trend in runs of four that each come backwards, so three in four are late.
pub fn Feed.add_late(edit self, run_count: Int) {
  for _ in 0..run_count {
    for number in reverse @count..@count + 4 {
      @tracker.add(time_of(number), @trend.slope * number, number) catch _ { panic("it's allowed") }
    }

    @count += 4
  }
}

// Sends a late reading for each entry, oldest first, with a query and some live readings after
// each. It has the value of the entry that's `shift` further on, so it's beaten if that's positive.
pub fn Feed.catch_up(edit self, shift: Int, live_count: Int) {
  @tracker.set_retention(24h)
  for number in @count - @size..@count {
    @tracker.add(time_of(number), @trend.slope * (number + shift), number) catch _ {
      panic("it's allowed")
    }

    expect @ask(time_of(number)) is :complete(some(_))
    @add_more(live_count)
  }
}

// Empties the older half of the long queue in one call, by a late reading that beats all of it.
pub fn Feed.late_spike(edit self) {
  middle = @count - @size / 2 - 1
  @tracker.add(time_of(middle), -@trend.slope, middle) catch _ { panic("it's allowed") }
}

// Makes the calls that leave the queues as they are.
pub fn Feed.idle(edit self, count: Int) {
  for _ in 0..count {
    @tracker.advance(time_of(@count - 1))
    expect @tracker.add(time_of(@count - 2), 0, 0) fails :out_of_order
    expect @tracker.entry_count() == @size + 1
  }
}

// Empties the long queue in one call, by a reading that beats all of it.
pub fn Feed.spike(edit self) {
  @tracker.add(time_of(@count - 1), -@trend.slope, @count) catch _ { panic("it's in order") }
}

// Empties the long queue in one call, by letting all of it expire.
pub fn Feed.go_quiet(edit self) {
  @count += @size
  @tracker.advance(time_of(@count))
}

// Shortens the retention by one reading at a time, so each change discards one entry.
pub fn Feed.shorten(edit self, count: Int) {
  for _ in 0..count { @retain(@size - 1) }
}

// Makes the changes of retention that discard nothing.
pub fn Feed.lengthen_and_undo(edit self, count: Int) {
  retention = @tracker.retention
  for _ in 0..count {
    @tracker.set_retention(retention)
    @tracker.set_retention(retention * 2)
    @tracker.set_retention(retention)
  }
}

pub fn Feed.retain(edit self, size: Int) {
  @size = size
  @tracker.set_retention((size - 1) * interval)
}

// Asks the long queue about windows that start evenly across the retention period. The first
// reading of each is its extreme.
pub fn Feed.ask_across(self, count: Int) {
  for i in 0..count {
    number = @count - @size + i * @size / count
    expect @ask(time_of(number)) is :complete(some(extreme)) and extreme.payload == number
  }
}

// Asks about a time that has expired, and one that hasn't come.
pub fn Feed.ask_outside(self, count: Int) {
  for _ in 0..count {
    expect @ask(time_of(@count - @size - 1)) is :incomplete(some(_))
    expect @ask(time_of(@count)) is :complete(none)
  }
}

fn Feed.ask(self, since: Moment) -> Answer<Int, Int> {
  match @trend {
    :falling => @tracker.high_since(since)
    :rising => @tracker.low_since(since)
  }
}
