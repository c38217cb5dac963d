// Works a tracker whose queue is as long as it can be, to check what its calls cost.
//
// Stet stops a test after a fixed number of steps. These take a small part of that, but would go
// far past it if a call walked or copied a queue. So don't give them a `set_time_limit`, which
// lifts that limit. test/cost.sh sets tighter ones, using the same helpers.

import extremes { Answer, Tracker }

const interval = 10ms

// A steady trend is the worst case, since one queue keeps each reading until it expires.
table Trend | slope: Int {
  falling   | -1
  rising    | 1
}

// A tracker that retains `size` readings. A reading's payload is its number, counting from 0.
type Feed { trend: Trend, size: Int, tracker: Tracker<Int, Int>, count: Int = 0 }

fn time_of(number: Int) -> Moment { Moment.epoch() + number * interval }

fn Feed.full(trend: Trend, size: Int) -> Feed {
  var feed = Feed { trend, size, tracker: Tracker.new((size - 1) * interval) }
  feed.add_more(size)
  feed
}

// Once the tracker is full, each of these expires the oldest reading.
fn Feed.add_more(edit self, count: Int) {
  for _ in 0..count {
    @tracker.add(time_of(@count), @trend.slope * @count, @count) catch _ { panic("it's in order") }
    @count += 1
  }
}

// Asks the long queue about windows that start evenly across the retention period. The first
// reading of each is its extreme.
fn Feed.ask_across(self, count: Int) {
  for i in 0..count {
    number = @count - @size + i * @size / count
    expect @ask(time_of(number)) is :complete(some(extreme)) and extreme.payload == number
  }
}

// Asks about a time that has expired, and one that hasn't come.
fn Feed.ask_outside(self, count: Int) {
  for _ in 0..count {
    expect @ask(time_of(@count - @size - 1)) is :incomplete(some(_))
    expect @ask(time_of(@count)) is :complete(none)
  }
}

fn Feed.ask(self, since: Moment) -> Answer<Int, Int> {
  match @trend {
    :falling => @tracker.high_since(since)
    :rising => @tracker.low_since(since)
  }
}

test "a query doesn't walk a long queue" {
  feed = Feed.full(each(Trend.all), 300_000)
  feed.ask_across(300_000)
  feed.ask_outside(300_000)
}
