// A monotonic queue: the readings that could still be the extreme on one side, oldest first.
//
// Each reading beats all those behind it, so the extreme since any time is the first reading from
// that time on.

import ./readings { Reading, Side }

pub type Queue<Value: Ordered + Copy + Owned, Payload: Copy + Owned> {
  pub readonly side: Side,
  pub readonly readings: Deque<Reading<Value, Payload>>,
}

pub fn Queue.new(side: Side) -> Queue<Value, Payload> { Queue { side, readings: Deque() } }

// Adds the newest reading, and discards those that it equals or beats. Returns the time since
// the latest one that beats it.
pub fn Queue.push(edit self, take reading: Reading<Value, Payload>) -> Duration? {
  while @readings.last() is some(last) and not @side.beats(last.value, reading.value) {
    @readings.pop_back()
  }

  since_beaten = @readings.last().map(last => reading.at - last.at)
  @readings.push_back(reading)
  since_beaten
}

pub fn Queue.discard_before(edit self, horizon: Moment) {
  while @readings.first() is some(first) and first.at < horizon { @readings.pop_front() }
}

pub fn Queue.extreme_since(self, since: Moment) -> read Reading<Value, Payload>? {
  @readings.get(@readings.size.partition_point(i => @readings[i].at < since))
}
