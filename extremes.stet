// The highest and lowest value since any recent moment, from one pair of monotonic queues.

pub module

import ./queue { Queue }
import ./readings

// A value, with its time (`at`) and its payload.
pub type Reading<Value, Payload = ()> = readings.Reading<Value, Payload>

// Keeps just the readings that could still be a high or a low. Leave out Payload if there is none.
pub type Tracker<Value: Ordered + Copy + Owned, Payload: Copy + Owned = ()> {
  // The time of the last reading that was accepted.
  pub readonly newest: Moment?,
  highs: Queue<Value, Payload>,
  lows: Queue<Value, Payload>,
}

// Why a reading wasn't added.
pub type Refusal =
  // The value is or holds a NaN. No reading beats it, so it would discard every real extreme.
  | not_comparable
  // It's older than the newest reading, which may have discarded the last one that beat it.
  | out_of_order

Refusal is Shown {
  fn text(self) -> LogLine {
    match self {
      :not_comparable => "the reading's value can't be compared with others"
      :out_of_order => "the reading is older than the one before it"
    }
  }
}

pub fn Tracker.new() -> Tracker<Value, Payload> {
  Tracker { newest: none, highs: Queue.new(:high), lows: Queue.new(:low) }
}

// Adds a reading, in amortized constant time. Readings may share a time, and then the one that's
// added last is the newest.
pub fn Tracker.add(edit self, at: Moment, take value: Value, take payload: Payload) fails Refusal {
  if @refusal(at, value) is some(reason) { fail reason }

  reading = Reading { at, value, payload }
  @newest = at
  @highs.push(reading)
  @lows.push(reading)
}

fn Tracker.refusal(self, at: Moment, value: Value) -> Refusal? {
  if value != value { return :not_comparable }
  if @newest is some(newest) and at < newest { return :out_of_order }
  none
}

// The highest reading at or after `since`, found in logarithmic time. A tie goes to the newest.
pub fn Tracker.high_since(self, since: Moment) -> Reading<Value, Payload>? {
  @highs.extreme_since(since)
}

// The lowest reading at or after `since`, found in logarithmic time. A tie goes to the newest.
pub fn Tracker.low_since(self, since: Moment) -> Reading<Value, Payload>? {
  @lows.extreme_since(since)
}
