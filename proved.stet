// Generic code is proved for the types that it's given, so this file gives the tracker several.
// The package's users can't import it.

import ./extremes { Retention, Tracker }

fn call_everything<Value: Ordered + Copy + Owned, Payload: Copy + Owned>(
  retention: Retention,
  at: Moment,
  value: Value,
  payload: Payload,
) {
  var tracker = Tracker<Value, Payload>.new(retention)
  tracker.add(at, value, payload)
  tracker.advance(at)
  _ = tracker.high_since(at)
  _ = tracker.low_since(at)
  _ = tracker.entry_count()
}

pub fn with_ints(retention: Retention, at: Moment, value: Int, payload: Int) {
  call_everything(retention, at, value, payload)
}

pub fn with_floats(retention: Retention, at: Moment, value: F64, payload: Text) {
  call_everything(retention, at, value, payload)
}

pub fn with_texts(retention: Retention, at: Moment, value: Text) {
  call_everything(retention, at, value, ())
}
