// This file is only here for its proofs, and the package's users can't import it.

import ./extremes { Arrival, Extreme, Tracker }
import ./lemmas
import ./readings { Side }
import ./rules { by_date, scan }

// If nothing else arrives, an extreme stays the answer up to the moment that it gave. After that,
// only a later reading can be.
fn ask_before_and_after<Value: Ordered + Copy + Owned, Payload: Copy + Owned>(
  edit tracker: Tracker<Value, Payload>,
  side: Side,
  since: Moment,
  now: Moment,
) -> (Extreme<Value, Payload>?, Extreme<Value, Payload>?) {
  claim if result is (some(before), after) {
    if now <= before.expires_after {
      identical(after, some(before))
    } else {
      if after is some(next) { next.at > before.at }
    }
  }

  // Both answers are the tracker's own, so the claim above isn't met by finding nothing.
  claim result.0?.at
    == scan(side, by_date(old tracker.all_readings()), max(since, old tracker.horizon))?.at
  claim result.1?.at == scan(side, by_date(tracker.all_readings()), max(since, tracker.horizon))?.at

  first_answer = ask(tracker, side, since)
  spec old_start = max(since, tracker.horizon)
  tracker.advance(now)
  proof lemmas.scan_of_shorter_window(
    side,
    by_date(tracker.all_readings()),
    old_start,
    max(since, tracker.horizon),
  )
  (first_answer, ask(tracker, side, since))
}

fn ask<Value: Ordered + Copy + Owned, Payload: Copy + Owned>(
  tracker: Tracker<Value, Payload>,
  side: Side,
  since: Moment,
) -> Extreme<Value, Payload>? {
  answer = if side == :high { tracker.high_since(since) } else { tracker.low_since(since) }
  match answer {
    :complete(found) | :incomplete(found) => found
  }
}

// An arrival never overlooks an unexpired reading that beat it, as in "the warmest in an hour" when
// it was warmer ten minutes ago. This uses none of the terms in rules.stet, in case one is wrong.
fn announce<Value: Ordered + Copy + Owned, Payload: Copy + Owned>(
  edit tracker: Tracker<Value, Payload>,
  at: Moment,
  value: Value,
  payload: Payload,
) -> Arrival {
  claim if succeeds {
    every earlier in old tracker.all_readings() {
      if earlier.at >= tracker.horizon and earlier.value > value {
        result.since_higher is some(gap) and 0s <= gap <= max(at - earlier.at, 0s)
      }
    }
  }

  claim if succeeds {
    every earlier in old tracker.all_readings() {
      if earlier.at >= tracker.horizon and earlier.value < value {
        result.since_lower is some(gap) and 0s <= gap <= max(at - earlier.at, 0s)
      }
    }
  }

  proof lemmas.by_date_has_the_same_readings(tracker.all_readings())
  spec feed = by_date(tracker.all_readings())
  arrival = tracker.add(at, value, payload)
  proof lemmas.last_to_outrank_is_the_latest(:high, feed, tracker.horizon, value)
  proof lemmas.last_to_outrank_is_the_latest(:low, feed, tracker.horizon, value)
  arrival
}

// An answer never shows a reading that's made up, expired or from before the window, or one that a
// newer reading ties. This too uses none of the terms in rules.stet.
fn show<Value: Ordered + Copy + Owned, Payload: Copy + Owned>(
  tracker: Tracker<Value, Payload>,
  side: Side,
  since: Moment,
) -> Extreme<Value, Payload>? {
  spec feed = by_date(tracker.all_readings())

  claim if result is some(shown) {
    shown.at >= since and shown.at >= tracker.horizon and any i in 0..feed.size {
      identical(
        (feed[i].at, feed[i].value, feed[i].payload),
        (shown.at, shown.value, shown.payload),
      ) and every newer in feed[i + 1..] { newer.value != shown.value }
    }
  }

  proof lemmas.scan_beats_all_newer(side, feed, max(since, tracker.horizon))
  ask(tracker, side, since)
}

// Generic code is proved for the types that it's given, so the functions below give it several.
fn call_everything<Value: Ordered + Copy + Owned, Payload: Copy + Owned>(
  edit tracker: Tracker<Value, Payload>,
  at: Moment,
  value: Value,
  payload: Payload,
) {
  claim never panics
  claim terminates

  _ = Tracker<Value, Payload>.new(tracker.retention)
  tracker.add(at, value, payload)
  tracker.advance(at)
  _ = tracker.high_since(at)
  _ = tracker.low_since(at)
  _ = tracker.entry_count()
  _ = ask_before_and_after(edit tracker, :high, at, at)
  _ = announce(edit tracker, at, value, payload)
  _ = show(tracker, :high, at)
}

pub fn with_ints(edit tracker: Tracker<Int, Int>, at: Moment, value: Int, payload: Int) {
  call_everything(edit tracker, at, value, payload)
}

pub fn with_floats(edit tracker: Tracker<F64, Text>, at: Moment, value: F64, payload: Text) {
  call_everything(edit tracker, at, value, payload)
}

pub fn with_texts(edit tracker: Tracker<Text>, at: Moment, value: Text) {
  call_everything(edit tracker, at, value, ())
}

pub fn with_lists(edit tracker: Tracker<List<Int>>, at: Moment, value: List<Int>) {
  call_everything(edit tracker, at, value, ())
}

// A pair can hold a NaN without being one.
pub fn with_pairs(edit tracker: Tracker<(Int, F64)>, at: Moment, value: (Int, F64)) {
  call_everything(edit tracker, at, value, ())
}
