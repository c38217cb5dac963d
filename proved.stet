// This file is only here for its proofs, and the package's users can't import it.
//
// Each rule has a function that's named for it, which makes the calls that a user would and claims
// what comes of them. Add a new one to `call_everything`, so that it's proved for each type.

import ./extremes { Answer, Arrival, Extreme, Retention, Standing, Standings, Tracker }
import ./lemmas
import ./readings { Reading, Side }
import ./rules { by_date, scan }

// The high or the low, marked as complete or incomplete.
fn answer_since<Value: Ordered + Copy + Owned, Payload: Copy + Owned>(
  tracker: Tracker<Value, Payload>,
  side: Side,
  since: Moment,
) -> Answer<Value, Payload> {
  if side == :high { tracker.high_since(since) } else { tracker.low_since(since) }
}

// What that answer found, without its mark.
fn extreme_even_if_incomplete<Value: Ordered + Copy + Owned, Payload: Copy + Owned>(
  tracker: Tracker<Value, Payload>,
  side: Side,
  since: Moment,
) -> Extreme<Value, Payload>? {
  match answer_since(tracker, side, since) {
    :complete(found) | :incomplete(found) => found
  }
}

// ---- The rules

// If nothing else arrives, an extreme stays the answer up to the moment that it gave. After that,
// only a later reading can be.
fn extreme_lasts_until_it_expires<Value: Ordered + Copy + Owned, Payload: Copy + Owned>(
  edit tracker: Tracker<Value, Payload>,
  side: Side,
  since: Moment,
  now: Moment,
) -> (Extreme<Value, Payload>?, Extreme<Value, Payload>?) {
  claim if result is (some(before), after) {
    if now <= before.expires_after {
      identical(after, some(before))
    } else {
      if after is some(next) { next.at > before.at }
    }
  }

  // Both answers are the tracker's own, so the claim above isn't met by finding nothing.
  claim result.0?.at
    == scan(side, by_date(old tracker.all_readings()), max(since, old tracker.horizon))?.at
  claim result.1?.at == scan(side, by_date(tracker.all_readings()), max(since, tracker.horizon))?.at

  first_answer = extreme_even_if_incomplete(tracker, side, since)
  spec old_start = max(since, tracker.horizon)
  tracker.advance(now)
  proof lemmas.scan_of_shorter_window(
    side,
    by_date(tracker.all_readings()),
    old_start,
    max(since, tracker.horizon),
  )
  (first_answer, extreme_even_if_incomplete(tracker, side, since))
}

// A change of retention loses no entry that's within the new retention, and keeps none that's
// outside it or makes one up. This uses none of the terms in rules.stet.
fn change_discards_just_the_expired<Value: Ordered + Copy + Owned, Payload: Copy + Owned>(
  edit tracker: Tracker<Value, Payload>,
  side: Side,
  retention: Retention,
) {
  spec present = old tracker.latest_time()

  claim identical(
    tracker.entries(side),
    (old tracker.entries(side)).filter(entry => present - entry.at <= retention),
  )

  proof lemmas.contenders_since(
    side,
    by_date(tracker.all_readings()),
    tracker.horizon,
    tracker.latest_time() - retention,
  )
  tracker.set_retention(retention)
}

// A change of retention blanks no panel that fits within the new one: its extreme is the same
// reading, with a new expiry. And it never makes an incomplete answer pass for a complete one.
fn change_keeps_the_answers_that_fit<Value: Ordered + Copy + Owned, Payload: Copy + Owned>(
  edit tracker: Tracker<Value, Payload>,
  side: Side,
  since: Moment,
  retention: Retention,
) -> (Answer<Value, Payload>, Answer<Value, Payload>) {
  claim match result.0 {
    :complete(found) => if tracker.latest_time() - since <= retention {
      result.1 is :complete(after) and identical(after, found.map(extreme => Extreme {
        ..extreme,
        expires_after: extreme.at + retention,
      }))
    } else {
      result.1 is :incomplete(_)
    }
    :incomplete(_) => result.1 is :incomplete(_)
  }

  before = answer_since(tracker, side, since)
  tracker.set_retention(retention)
  (before, answer_since(tracker, side, since))
}

// An arrival never overlooks an unexpired reading that beat it, as in "the warmest in an hour" when
// it was warmer ten minutes ago. This uses none of the terms in rules.stet, in case one is wrong.
fn gap_overlooks_no_reading<Value: Ordered + Copy + Owned, Payload: Copy + Owned>(
  edit tracker: Tracker<Value, Payload>,
  at: Moment,
  value: Value,
  payload: Payload,
) -> Arrival {
  claim if succeeds {
    every earlier in old tracker.all_readings() {
      if earlier.at >= tracker.horizon and earlier.value > value {
        result.since_higher is some(gap) and 0s <= gap <= max(at - earlier.at, 0s)
      }
    }
  }

  claim if succeeds {
    every earlier in old tracker.all_readings() {
      if earlier.at >= tracker.horizon and earlier.value < value {
        result.since_lower is some(gap) and 0s <= gap <= max(at - earlier.at, 0s)
      }
    }
  }

  proof lemmas.by_date_has_the_same_readings(tracker.all_readings())
  spec series = by_date(tracker.all_readings())
  arrival = tracker.add(at, value, payload)
  proof lemmas.last_to_outrank_is_the_latest(:high, series, tracker.horizon, value)
  proof lemmas.last_to_outrank_is_the_latest(:low, series, tracker.horizon, value)
  arrival
}

// A reading is never called a record when an unexpired one of any date beats it, or already beaten
// when no later-dated one does. Its gap leads back to one that beat it, and past none.
fn arrival_learns_its_true_standings<Value: Ordered + Copy + Owned, Payload: Copy + Owned>(
  edit tracker: Tracker<Value, Payload>,
  at: Moment,
  value: Value,
  payload: Payload,
) -> Standings {
  spec feed = old tracker.all_readings()

  claim if succeeds {
    is_honest(result.high, :high, feed, tracker.horizon, at, value)
      and is_honest(result.low, :low, feed, tracker.horizon, at, value)
  }

  standings = tracker.add_with_standings(at, value, payload)
  proof standing_is_honest(:high, feed, tracker.horizon, at, value)
  proof standing_is_honest(:low, feed, tracker.horizon, at, value)
  standings
}

// This takes the feed in any order, and uses none of the terms in rules.stet.
spec fn is_honest<Value: Ordered + Copy, Payload: Copy>(
  standing: Standing,
  side: Side,
  feed: [Reading<Value, Payload>],
  horizon: Moment,
  at: Moment,
  value: Value,
) -> Bool {
  match standing {
    :already_beaten => any other in feed {
      beats_now(side, other, horizon, value) and other.at > at
    }
    :gap(gap) => gap >= 0s
      and (any other in feed {
        beats_now(side, other, horizon, value) and gap == at - other.at
      })
      and every other in feed {
        if beats_now(side, other, horizon, value) { gap <= at - other.at }
      }
    :record => every other in feed { not beats_now(side, other, horizon, value) }
  }
}

spec fn beats_now<Value: Ordered, Payload>(
  side: Side,
  other: Reading<Value, Payload>,
  horizon: Moment,
  value: Value,
) -> Bool {
  other.at >= horizon and if side == :high { other.value > value } else { other.value < value }
}

proof fn standing_is_honest<Value: Ordered + Copy, Payload: Copy>(
  side: Side,
  feed: [Reading<Value, Payload>],
  horizon: Moment,
  at: Moment,
  value: Value,
) {
  spec standing = rules.standing_among(side, rules.those_since(by_date(feed), horizon), at, value)

  require rules.is_series(by_date(feed))

  claim is_honest(standing, side, feed, horizon, at, value)

  lemmas.last_to_outrank_is_the_latest(side, by_date(feed), horizon, value)
  lemmas.by_date_has_the_same_readings(feed)
}

// The order of arrival makes no difference. A tracker with no allowance accepts the same readings
// sorted by date, and once it's told the same present, it has the same entries and answers.
//
// `period` is the length of the retention period. That's the retention, unless the period is still
// growing into a longer one.
fn arrival_order_makes_no_difference<Value: Ordered + Copy + Owned, Payload: Copy + Owned>(
  tracker: Tracker<Value, Payload>,
  sorted: [Reading<Value, Payload>],
  present: Moment,
  period: Retention,
) -> Tracker<Value, Payload> {
  spec is_growing = period < tracker.retention and present == tracker.latest_time()
  spec is_replay = identical(sorted, by_date(tracker.all_readings()))
    and tracker.horizon == present - period
    and (period == tracker.retention or is_growing)

  claim if is_replay {
    succeeds
      and identical(result.entries(:high), tracker.entries(:high))
      and identical(result.entries(:low), tracker.entries(:low))
      and every since: Moment {
        identical(result.high_since(since), tracker.high_since(since))
          and identical(result.low_since(since), tracker.low_since(since))
      }
  }

  var in_order = Tracker<Value, Payload>.new(period)
  for count, reading in sorted {
    invariant identical(in_order.all_readings(), sorted[..count])
    invariant if is_replay {
      in_order.horizon <= tracker.horizon
        and every later in sorted[count..] { in_order.horizon <= later.at }
    }

    in_order.add(reading.at, reading.value, reading.payload)
  }

  in_order.advance(present)
  in_order.set_retention(tracker.retention)
  proof if is_replay { lemmas.by_date_leaves_a_series_alone(sorted) }
  in_order
}

// An answer never shows a reading that's made up, expired or from before the window, or one that a
// newer reading ties. Of the terms in rules.stet, this uses only by_date.
fn answer_shows_a_real_reading<Value: Ordered + Copy + Owned, Payload: Copy + Owned>(
  tracker: Tracker<Value, Payload>,
  side: Side,
  since: Moment,
) -> Extreme<Value, Payload>? {
  spec series = by_date(tracker.all_readings())

  claim if result is some(shown) {
    shown.at >= since and shown.at >= tracker.horizon and any i in 0..series.size {
      identical(
        (series[i].at, series[i].value, series[i].payload),
        (shown.at, shown.value, shown.payload),
      ) and every newer in series[i + 1..] { newer.value != shown.value }
    }
  }

  proof lemmas.scan_beats_all_newer(side, series, max(since, tracker.horizon))
  extreme_even_if_incomplete(tracker, side, since)
}

// ---- The types of value that they're proved for

// Generic code is proved for the types that it's given, so the functions below give it several.
fn call_everything<Value: Ordered + Copy + Owned, Payload: Copy + Owned>(
  edit tracker: Tracker<Value, Payload>,
  at: Moment,
  value: Value,
  payload: Payload,
  retention: Retention,
) {
  claim never panics
  claim terminates

  _ = Tracker<Value, Payload>.new(retention)
  tracker.add(at, value, payload)
  tracker.advance(at)
  tracker.set_retention(retention)
  _ = tracker.high_since(at)
  _ = tracker.low_since(at)
  _ = tracker.entry_count()
  _ = extreme_lasts_until_it_expires(edit tracker, :high, at, at)
  change_discards_just_the_expired(edit tracker, :high, retention)
  _ = change_keeps_the_answers_that_fit(edit tracker, :high, at, retention)
  _ = gap_overlooks_no_reading(edit tracker, at, value, payload)
  _ = arrival_learns_its_true_standings(edit tracker, at, value, payload)
  _ = arrival_order_makes_no_difference(tracker, [Reading { at, value, payload }], at, retention)
  _ = answer_shows_a_real_reading(tracker, :high, at)

  // No other proof needs this lemma, so it's cited here to have it proved for each type.
  proof {
    lemmas.by_date_has_the_same_readings(tracker.all_readings())
    lemmas.by_date_is_a_stable_sort(tracker.all_readings(), at)
  }
}

pub fn with_ints(
  edit tracker: Tracker<Int, Int>,
  at: Moment,
  value: Int,
  payload: Int,
  retention: Retention,
) {
  call_everything(edit tracker, at, value, payload, retention)
}

pub fn with_floats(
  edit tracker: Tracker<F64, Text>,
  at: Moment,
  value: F64,
  payload: Text,
  retention: Retention,
) {
  call_everything(edit tracker, at, value, payload, retention)
}

pub fn with_texts(edit tracker: Tracker<Text>, at: Moment, value: Text, retention: Retention) {
  call_everything(edit tracker, at, value, (), retention)
}

pub fn with_lists(
  edit tracker: Tracker<List<Int>>,
  at: Moment,
  value: List<Int>,
  retention: Retention,
) {
  call_everything(edit tracker, at, value, (), retention)
}

// A pair can hold a NaN without being one.
pub fn with_pairs(
  edit tracker: Tracker<(Int, F64)>,
  at: Moment,
  value: (Int, F64),
  retention: Retention,
) {
  call_everything(edit tracker, at, value, (), retention)
}
