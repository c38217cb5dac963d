// The highest and lowest value since any recent moment, from one pair of monotonic queues.

pub module

must not panic

import ./lemmas
import ./queue { Queue }
import ./readings { Reading, Side }
import ./rules {
  by_date, contenders, is_series, scan, standing_among, those_since, time_since_beaten,
}

// Arithmetic on times stops at the end of their range.
const earliest_moment = Moment.epoch() - Duration.from_seconds(Int.max_value())

pub type Retention = Duration where it >= 0s
pub type Allowance = Duration where it >= 0s

// Keeps each reading until it expires or a later one equals or beats it. Leave out Payload if there
// is none. "Later" and "newest" go by date, and then by the order of arrival.
//
// It reads no clock. Its present is the latest time that `add` or `advance` has accepted.
pub type Tracker<Value: Ordered + Copy + Owned, Payload: Copy + Owned = ()> {
  pub readonly retention: Retention,
  // How much earlier than `newest` a reading may be dated.
  pub readonly allowance: Allowance,
  // The first moment of the retention period. Readings from before it have expired. It's
  // `retention` before the present, except that it never moves back, so it's nearer for a while
  // after the retention is made longer. In a new tracker, it's the earliest Moment that there is.
  pub readonly horizon: Moment,
  present: Moment,
  // The latest date of any reading that was accepted.
  pub readonly newest: Moment?,
  highs: Queue<Value, Payload>,
  lows: Queue<Value, Payload>,
  // Every reading that was ever accepted, in order of arrival. Only the proofs have this.
  feed: ProofOnly<List<Reading<Value, Payload>>> = proof_only([]),
}
  // A reading is kept until it expires or a later one equals or beats it, and no longer.
  claim identical(@highs.items(), contenders(:high, by_date(@feed), @horizon))
  claim identical(@lows.items(), contenders(:low, by_date(@feed), @horizon))

  // Each queue is sorted by time and by value, so it can be searched, and trimmed from either end.
  claim @highs.is_monotonic() and @lows.is_monotonic()

  // The other fields agree with the feed, so a reading that isn't late belongs at the back of each
  // queue, and one that is can't move the horizon.
  claim is_series(by_date(@feed)) and @newest == by_date(@feed).last()?.at
  claim if @newest is some(newest) { newest <= @present }
  claim @present - @retention <= @horizon <= @present
  claim @highs.side == :high and @lows.side == :low
  claim every kept in @highs.items() { @newest is some(newest) and kept.at <= newest }
  claim every kept in @lows.items() { @newest is some(newest) and kept.at <= newest }

  // The other claims are only as good as the feed and the retention period, so no `edit self`
  // method may forget a reading, bring back one that expired, or turn back the present. Only
  // `set_retention` may move an `expires_after`.
  claim every method {
    @feed.size >= (old @feed).size
      and identical(@feed[..(old @feed).size], old @feed)
      and @horizon >= old @horizon
      and @present >= old @present
      and @allowance == old @allowance
  }

  claim every method except [set_retention] { @retention == old @retention }

// A reading that's the highest or the lowest since some time.
pub data Extreme<Value, Payload = ()> {
  at: Moment,
  value: Value,
  payload: Payload,
  // The last moment at which it's still in the retention period.
  expires_after: Moment,
}

// Either case holds none if it found no reading.
pub type Answer<Value, Payload = ()> =
  // What a scan of every reading since that time would find.
  | complete(Extreme<Value, Payload>?)
  // The query reached back past the retention period, and this only covers that period.
  | incomplete(Extreme<Value, Payload>?)

// How long it had been since anything beat a new reading. An equal value doesn't beat it. A field
// is none if nothing in the retention period did, so the reading is that period's high or low. That
// only makes it a record since `horizon`, and a lagging reading may be very close to that. A field
// is 0s if a later-dated reading already beats it, which `Standings` tells apart from a gap of
// zero.
pub data Arrival { since_higher: Duration?, since_lower: Duration? }

// On one side, a new reading is `:already_beaten`, has a `:gap(Duration)` or is a `:record`.
pub type Standing = readings.Standing
pub data Standings { high: Standing, low: Standing }

// Why a reading wasn't added.
pub type Refusal =
  // The value is or holds a NaN. No reading beats it, so it would discard every real extreme.
  | not_comparable
  // It's earlier than the newest reading by more than the allowance.
  | out_of_order
  // It's from before the retention period, so no query could return it.
  | expired

Refusal is Shown {
  fn text(self) -> LogLine {
    match self {
      :not_comparable => "the reading's value can't be compared with others"
      :out_of_order => "the reading is older than the one before it"
      :expired => "the reading is older than the retention period"
    }
  }
}

// With no allowance, readings have to be added in order of date.
pub fn Tracker.new(retention: Retention, allowance: Allowance = 0s) -> Tracker<Value, Payload> {
  claim result.feed.is_empty() and result.retention == retention and result.allowance == allowance
  claim every moment: Moment { result.horizon <= moment and result.present <= moment }

  Tracker {
    retention,
    allowance,
    horizon: earliest_moment,
    present: earliest_moment,
    newest: none,
    highs: Queue.new(:high),
    lows: Queue.new(:low),
  }
}

// Adds a reading, in amortized constant time. A late one also takes time for each kept entry that's
// dated after it, but late ones that come in order of date share that cost. Readings may share a
// time, and then the one that's added last is the newest. A time far in the future expires
// everything else, and correctly dated readings are then refused, so check a time that you don't
// trust.
pub fn Tracker.add(
  edit self,
  at: Moment,
  take value: Value,
  take payload: Payload,
) -> ignorable Arrival fails Refusal {
  spec arrival = Reading { at, value: old value, payload: old payload }

  claim if fails reason { @has_refused(old self, arrival, reason) }
  claim if succeeds { @has_accepted(old self, arrival) }

  // The arrival is told what a scan of the unexpired readings would tell it.
  claim if succeeds {
    result.since_higher == time_since_beaten(:high, by_date(old @feed), @horizon, at, old value)
      and result.since_lower == time_since_beaten(:low, by_date(old @feed), @horizon, at, old value)
  }

  standings = @add_with_standings(at, value, payload)
  Arrival { since_higher: gap_of(standings.high), since_lower: gap_of(standings.low) }
}

// Callers take none to mean a record, so a reading that's already beaten has to have a gap.
table gap_of(standing: Standing) -> Duration? {
  :already_beaten => 0s
  :gap(gap)       => gap
  :record         => none
}

// Does what `add` does, and also says whether a later-dated reading already beats this one.
pub fn Tracker.add_with_standings(
  edit self,
  at: Moment,
  take value: Value,
  take payload: Payload,
) -> Standings fails Refusal {
  spec arrival = Reading { at, value: old value, payload: old payload }

  claim if fails reason { @has_refused(old self, arrival, reason) }
  claim if succeeds { @has_accepted(old self, arrival) }

  // The reading is told what a scan of the unexpired ones would tell it.
  claim if succeeds {
    result.high == standing_among(:high, those_since(by_date(old @feed), @horizon), at, old value)
      and result.low
        == standing_among(:low, those_since(by_date(old @feed), @horizon), at, old value)
  }

  proof lemmas.by_date_has_the_same_readings(@feed)
  if @refusal(at, value) is some(reason) { fail reason }

  reading = Reading { at, value, payload }
  @advance(at)
  proof lemmas.feed_after_arrival(@feed, reading)
  proof lemmas.queue_after_arrival(:high, by_date(@feed), @horizon, reading)
  proof lemmas.queue_after_arrival(:low, by_date(@feed), @horizon, reading)
  @feed = proof_only(@feed + [reading])
  if @newest is some(newest) and at < newest {
    return Standings { high: @highs.insert_late(reading), low: @lows.insert_late(reading) }
  }

  @newest = at
  Standings { high: @highs.push(reading), low: @lows.push(reading) }
}

fn Tracker.refusal(self, at: Moment, value: Value) -> Refusal? {
  if value != value { return :not_comparable }
  if @newest is some(newest) and newest - at > @allowance { return :out_of_order }
  if at < @horizon { return :expired }
  none
}

// Lets time pass with no reading, and discards what has expired by `now`. A time before the present
// changes nothing. Readings from before `now` can still be added, since a feed may lag the clock.
//
// `now` is believed. After a time far in the future, as from a wall clock that jumps, correctly
// dated readings are refused as expired, and only a new tracker recovers.
pub fn Tracker.advance(edit self, now: Moment) {
  claim @horizon == max(old @horizon, now - @retention) and @present == max(old @present, now)
  claim identical(@feed, old @feed) and @retention == old @retention

  @advance_keeping(now, @retention)
}

// Changes the retention, for the readings that are already held too. A shorter one discards what
// has expired under it at once. A longer one can't bring back what has expired, so `horizon` stays
// where it is until the present is that far past it.
//
// It takes amortized constant time for each entry that it discards.
pub fn Tracker.set_retention(edit self, retention: Retention) {
  claim @retention == retention and @horizon == max(old @horizon, @present - retention)
  claim @present == old @present and @newest == old @newest and identical(@feed, old @feed)
  claim if retention == old @retention { identical(self, old self) }

  // This can't set the retention and then call `advance`. The tracker's claims have to hold at each
  // call, and the horizon would be too far back for a shorter retention. So it discards first.
  if retention < @retention { @advance_keeping(@present, retention) }
  @retention = retention
}

// Moves the present up to `now`, and discards what's dated more than `span` before `now`.
inline fn Tracker.advance_keeping(edit self, now: Moment, span: Retention) {
  require span <= @retention
  claim @horizon == max(old @horizon, now - span) and @present == max(old @present, now)

  horizon = max(@horizon, now - span)
  proof lemmas.contenders_since(:high, by_date(@feed), @horizon, horizon)
  proof lemmas.contenders_since(:low, by_date(@feed), @horizon, horizon)
  @horizon = horizon
  @present = max(@present, now)
  @highs.discard_before(@horizon)
  @lows.discard_before(@horizon)
}

// The highest reading at or after `since`, found in logarithmic time. A tie goes to the newest.
pub fn Tracker.high_since(self, since: Moment) -> Answer<Value, Payload> {
  claim @matches_scan(result, :high, since)

  // A complete answer never hides a peak.
  claim if result is :complete(found) {
    every reading in @feed {
      if reading.at >= since { found is some(high) and reading.value <= high.value }
    }
  }

  proof lemmas.by_date_has_the_same_readings(@feed)
  proof lemmas.scan_misses_nothing(:high, by_date(@feed), since)
  @answer(:high, since)
}

// The lowest reading at or after `since`, found in logarithmic time. A tie goes to the newest.
pub fn Tracker.low_since(self, since: Moment) -> Answer<Value, Payload> {
  claim @matches_scan(result, :low, since)

  // A complete answer never hides a dip.
  claim if result is :complete(found) {
    every reading in @feed {
      if reading.at >= since { found is some(low) and reading.value >= low.value }
    }
  }

  proof lemmas.by_date_has_the_same_readings(@feed)
  proof lemmas.scan_misses_nothing(:low, by_date(@feed), since)
  @answer(:low, since)
}

fn Tracker.answer(self, side: Side, since: Moment) -> Answer<Value, Payload> {
  claim @matches_scan(result, side, since)

  proof lemmas.contenders_since(side, by_date(@feed), @horizon, since)
  proof lemmas.first_contender_is_extreme(side, by_date(@feed), max(@horizon, since))
  found = match side {
    :high => @highs.extreme_since(since)
    :low => @lows.extreme_since(since)
  }

  extreme = found.map(reading => Extreme {
    at: reading.at,
    value: reading.value,
    payload: reading.payload,
    expires_after: reading.at + @retention,
  })

  if since < @horizon { :incomplete(extreme) } else { :complete(extreme) }
}

// How many entries the two queues hold together. Only the newest reading is in both.
pub fn Tracker.entry_count(self) -> Int {
  claim result
    == contenders(:high, by_date(@feed), @horizon).size
      + contenders(:low, by_date(@feed), @horizon).size

  @highs.entry_count() + @lows.entry_count()
}

// Only a NaN, a reading that's out of order or an expired one is refused, for the first reason that
// applies. So a NaN is never blamed on its time, which would invite the caller to send it again
// with a later one. This goes by the whole feed, and is kept apart from `refusal`, which it checks.
spec fn Tracker.expected_refusal(self, arrival: Reading<Value, Payload>) -> Refusal? {
  if arrival.value != arrival.value { return :not_comparable }
  if any earlier in @feed { earlier.at - arrival.at > @allowance } { return :out_of_order }
  if arrival.at < @horizon { :expired } else { none }
}

// The reading had to be refused for this reason, and nothing has changed.
spec fn Tracker.has_refused(
  self,
  before: Tracker<Value, Payload>,
  arrival: Reading<Value, Payload>,
  reason: Refusal,
) -> Bool {
  before.expected_refusal(arrival) == reason and identical(self, before)
}

// There was no reason to refuse the reading. It has joined the feed, and time has moved up to its
// date. A late one has moved neither the present, the horizon nor `newest`.
spec fn Tracker.has_accepted(
  self,
  before: Tracker<Value, Payload>,
  arrival: Reading<Value, Payload>,
) -> Bool {
  before.expected_refusal(arrival) is none
    and identical(@feed, before.feed + [arrival])
    and @horizon == max(before.horizon, arrival.at - @retention)
    and @present == max(before.present, arrival.at)
    and @retention == before.retention
    and if before.newest is some(newest) and arrival.at < newest {
      @newest == newest and @horizon == before.horizon and @present == before.present
    } else {
      @newest == arrival.at
    }
}

// The answer is what a scan of the unexpired readings finds, and is incomplete exactly when the
// query reaches further back.
spec fn Tracker.matches_scan(
  self,
  answer: Answer<Value, Payload>,
  side: Side,
  since: Moment,
) -> Bool {
  expected = scan(side, by_date(@feed), max(since, @horizon)).map(reading => Extreme {
    at: reading.at,
    value: reading.value,
    payload: reading.payload,
    expires_after: reading.at + @retention,
  })

  match answer {
    :complete(found) => since >= @horizon and identical(found, expected)
    :incomplete(found) => since < @horizon and identical(found, expected)
  }
}

// Every reading that was ever accepted, in order of arrival, for use in claims.
internal spec fn Tracker.all_readings(self) -> [Reading<Value, Payload>] { @feed }

// The entries in one of the queues, for use in claims.
internal spec fn Tracker.entries(self, side: Side) -> [Reading<Value, Payload>] {
  if side == :high { @highs.items() } else { @lows.items() }
}

// The latest time that the tracker has accepted, for use in claims.
internal spec fn Tracker.latest_time(self) -> Moment { @present }
