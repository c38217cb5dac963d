// Compares a Tracker with a model that keeps every reading and scans them. The model is written
// from the spec, and calls nothing of the package's. Its times are Ints that count microseconds.

import extremes { Answer, Arrival, Extreme, Refusal, Standing, Standings, Tracker }
import random

// The rows are in order of arrival.
data Row { at: Int, value: Int }

type Model {
  retention: Int,
  allowance: Int,
  now: Int = 0,
  rows: List<Row> = [],
  replaced: List<ReplacedRetention> = [],
}

data ReplacedRetention { retention: Int, until: Int }

// Multiplying by one of these makes the more extreme value the greater one.
const high = 1
const low = -1

fn moment(micros: Int) -> Moment { Moment.epoch() + micros * 1us }

// What expired under an earlier retention stays expired.
fn Model.has_expired(self, at: Int) -> Bool {
  @now - at > @retention or @replaced.any(earlier => earlier.until - at > earlier.retention)
}

fn Model.refusal(self, at: Int) -> Refusal? {
  if @rows.any(row => row.at - at > @allowance) { return :out_of_order }
  if @has_expired(at) { :expired } else { none }
}

// A reading's payload is its position among the rows.
fn Model.scan(self, sign: Int, since: Int) -> Answer<Int, Int> {
  var best: Extreme<Int, Int>? = none
  for position, row in @rows {
    if row.at < since or @has_expired(row.at) { continue }
    if best is some(extreme) and sign * extreme.value > sign * row.value { continue }
    if best is some(extreme) and extreme.value == row.value and extreme.at > moment(row.at) {
      continue
    }

    expires_after = moment(row.at + @retention)
    best = Extreme { at: moment(row.at), value: row.value, payload: position, expires_after }
  }

  if @has_expired(since) { :incomplete(best) } else { :complete(best) }
}

fn Model.standing(self, sign: Int, arrival: Row) -> Standing {
  winners = @rows.filter(row => sign * row.value > sign * arrival.value)
  if winners.any(row => row.at > arrival.at) { return :already_beaten }
  latest = winners.map(row => row.at).max() else return :record
  if @has_expired(latest) { :record } else { :gap((arrival.at - latest) * 1us) }
}

fn Model.since_beaten(self, sign: Int, arrival: Row) -> Duration? {
  match @standing(sign, arrival) {
    :already_beaten => 0s
    :gap(gap) => gap
    :record => none
  }
}

// How many readings could still be an extreme.
fn Model.contender_count(self, sign: Int) -> Int {
  var count = 0
  for position, row in @rows {
    if @has_expired(row.at) { continue }
    is_matched = @rows[..position].any(
      other => other.at > row.at and sign * other.value >= sign * row.value
    )
      or @rows[position + 1..].any(
        other => other.at >= row.at and sign * other.value >= sign * row.value
      )
    if not is_matched { count += 1 }
  }

  count
}

type Pair { tracker: Tracker<Int, Int>, model: Model }

fn Pair.new(retention: Int, allowance: Int = 0) -> Pair {
  var tracker = Tracker<Int, Int>.new(retention * 1us, allowance * 1us)
  tracker.advance(moment(0))
  Pair { tracker, model: Model { retention, allowance } }
}

fn Pair.add(edit self, row: Row) {
  payload = @model.rows.size
  if @model.refusal(row.at) is some(reason) {
    _ = @tracker.add(moment(row.at), row.value, payload) catch refusal {
      expect refusal == reason
      return
    }

    panic("the reading should have been refused")
  }

  @model.now = max(@model.now, row.at)
  var twin = copy @tracker
  expect twin.add_with_standings(moment(row.at), row.value, payload)
    == Standings { high: @model.standing(high, row), low: @model.standing(low, row) }

  expect @tracker.add(moment(row.at), row.value, payload) == Arrival {
    since_higher: @model.since_beaten(high, row),
    since_lower: @model.since_beaten(low, row),
  }

  @model.rows.push(row)
}

fn Pair.advance(edit self, now: Int) {
  @tracker.advance(moment(now))
  @model.now = max(@model.now, now)
}

fn Pair.set_retention(edit self, retention: Int) {
  @tracker.set_retention(retention * 1us)
  @model.replaced.push(ReplacedRetention { retention: @model.retention, until: @model.now })
  @model.retention = retention
}

// Asks about every time from just before the retention period to just after the present.
fn Pair.expect_agreement(self) {
  for since in @model.now - @model.retention - 2..=@model.now + 1 {
    expect @tracker.high_since(moment(since)) == @model.scan(high, since)
    expect @tracker.low_since(moment(since)) == @model.scan(low, since)
  }

  expect @tracker.entry_count() == @model.contender_count(high) + @model.contender_count(low)
  expect @tracker.newest == @model.rows.map(row => moment(row.at)).max()
  expect @tracker.retention == @model.retention * 1us
  expect @tracker.allowance == @model.allowance * 1us
}

// The ranges are small so that ties, shared times and exact expiries are common. An Offset is from
// the present.
type Offset = Int where -3 <= it <= 5
type Level = Int where 0 <= it <= 5
type ShortRetention = Int where 0 <= it <= 20
type Step = add(Offset, Level) | advance(Offset) | set_retention(ShortRetention)

// Few generated lists keep one retention for long, so each is also tried without its changes.
fn without_changes(steps: [Step]) -> List<Step> {
  steps.filter(step => step is not :set_retention(_))
}

test "a tracker agrees with a scan after every step" (
  retention: ShortRetention,
  steps: List<Step>,
) {
  var pair = Pair.new(retention, each(0, 1, 2, 30))
  for step in each(steps, without_changes(steps)) {
    match step {
      :add(offset, value) => pair.add(Row { at: pair.model.now + offset, value })
      :advance(offset) => pair.advance(pair.model.now + offset)
      :set_retention(changed) => pair.set_retention(changed)
    }

    pair.expect_agreement()
  }
}

// Generated runs are short. These make the queues grow long and wrap around.
table Walk      | row_count: Int | retention: Int | is_delayed: Bool | changes_retention: Bool {
  in_order      | 1500           | 200            | false            | false
  delayed       | 1000           | 200            | true             | false
  often_expired | 1000           | 10             | true             | false
  changing      | 1000           | 200            | true             | true
}

test "a tracker agrees with a scan over a long walk that falls, wanders or rises" {
  walk = each(Walk.all)
  drift = each(-3, 0, 3)
  var pair = Pair.new(walk.retention, allowance: if walk.is_delayed { 20 } else { 0 })
  var rng = random.new(7), row = Row { at: 0, value: 0 }
  for count in 1..=walk.row_count {
    if walk.is_delayed {
      // A few are delayed by more than the allowance.
      row.at = count - rng.below(25)
      row.value = drift * row.at + rng.below(11)
    } else {
      row.value += drift + rng.below(11) - 5
      row.at += rng.below(3)
    }

    pair.add(row)
    if walk.changes_retention and count % 100 == 50 {
      pair.set_retention([10, 200, 60, 0, 150][count / 100 % 5])
    }

    if count % 50 == 0 { pair.expect_agreement() }
  }
}

// The queue is long enough to give back memory, when a live peak or a cut comes midway.
test "a tracker agrees with a scan while a source catches up" {
  drift = each(-3, 3)
  (peak, retention) = each((0, 1000), (100, 1000), (800, 1000), (0, 100))
  var pair = Pair.new(1000, allowance: 1000), rng = random.new(7)
  for at in 1..800 by 2 { pair.add(Row { at, value: drift * at }) }
  for at in 0..400 by 2 {
    pair.add(Row { at, value: drift * at + rng.below(15) - 7 })
    live = pair.model.now + 1
    pair.add(Row { at: live, value: drift * (live - if at == 200 { peak } else { 0 }) })
    if at == 200 { pair.set_retention(retention) }
    if at == 200 or at == 398 { pair.expect_agreement() }
  }
}

// This needs no model. A reading's payload is the number of its step.
test "the order of arrival makes no difference" (retention: ShortRetention, steps: List<Step>) {
  var tracker = Tracker<Int, Int>.new(retention * 1us, each(1us, 2us, 30us))
  var accepted = List<(Int, Int, Step)>(), now = 0
  tracker.advance(moment(now))
  for number, step in each(steps, without_changes(steps)) {
    match step {
      :add(offset, value) => {
        _ = tracker.add(moment(now + offset), value, number) catch _ { continue }
        accepted.push((now + offset, number, step))
        now += max(offset, 0)
      }
      :advance(offset) => {
        tracker.advance(moment(now + offset))
        now += max(offset, 0)
      }
      :set_retention(changed) => {
        tracker.set_retention(changed * 1us)
        accepted.push((now, number, step))
      }
    }
  }

  var in_order = Tracker<Int, Int>.new(retention * 1us)
  for (at, number, step) in accepted.sorted_by(entry => entry.0) {
    if step is :add(_, value) { in_order.add(moment(at), value, number) }
    if step is :set_retention(changed) {
      // A change is made at the same present in both.
      in_order.advance(moment(at))
      in_order.set_retention(changed * 1us)
    }
  }

  in_order.advance(moment(now))
  expect tracker.entry_count() == in_order.entry_count()
  for since in now - tracker.retention.micros() - 2..=now + 1 {
    expect tracker.high_since(moment(since)) == in_order.high_since(moment(since))
    expect tracker.low_since(moment(since)) == in_order.low_since(moment(since))
  }
}
