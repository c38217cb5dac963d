// Compares a Tracker with a model that keeps every reading and scans them. The model is written
// from the spec, and calls nothing of the package's. Its times are Ints that count microseconds.

import extremes { Answer, Arrival, Extreme, Refusal, Standing, Standings, Tracker }
import random

// The rows are in order of arrival.
data Row { at: Int, value: Int }
type Model { retention: Int, allowance: Int, now: Int = 0, rows: List<Row> = [] }

// Multiplying by one of these makes the more extreme value the greater one.
const high = 1
const low = -1

fn moment(micros: Int) -> Moment { Moment.epoch() + micros * 1us }

fn Model.has_expired(self, at: Int) -> Bool { @now - at > @retention }

fn Model.refusal(self, at: Int) -> Refusal? {
  if @rows.any(row => row.at - at > @allowance) { return :out_of_order }
  if @has_expired(at) { :expired } else { none }
}

// A reading's payload is its position among the rows.
fn Model.scan(self, sign: Int, since: Int) -> Answer<Int, Int> {
  var best: Extreme<Int, Int>? = none
  for position, row in @rows {
    if row.at < since or @has_expired(row.at) { continue }
    if best is some(extreme) and sign * extreme.value > sign * row.value { continue }
    if best is some(extreme) and extreme.value == row.value and extreme.at > moment(row.at) {
      continue
    }

    expires_after = moment(row.at + @retention)
    best = Extreme { at: moment(row.at), value: row.value, payload: position, expires_after }
  }

  if @has_expired(since) { :incomplete(best) } else { :complete(best) }
}

fn Model.standing(self, sign: Int, arrival: Row) -> Standing {
  winners = @rows.filter(row => sign * row.value > sign * arrival.value)
  if winners.any(row => row.at > arrival.at) { return :already_beaten }
  latest = winners.map(row => row.at).max() else return :record
  if @has_expired(latest) { :record } else { :gap((arrival.at - latest) * 1us) }
}

fn Model.since_beaten(self, sign: Int, arrival: Row) -> Duration? {
  match @standing(sign, arrival) {
    :already_beaten => 0s
    :gap(gap) => gap
    :record => none
  }
}

// How many readings could still be an extreme.
fn Model.contender_count(self, sign: Int) -> Int {
  var count = 0
  for position, row in @rows {
    if @has_expired(row.at) { continue }
    is_matched = @rows[..position].any(
      other => other.at > row.at and sign * other.value >= sign * row.value
    )
      or @rows[position + 1..].any(
        other => other.at >= row.at and sign * other.value >= sign * row.value
      )
    if not is_matched { count += 1 }
  }

  count
}

type Pair { tracker: Tracker<Int, Int>, model: Model }

fn Pair.new(retention: Int, allowance: Int = 0) -> Pair {
  var tracker = Tracker<Int, Int>.new(retention * 1us, allowance * 1us)
  tracker.advance(moment(0))
  Pair { tracker, model: Model { retention, allowance } }
}

fn Pair.add(edit self, row: Row) {
  payload = @model.rows.size
  if @model.refusal(row.at) is some(reason) {
    _ = @tracker.add(moment(row.at), row.value, payload) catch refusal {
      expect refusal == reason
      return
    }

    panic("the reading should have been refused")
  }

  @model.now = max(@model.now, row.at)
  var twin = copy @tracker
  expect twin.add_with_standings(moment(row.at), row.value, payload)
    == Standings { high: @model.standing(high, row), low: @model.standing(low, row) }

  expect @tracker.add(moment(row.at), row.value, payload) == Arrival {
    since_higher: @model.since_beaten(high, row),
    since_lower: @model.since_beaten(low, row),
  }

  @model.rows.push(row)
}

fn Pair.advance(edit self, now: Int) {
  @tracker.advance(moment(now))
  @model.now = max(@model.now, now)
}

// Asks about every time from just before the retention period to just after the present.
fn Pair.expect_agreement(self) {
  for since in @model.now - @model.retention - 2..=@model.now + 1 {
    expect @tracker.high_since(moment(since)) == @model.scan(high, since)
    expect @tracker.low_since(moment(since)) == @model.scan(low, since)
  }

  expect @tracker.entry_count() == @model.contender_count(high) + @model.contender_count(low)
  expect @tracker.newest == @model.rows.map(row => moment(row.at)).max()
}

// The ranges are small so that ties, shared times and exact expiries are common. An Offset is from
// the present.
type Offset = Int where -3 <= it <= 5
type Level = Int where 0 <= it <= 5
type ShortRetention = Int where 0 <= it <= 20
type Step = add(Offset, Level) | advance(Offset)

test "a tracker agrees with a scan after every step" (retention: ShortRetention, steps: [Step]) {
  var pair = Pair.new(retention, each(0, 1, 2, 30))
  for step in steps {
    match step {
      :add(offset, value) => pair.add(Row { at: pair.model.now + offset, value })
      :advance(offset) => pair.advance(pair.model.now + offset)
    }

    pair.expect_agreement()
  }
}

// Generated runs are short. These make the queues grow long and wrap around.
test "a tracker agrees with a scan over a long walk that falls, wanders or rises" {
  drift = each(-3, 0, 3)
  var pair = Pair.new(200), rng = random.new(7), value = 0
  for count in 1..=1500 {
    value += drift + rng.below(11) - 5
    pair.add(Row { at: pair.model.now + rng.below(3), value })
    if count % 100 == 0 { pair.expect_agreement() }
  }
}

test "a tracker agrees with a scan over a long walk whose readings are delayed" {
  drift = each(-3, 0, 3)
  var pair = Pair.new(each(200, 10), allowance: 20), rng = random.new(7)
  for count in 1..=1000 {
    // A few are delayed by more than the allowance.
    at = count - rng.below(25)
    pair.add(Row { at, value: drift * at + rng.below(11) })
    if count % 100 == 0 { pair.expect_agreement() }
  }
}

// This needs no model. A reading's payload is the number of its step.
test "the order of arrival makes no difference" (retention: ShortRetention, steps: [Step]) {
  var tracker = Tracker<Int, Int>.new(retention * 1us, each(1us, 2us, 30us))
  var accepted = List<(Row, Int)>(), now = 0
  tracker.advance(moment(now))
  for number, step in steps {
    match step {
      :add(offset, value) => {
        _ = tracker.add(moment(now + offset), value, number) catch _ { continue }
        accepted.push((Row { at: now + offset, value }, number))
        now += max(offset, 0)
      }
      :advance(offset) => {
        tracker.advance(moment(now + offset))
        now += max(offset, 0)
      }
    }
  }

  var in_order = Tracker<Int, Int>.new(retention * 1us)
  for (row, number) in accepted.sorted_by(((row, _)) => row.at) {
    in_order.add(moment(row.at), row.value, number)
  }

  in_order.advance(moment(now))
  expect tracker.entry_count() == in_order.entry_count()
  for since in now - retention - 2..=now + 1 {
    expect tracker.high_since(moment(since)) == in_order.high_since(moment(since))
    expect tracker.low_since(moment(since)) == in_order.low_since(moment(since))
  }
}
