// Runs the README's worst case at its real size: a day's steady fall or rise at 100 readings a
// second, which leaves 8.6 million entries in one queue. The other tests hold far fewer, so they'd
// miss a limit on a queue's length.

import extremes { Answer, Extreme, Tracker }

const interval = 10ms
const retention = 24h
const reading_count = 30h / interval
const first_kept = reading_count - 1 - retention / interval

fn time_of(number: Int) -> Moment { Moment.epoch() + number * interval }

fn answer_for(slope: Int, number: Int) -> Answer<Int, Int> {
  at = time_of(number)
  :complete(Extreme { at, value: slope * number, payload: number, expires_after: at + retention })
}

fn check_trend(slope: Int) {
  var tracker = Tracker<Int, Int>.new(retention)
  for number in 0..reading_count { tracker.add(time_of(number), slope * number, number) }
  if tracker.entry_count() != 8_640_002 { panic("it holds {tracker.entry_count()} entries") }

  // A window's extremes are its first reading and its last.
  last = answer_for(slope, reading_count - 1)
  for number in first_kept..reading_count by 101 {
    first = answer_for(slope, number)
    found = (tracker.high_since(time_of(number)), tracker.low_since(time_of(number)))
    expected = if slope < 0 { (first, last) } else { (last, first) }
    if found != expected { panic("the answers since reading {number} are wrong") }
  }
}

fn main() {
  check_trend(-1)
  check_trend(1)
}
