// README.md's code about temperatures, for temperatures.tests to call. test/readme.sh fails if the
// two differ, so change them together.

import extremes { Tracker }

// Values can be of any ordered type. With no payload, write Tracker<F64> and pass ().
type Temperatures = Tracker<F64, Text>

// Clocks disagree a little. Without this leeway, a source whose clock is ahead could lose every
// reading.
const max_lead = 1s

// A reading that's ahead moves the tracker's present past `now`, and its horizon with it. Retaining
// that much more keeps the day's panel complete.
fn new_temperatures() -> Temperatures { Tracker.new(24h + max_lead, allowance: 10m) }

// Adds a reading, and returns what to say about it.
fn receive(edit tracker: Temperatures, now: Moment, at: Moment, degrees: F64, place: Str) -> Text {
  // The tracker believes any time, and would refuse the readings that follow as too late.
  if at > now + max_lead { return "Skipped the {place}: its clock is ahead" }

  standings = tracker.add_with_standings(at, degrees, place) catch refusal {
    return "Skipped the {place}: {refusal}"
  }

  // An equal reading doesn't beat this one, and nothing is known from before the horizon.
  span = match standings.high {
    :record => at - tracker.horizon
    :gap(gap) => gap
    :already_beaten => return "The {place} came late, and it's been warmer since"
  }

  "Nothing was warmer than the {place} for {span / 1s} seconds"
}

fn panel(tracker: Temperatures, since: Moment) -> Text {
  match tracker.high_since(since) {
    :complete(some(high)) => "{high.value} on the {high.payload}"
    :complete(none) => "No readings"
    :incomplete(_) => "That's too long ago to be sure"
  }
}

fn main() {
  now = Clock.now()
  var tracker = new_temperatures()
  for (at, degrees, place) in [
    (now - 3h, 31.5, "roof"),
    (now + 48h, 20.0, "attic"),
    (now - 20m, 18.0, "cellar"),
    (now - 25m, 19.0, "shed"),
    (now - 22m, 17.5, "well"),
    (now - 50m, 21.0, "garage"),
    (now - 10s, 24.5, "porch"),
  ] {
    Console.print(receive(edit tracker, now, at, degrees, place))
  }

  // The tracker reads no clock, so tell it that time has passed.
  tracker.advance(now)
  for window in [1h, 24h, 48h] { Console.print(panel(tracker, now - window)) }

  // Change the retention at any time. A shorter one discards what has expired under it at once.
  tracker.set_retention(1h + max_lead)
  Console.print("The last hour takes {tracker.entry_count()} entries")
}

// If the reading is then a `:record`, this says whether it only equals the old one.
pub fn equals_the_high(tracker: Temperatures, at: Moment, degrees: F64) -> Bool {
  // This window leaves out whatever the add is about to expire.
  match tracker.high_since(at - tracker.retention) {
    :complete(high) | :incomplete(high) => high?.value == degrees
  }
}

locked port SharedTemperatures = Temperatures { add, advance, high_since, low_since }
