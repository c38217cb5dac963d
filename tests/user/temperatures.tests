// Callers copy README.md's code, so it has to be right for other readings than those that it shows.

import cores

const noon = Moment.from_seconds(1_800_014_400)

test "a peak from a clock that's a little ahead shows in a complete day's panel" {
  var tracker = new_temperatures()
  _ = receive(edit tracker, noon, noon + each(80ms, 1s), 40.0, "roof")
  tracker.advance(noon)
  expect panel(tracker, noon - 24h) == "40 on the roof"
}

test "a reading that's more than a second ahead is skipped" {
  var tracker = new_temperatures()
  said = receive(edit tracker, noon, noon + each(1s + 1us, 48h), 40.0, "roof")
  expect said == "Skipped the roof: its clock is ahead"
  expect panel(tracker, noon - 24h) == "No readings"
}

type Millis = Int where 0 <= it <= 1000
data Report { pause: Millis, clock_lead: Millis, delay: Millis, degrees: u8 }

test "no peak is lost from any clocks that are up to a second ahead" (reports: [Report]) {
  var tracker = new_temperatures(), now = noon, peak: u8 = 0
  for report in reports {
    now += report.pause * 1ms
    at = now + (report.clock_lead - report.delay) * 1ms
    said = receive(edit tracker, now, at, F64(report.degrees), "roof")
    expect not said.starts_with("Skipped")

    peak = max(peak, report.degrees)
    tracker.advance(now)
    expect panel(tracker, now - 24h) == "{peak} on the roof"
  }
}

fn say(edit tracker: Temperatures, second: Int, degrees: Int) -> Text {
  receive(edit tracker, noon, Moment.from_seconds(second), F64(degrees), "roof")
}

test "a record reaches back only as far as is known" {
  var tracker = Temperatures.new(60s)
  _ = say(edit tracker, 100, 90)
  _ = say(edit tracker, 170, 10)
  tracker.set_retention(300s)
  expect say(edit tracker, 171, 50) == "Nothing was warmer than the roof for 61 seconds"
}

test "a stuck sensor isn't called the warmest" {
  var tracker = Temperatures.new(60s)
  _ = say(edit tracker, 100, 100)
  expect say(edit tracker, 101, 100) == "Nothing was warmer than the roof for 60 seconds"
}

type Small = Int where 0 <= it <= 6
type Step = add(Small, Small) | retain(Small)

test "what the example announces is true of every reading, expired or not" (steps: [Step]) {
  var tracker = Temperatures.new(3s, allowance: 2s), feed = List<(Int, Int)>(), now = 0
  for step in steps {
    if step is :retain(seconds) { tracker.set_retention(seconds * 1s) }
    :add(offset, degrees) = step else continue
    at = now + offset - 2
    said = say(edit tracker, at, degrees)
    if said.starts_with("Skipped") { continue }

    warmer = feed.filter(reading => reading.1 > degrees).map(reading => reading.0)
    start = try (warmer + [tracker.horizon.seconds()]).max()
    expect said
      == if start > at {
        "The roof came late, and it's been warmer since"
      } else {
        "Nothing was warmer than the roof for {at - start} seconds"
      }

    feed.push((at, degrees))
    now = max(now, at)
  }
}

test "an equaled record is told from a broken one" {
  var tracker = Temperatures.new(60s)
  for (second, degrees, is_equal) in [
    (100, 100.0, false),
    (101, 100.0, true),
    (102, 101.0, false),
  ] {
    at = Moment.from_seconds(second)
    expect equals_the_high(tracker, at, degrees) == is_equal
    expect tracker.add_with_standings(at, degrees, "roof").high == :record
  }
}

test "a record is equaled exactly when an unexpired reading ties it" (steps: [Step]) {
  var tracker = Temperatures.new(3s, allowance: 2s), feed = List<(Moment, Int)>(), now = noon
  for step in steps {
    if step is :retain(seconds) { tracker.set_retention(seconds * 1s) }
    :add(offset, degrees) = step else continue
    at = now + (offset - 2) * 1s
    is_equal = equals_the_high(tracker, at, F64(degrees))
    standings = tracker.add_with_standings(at, F64(degrees), "roof") catch _ { continue }
    if standings.high == :record {
      expect is_equal == feed.any(reading => reading.0 >= tracker.horizon and reading.1 == degrees)
    }

    feed.push((at, degrees))
    now = max(now, at)
  }
}

test "several cores share one tracker" {
  with SharedTemperatures = new_temperatures() {
    _ = cores.map([0, 1, 2, 3], source => {
      for number in source..400 by 4 {
        at = noon + number * 1ms
        atomic SharedTemperatures {
          SharedTemperatures.advance(at)
          _ = SharedTemperatures.add(at, F64(-number), "roof")
        }
      }
    })

    for number in 0..400 {
      answer = SharedTemperatures.high_since(noon + number * 1ms)
      expect answer is :complete(some(high)) and high.value == F64(-number)
    }
  }
}
