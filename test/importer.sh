#!/bin/sh
# Uses the package from a project of its own, as a user does.
set -eu

package=$PWD
project=$(mktemp -d)
trap 'rm -rf "$project"' EXIT
cd "$project"
stet new . tool empty
stet add "$package" local/extremes

# readme_block LANGUAGE prints what the README has in its code blocks of that language.
readme_block() {
  awk -v start="\`\`\`$1" '/^```/ { inside = ($0 == start); next } inside' "$package/README.md"
}

# The programs below have no claims, so their releases must have none to prove. Any that the package
# left to them, as a `proved require` does, would stop each user whose type it can't be proved for.
release() {
  stet release > released.txt 2>&1 || { cat released.txt >&2; exit 1; }
  if grep -E '[0-9]+ claims?' released.txt >&2; then
    echo "the package leaves claims for its users to prove" >&2
    exit 1
  fi
}

# The README's example prints what the README says.
readme_block stet > src/main.stet
readme_block text > expected.txt
release
out/main > printed.txt
diff expected.txt printed.txt

# Callers copy the example, so it has to be right for other readings too.
cat > src/main.tests <<'END'
import cores

const noon = Moment.from_seconds(1_800_014_400)

test "a peak from a clock that's a little ahead shows in a complete day's panel" {
  var tracker = new_temperatures()
  _ = receive(edit tracker, noon, noon + each(80ms, 1s), 40.0, "roof")
  tracker.advance(noon)
  expect panel(tracker, noon - 24h) == "40 on the roof"
}

test "a reading that's more than a second ahead is skipped" {
  var tracker = new_temperatures()
  said = receive(edit tracker, noon, noon + each(1s + 1us, 48h), 40.0, "roof")
  expect said == "Skipped the roof: its clock is ahead"
  expect panel(tracker, noon - 24h) == "No readings"
}

type Millis = Int where 0 <= it <= 1000
data Report { pause: Millis, clock_lead: Millis, delay: Millis, degrees: u8 }

test "no peak is lost from any clocks that are up to a second ahead" (reports: [Report]) {
  var tracker = new_temperatures(), now = noon, peak: u8 = 0
  for report in reports {
    now += report.pause * 1ms
    at = now + (report.clock_lead - report.delay) * 1ms
    said = receive(edit tracker, now, at, F64(report.degrees), "roof")
    expect not said.starts_with("Skipped")

    peak = max(peak, report.degrees)
    tracker.advance(now)
    expect panel(tracker, now - 24h) == "{peak} on the roof"
  }
}

fn say(edit tracker: Temperatures, second: Int, degrees: Int) -> Text {
  receive(edit tracker, noon, Moment.from_seconds(second), F64(degrees), "roof")
}

test "a record reaches back only as far as is known" {
  var tracker = Temperatures.new(60s)
  _ = say(edit tracker, 100, 90)
  _ = say(edit tracker, 170, 10)
  tracker.set_retention(300s)
  expect say(edit tracker, 171, 50) == "Nothing was warmer than the roof for 61 seconds"
}

test "a stuck sensor isn't called the warmest" {
  var tracker = Temperatures.new(60s)
  _ = say(edit tracker, 100, 100)
  expect say(edit tracker, 101, 100) == "Nothing was warmer than the roof for 60 seconds"
}

type Small = Int where 0 <= it <= 6
type Step = add(Small, Small) | retain(Small)

test "what the example announces is true of every reading, expired or not" (steps: [Step]) {
  var tracker = Temperatures.new(3s, allowance: 2s), feed = List<(Int, Int)>(), now = 0
  for step in steps {
    if step is :retain(seconds) { tracker.set_retention(seconds * 1s) }
    :add(offset, degrees) = step else continue
    at = now + offset - 2
    said = say(edit tracker, at, degrees)
    if said.starts_with("Skipped") { continue }

    warmer = feed.filter(reading => reading.1 > degrees).map(reading => reading.0)
    start = try (warmer + [tracker.horizon.seconds()]).max()
    expect said == if start > at {
      "The roof came late, and it's been warmer since"
    } else {
      "Nothing was warmer than the roof for {at - start} seconds"
    }

    feed.push((at, degrees))
    now = max(now, at)
  }
}

test "an equaled record is told from a broken one" {
  var tracker = Temperatures.new(60s)
  for (second, degrees, is_equal) in [(100, 100.0, false), (101, 100.0, true), (102, 101.0, false)] {
    at = Moment.from_seconds(second)
    expect equals_the_high(tracker, at, degrees) == is_equal
    expect tracker.add_with_standings(at, degrees, "roof").high == :record
  }
}

test "a record is equaled exactly when an unexpired reading ties it" (steps: [Step]) {
  var tracker = Temperatures.new(3s, allowance: 2s), feed = List<(Moment, Int)>(), now = noon
  for step in steps {
    if step is :retain(seconds) { tracker.set_retention(seconds * 1s) }
    :add(offset, degrees) = step else continue
    at = now + (offset - 2) * 1s
    is_equal = equals_the_high(tracker, at, F64(degrees))
    standings = tracker.add_with_standings(at, F64(degrees), "roof") catch _ { continue }
    if standings.high == :record {
      expect is_equal == feed.any(reading => reading.0 >= tracker.horizon and reading.1 == degrees)
    }

    feed.push((at, degrees))
    now = max(now, at)
  }
}

test "several cores share one tracker" {
  with SharedTemperatures = new_temperatures() {
    _ = cores.map([0, 1, 2, 3], source => {
      for number in source..400 by 4 {
        at = noon + number * 1ms
        atomic SharedTemperatures {
          SharedTemperatures.advance(at)
          _ = SharedTemperatures.add(at, F64(-number), "roof")
        }
      }
    })

    for number in 0..400 {
      answer = SharedTemperatures.high_since(noon + number * 1ms)
      expect answer is :complete(some(high)) and high.value == F64(-number)
    }
  }
}
END
stet test
rm src/main.tests

# A user can track any ordered type, and not just those in proved.stet.
cat > src/main.stet <<'END'
import local/extremes { Standing, Tracker }

data Version { major: Int, name: Text }
Version is Ordered

data Tree { label: Int, children: List<Tree> }
Tree is Ordered

type Usd = Decimal(2)

fn check_pair<Value: Ordered + Copy + Owned>(lower: Value, higher: Value) {
  var tracker = Tracker<Value, Text>.new(1h, allowance: 1s)
  start = Moment.epoch()
  tracker.add(start, higher, "higher")
  arrival = tracker.add(start + 1s, lower, "lower")
  tracker.advance(start + 2s)
  :complete(some(high)) = tracker.high_since(start) else panic("there's no high")
  :complete(some(low)) = tracker.low_since(start) else panic("there's no low")
  if high.payload != "higher" or low.payload != "lower" { panic("an extreme is wrong") }
  if arrival.since_higher != 1s or tracker.entry_count() != 3 { panic("the arrival is wrong") }

  late = tracker.add_with_standings(start, higher, "late")
  if late.high != Standing.record or late.low != :already_beaten { panic("a standing is wrong") }

  tracker.set_retention(1s)
  if tracker.retention != 1s or tracker.entry_count() != 2 { panic("the cut is wrong") }
}

fn main() {
  price: Usd = 1.25
  check_pair(price, price + price)
  check_pair(u8(1), u8(2))
  check_pair(F32(1), F32(2))
  check_pair([1.5, 2.5], [1.5, 3.5])
  check_pair(List.filled(1, 1.5), List.filled(2, 1.5))
  check_pair(Version { major: 2, name: "birch" }, Version { major: 10, name: "ash" })
  check_pair([[1.5; 4]; 4], [[2.5; 4]; 4])
  leaf = Tree { label: 1, children: [] }
  check_pair(leaf, Tree { label: 1, children: [leaf] })
}
END
release
out/main

# A program from before there were allowances still compiles, and prints the same. A new field in
# Arrival would break its pattern, and a new refusal its match.
cat > src/main.stet <<'END'
import local/extremes { Arrival, Tracker }

fn main() {
  var trackers = [1m].map(Tracker<Int>.new)
  for (second, value) in [(100, 10), (103, 12), (101, 50)] {
    arrival = trackers[0].add(Moment.from_seconds(second), value, ()) catch refusal {
      match refusal {
        :out_of_order => Console.print("{refusal}")
        :not_comparable | :expired => panic("it's only late")
      }

      continue
    }

    Arrival { since_higher, since_lower } = arrival
    Console.print("{since_higher is none} {since_lower is none} {arrival}")
  }
}
END
release
out/main > printed.txt
diff - printed.txt <<'END'
true true Arrival { since_higher: none, since_lower: none }
true false Arrival { since_higher: none, since_lower: some(3s) }
the reading is older than the one before it
END
