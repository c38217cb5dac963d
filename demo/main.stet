// A dashboard for a server's response times. One tracker answers for the last minute, hour and day.

import extremes { Answer, Extreme, Tracker }
import random

const routes: List<Text> = ["/search", "/cart", "/checkout"]

const windows: List<(Text, Duration)> = [
  ("minute", 1m),
  ("hour", 1h),
  ("day", 24h),
  ("week", 7 * 24h),
]

const request_count = 2 * 24 * 60 * 60

// Most made-up requests are quick, and a few are very slow.
fn response_time(edit rng: random.Rng) -> Duration {
  20ms + rng.below(20_000) * 1us + 600s / (100 + rng.below(100_000))
}

fn rounded(span: Duration) -> Text {
  if span >= 1h { "{span / 1h}h" } else if span >= 1m { "{span / 1m}m" } else { "{span / 1s}s" }
}

fn extreme_text(found: Extreme<Duration, Text>?, now: Moment) -> Text {
  extreme = found else return "no requests"
  age = rounded(now - extreme.at)
  time_left = rounded(extreme.expires_after - now)
  "{extreme.value.ms()}ms on {extreme.payload}, {age} ago, expires in {time_left}"
}

fn answer_text(answer: Answer<Duration, Text>, now: Moment) -> Text {
  match answer {
    :complete(found) => extreme_text(found, now)
    :incomplete(found) => "{extreme_text(found, now)} (incomplete)"
  }
}

fn main() {
  var tracker = Tracker<Duration, Text>.new(24h), rng = random.new(1), now = Moment.epoch()
  for number in 1..=request_count {
    now += 1s
    took = response_time(edit rng)
    arrival = tracker.add(now, took, routes[number % routes.size])
    if arrival.since_higher is some(gap) and gap >= 8h {
      Console.print("Request {number} took {took.ms()}ms, the slowest in {rounded(gap)}")
    }
  }

  // Time passes even when no request comes, so a dashboard says what time it is before it draws.
  now += 5s
  tracker.advance(now)
  for (name, window) in windows {
    Console.print("Last {name}")
    Console.print("  slowest: {answer_text(tracker.high_since(now - window), now)}")
    Console.print("  fastest: {answer_text(tracker.low_since(now - window), now)}")
  }

  Console.print("Holding {tracker.entry_count()} entries for {request_count} requests")
}
