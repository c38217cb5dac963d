// A dashboard for three servers' response times, whose reports reach it late and out of order. One
// tracker answers for the last minute, hour and day.

import extremes { Answer, Extreme, Tracker }
import random

// Each route has a server of its own, and its reports take up to this long to arrive.
table Source | route: Str  | longest_delay: Duration {
  search     | "/search"   | 200ms
  cart       | "/cart"     | 2s
  checkout   | "/checkout" | 5s
}

// No report can be overtaken by more than the longest delay of any source.
const allowance = Source.all.map(source => source.longest_delay).max() else 0s

data Report { number: Int, source: Source, at: Moment, took: Duration, arrives_at: Moment }

const windows: List<(Text, Duration)> = [
  ("minute", 1m),
  ("hour", 1h),
  ("day", 24h),
  ("week", 7 * 24h),
]

const request_count = 2 * 24 * 60 * 60

// Most made-up requests are quick, and a few are very slow.
fn response_time(edit rng: random.Rng) -> Duration {
  20ms + rng.below(20_000) * 1us + 600s / (100 + rng.below(100_000))
}

// A request a second, in the order that the reports reach the dashboard.
fn made_up_feed() -> List<Report> {
  var reports = List<Report>(), timings = random.new(1), delays = random.new(2)
  for number in 1..=request_count {
    source = Source.all[number % Source.all.size]
    at = Moment.epoch() + number * 1s
    arrives_at = at + delays.below(source.longest_delay.ms() + 1) * 1ms
    reports.push(Report { number, source, at, took: response_time(edit timings), arrives_at })
  }

  reports.sort_by_int(report => report.arrives_at.micros())
  reports
}

fn rounded(span: Duration) -> Text {
  if span >= 1h { "{span / 1h}h" } else if span >= 1m { "{span / 1m}m" } else { "{span / 1s}s" }
}

fn extreme_text(found: Extreme<Duration, Text>?, now: Moment) -> Text {
  extreme = found else return "no requests"
  age = rounded(now - extreme.at)
  time_left = rounded(extreme.expires_after - now)
  "{extreme.value.ms()}ms on {extreme.payload}, {age} ago, expires in {time_left}"
}

fn answer_text(answer: Answer<Duration, Text>, now: Moment) -> Text {
  match answer {
    :complete(found) => extreme_text(found, now)
    :incomplete(found) => "{extreme_text(found, now)} (incomplete)"
  }
}

fn main() {
  var tracker = Tracker<Duration, Text>.new(24h, allowance), now = Moment.epoch(), late_count = 0
  for report in made_up_feed() {
    now = report.arrives_at
    if tracker.newest is some(newest) and report.at < newest { late_count += 1 }
    standings = tracker.add_with_standings(report.at, report.took, report.source.route)
    if standings.high is :gap(gap) and gap >= 8h {
      Console.print(
        "Request {report.number} took {report.took.ms()}ms, the slowest in {rounded(gap)}"
      )
    }
  }

  // Time passes even when no request comes, so a dashboard says what time it is before it draws.
  now += 5s
  tracker.advance(now)
  for (name, window) in windows {
    Console.print("Last {name}")
    Console.print("  slowest: {answer_text(tracker.high_since(now - window), now)}")
    Console.print("  fastest: {answer_text(tracker.low_since(now - window), now)}")
  }

  Console.print("Holding {tracker.entry_count()} entries for {request_count} requests")
  Console.print("{late_count} reports came late, and all were counted")
}
