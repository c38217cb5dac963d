// A program from before there were allowances, which test/older_program.sh releases and runs. Don't
// bring it up to date. A new field in Arrival would break its pattern, and a new refusal its match.

import extremes { Arrival, Tracker }

fn main() {
  var trackers = [1m].map(Tracker<Int>.new)
  for (second, value) in [(100, 10), (103, 12), (101, 50)] {
    arrival = trackers[0].add(Moment.from_seconds(second), value, ()) catch refusal {
      match refusal {
        :out_of_order => Console.print("{refusal}")
        :not_comparable | :expired => panic("it's only late")
      }

      continue
    }

    Arrival { since_higher, since_lower } = arrival
    Console.print("{since_higher is none} {since_lower is none} {arrival}")
  }
}
