// A user can track any ordered type, and not just those in proved.stet. test/other_types.sh
// releases and runs this.
//
// It has a package.stet of its own, so that it counts as a user's program. As one of the package's,
// it would have `stet prove` try every claim for these types too, and they're only tested.

import local/extremes { Standing, Tracker }

data Version { major: Int, name: Text }
Version is Ordered

data Tree { label: Int, children: List<Tree> }
Tree is Ordered

type Usd = Decimal(2)

fn check_pair<Value: Ordered + Copy + Owned>(lower: Value, higher: Value) {
  var tracker = Tracker<Value, Text>.new(1h, allowance: 1s)
  start = Moment.epoch()
  tracker.add(start, higher, "higher")
  arrival = tracker.add(start + 1s, lower, "lower")
  tracker.advance(start + 2s)
  :complete(some(high)) = tracker.high_since(start) else panic("there's no high")
  :complete(some(low)) = tracker.low_since(start) else panic("there's no low")
  if high.payload != "higher" or low.payload != "lower" { panic("an extreme is wrong") }
  if arrival.since_higher != 1s or tracker.entry_count() != 3 { panic("the arrival is wrong") }

  late = tracker.add_with_standings(start, higher, "late")
  if late.high != Standing.record or late.low != :already_beaten { panic("a standing is wrong") }

  tracker.set_retention(1s)
  if tracker.retention != 1s or tracker.entry_count() != 2 { panic("the cut is wrong") }
}

fn main() {
  price: Usd = 1.25
  check_pair(price, price + price)
  check_pair(u8(1), u8(2))
  check_pair(F32(1), F32(2))
  check_pair([1.5, 2.5], [1.5, 3.5])
  check_pair(List.filled(1, 1.5), List.filled(2, 1.5))
  check_pair(Version { major: 2, name: "birch" }, Version { major: 10, name: "ash" })
  check_pair([[1.5; 4]; 4], [[2.5; 4]; 4])
  leaf = Tree { label: 1, children: [] }
  check_pair(leaf, Tree { label: 1, children: [leaf] })
}
