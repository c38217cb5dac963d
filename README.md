# extremes

This Stet package tells you the highest and lowest value since any recent moment, and when each will expire. A dashboard can use one tracker to show the peak of the last minute, hour and day, without keeping three copies of its data. The tracker discards each reading as soon as it can never again be a high or a low.

## A first example
Make a project with `stet new . tool empty`, and add this package with `stet add DIR local/extremes`, where DIR is this folder. Save the program below as src/main.stet, and run it with `stet run src/main.stet`.

```stet
import local/extremes { Answer, Tracker }

fn main() {
  // This tracker covers an hour. Each reading has a date, a value and a payload, which is a place.
  var tracker = Tracker<F64, Text>.new(1h)
  now = Clock.now()
  tracker.add(now - 50m, 31.5, "roof")
  tracker.add(now - 20m, 18.0, "cellar")
  tracker.add(now, 24.5, "porch")

  Console.print("The hour's high is {describe(tracker.high_since(now - 1h), now)}")
  Console.print("The hour's low is {describe(tracker.low_since(now - 1h), now)}")
  Console.print("The half hour's high is {describe(tracker.high_since(now - 30m), now)}")
}

fn describe(answer: Answer<F64, Text>, now: Moment) -> Text {
  :complete(some(found)) = answer else return "not known"
  "{found.value} ({found.payload}), and expires in {(found.expires_after - now) / 1m} minutes"
}
```
```text
The hour's high is 31.5 (roof), and expires in 10 minutes
The hour's low is 18 (cellar), and expires in 40 minutes
The half hour's high is 24.5 (porch), and expires in 60 minutes
```

## A fuller example
```stet
import local/extremes { Tracker }

// Values can be of any ordered type. With no payload, write Tracker<F64> and pass ().
type Temperatures = Tracker<F64, Text>

// Clocks disagree a little. Without this leeway, a source whose clock is ahead could lose every
// reading.
const max_lead = 1s

// A reading that's ahead moves the tracker's present past `now`, and its horizon with it. Retaining
// that much more keeps the day's panel complete.
fn new_temperatures() -> Temperatures { Tracker.new(24h + max_lead, allowance: 10m) }

// Adds a reading, and returns what to say about it.
fn receive(edit tracker: Temperatures, now: Moment, at: Moment, degrees: F64, place: Str) -> Text {
  // The tracker believes any time, and would refuse the readings that follow as too late.
  if at > now + max_lead { return "Skipped the {place}: its clock is ahead" }

  standings = tracker.add_with_standings(at, degrees, place) catch refusal {
    return "Skipped the {place}: {refusal}"
  }

  // An equal reading doesn't beat this one, and nothing is known from before the horizon.
  span = match standings.high {
    :record => at - tracker.horizon
    :gap(gap) => gap
    :already_beaten => return "The {place} came late, and it's been warmer since"
  }

  "Nothing was warmer than the {place} for {span / 1s} seconds"
}

fn panel(tracker: Temperatures, since: Moment) -> Text {
  match tracker.high_since(since) {
    :complete(some(high)) => "{high.value} on the {high.payload}"
    :complete(none) => "No readings"
    :incomplete(_) => "That's too long ago to be sure"
  }
}

fn main() {
  now = Clock.now()
  var tracker = new_temperatures()
  for (at, degrees, place) in [
    (now - 3h, 31.5, "roof"),
    (now + 48h, 20.0, "attic"),
    (now - 20m, 18.0, "cellar"),
    (now - 25m, 19.0, "shed"),
    (now - 22m, 17.5, "well"),
    (now - 50m, 21.0, "garage"),
    (now - 10s, 24.5, "porch"),
  ] {
    Console.print(receive(edit tracker, now, at, degrees, place))
  }

  // The tracker reads no clock, so tell it that time has passed.
  tracker.advance(now)
  for window in [1h, 24h, 48h] { Console.print(panel(tracker, now - window)) }

  // Change the retention at any time. A shorter one discards what has expired under it at once.
  tracker.set_retention(1h + max_lead)
  Console.print("The last hour takes {tracker.entry_count()} entries")
}
```
```text
Nothing was warmer than the roof for 86401 seconds
Skipped the attic: its clock is ahead
Nothing was warmer than the cellar for 9600 seconds
Nothing was warmer than the shed for 9300 seconds
The well came late, and it's been warmer since
Skipped the garage: the reading is older than the one before it
Nothing was warmer than the porch for 10790 seconds
24.5 on the porch
31.5 on the roof
That's too long ago to be sure
The last hour takes 4 entries
```

demo/main.stet is a small dashboard that's fed by three delayed sources. Build and run it with `stet build demo/main.stet -o tmp/demo && tmp/demo`.

| Call | What it does |
|-|-|
| `Tracker<Value, Payload>.new(retention, allowance)` | Makes an empty tracker. The allowance is zero if it's left out. |
| `add(at, value, payload)` | Adds a reading, and returns an `Arrival`. Its `since_higher` and `since_lower` are the time since the last strictly higher and lower reading, or none if the retention period has none. They're 0s if a later-dated reading already beats this one. |
| `add_with_standings(at, value, payload)` | Does the same, but returns `Standings`, which tells that case apart from a gap of zero. Its `high` and `low` are each `:already_beaten`, `:gap(duration)` or `:record`. |
| `high_since(time)`, `low_since(time)` | Return the extreme at or after that time, as `:complete(found)` or `:incomplete(found)`. An incomplete answer covers just the retention period. `found` is none, or an `Extreme` with `at`, `value`, `payload` and `expires_after`. |
| `advance(now)` | Lets time pass with no reading, and discards what has expired. |
| `set_retention(retention)` | Changes the retention, and discards what has expired under the new one. Each reading that's still held now expires at its own date plus the new retention. |
| `horizon` | The earliest time for which a query is complete. |
| `retention`, `allowance` | The current retention, and the allowance that the tracker was made with. |
| `newest` | The latest date of any accepted reading. |
| `entry_count()` | How many entries the two queues hold. |

- **The present** is the latest time that `add` or `advance` has accepted. The retention period starts at `horizon`, which is normally `retention` before it, and includes both ends.
- **A longer retention fills up as time passes.** `horizon` never moves back, even if no reading has expired yet. It stays where it is until the present is the new retention past it. Go from a day to a week, and a query for the last week is incomplete for six more days, though it finds all that's held. A reading from before `horizon` is still refused.
- **`expires_after`** is the last moment at which an extreme is in the retention period, unless the retention is changed first. It leaves a shorter window after `at + window`.
- **An arrival looks back as far as `horizon`.** So none means a record for `at - horizon`, which is less than `retention` if the reading lags behind `advance`, or a longer retention is still filling up.
- **`add` fails** with `:out_of_order` for a reading that's earlier than `newest` by more than the allowance, `:expired` for one from before the retention period, and `:not_comparable` for a value that is or holds a NaN. Readings may lag behind `advance`.
- **A late reading** is one that's dated before `newest`. It counts at once, at its own date, and expires by that date. It moves neither the present nor `newest`. In ties and in discarding, "newest" and "later" go by date.
- **Readings may share a time.** The one that's added last counts as the later. So a falling run with one timestamp is kept whole, though only its first reading can be a high.
- **Times are believed,** so one wrong time can end a tracker. See "When a time is wrong".
- **Answers cover the readings that were accepted.** One can be complete and still miss a peak that was refused, so don't ignore a refusal.

## When a time is wrong
A tracker believes both a reading's date and the time that you tell it by `advance`, and its present never moves back.

- **A time that's ahead by more than the retention ends the tracker.** Everything that it held expires, and all correctly dated readings are refused. Neither telling it the right time nor a longer retention undoes that.
- **A smaller error does harm until the real time catches up.** Readings expire that much early, and the longest panels are incomplete. If it was a reading's date, correct ones are also refused until they're within the allowance of it.
- **A wall clock can jump,** as when someone sets it or a machine is restored, so `Clock.now()` can be such a time. The example checks each reading against that clock, but trusts the clock itself. If yours may jump, compare how far it has moved with `Clock.monotonic()` before you use it.
- **To recover, make a new tracker** with the same `retention` and `allowance`, once the clock is right. You need one if `horizon` is later than the real time. Add again any readings that you've kept elsewhere, oldest first. The new tracker knows nothing of the rest, so its records and its complete answers leave them out.

## Telling an equaled record from a broken one
`:record` only says that no unexpired reading beats this one, so every reading from a stuck sensor is a record. To tell the two apart, look up the high just before you add:

```stet
// If the reading is then a `:record`, this says whether it only equals the old one.
pub fn equals_the_high(tracker: Temperatures, at: Moment, degrees: F64) -> Bool {
  // This window leaves out whatever the add is about to expire.
  match tracker.high_since(at - tracker.retention) {
    :complete(high) | :incomplete(high) => high?.value == degrees
  }
}
```

With a retention of a minute, readings of 100, 100 and 101 a second apart are all records. The second equals the record, and the third breaks it.

## Choosing an allowance
The allowance is how far one reading can be overtaken by another. So **take the longest delay of any source, add the most that their clocks can disagree, and leave a margin.** For sources that are delayed by up to 200 ms, with clocks within 100 ms of each other, 300 ms is enough and 1 second is comfortable.

- **Count retries and batches as delay.** A source that uploads once a minute needs over a minute. A quiet spell needs nothing, since `advance` uses none of the allowance.
- **Expect clocks that are ahead, too.** A clock that's 100 ms ahead, with a delay of 20 ms, dates every reading in your future. So accept readings that are a little ahead, and add as much to the retention, as the example does with one second. Otherwise they'd make a panel that's as long as the retention incomplete.
- **If you don't know the delays, measure them.** `tracker.newest` minus a reading's date is the allowance that it needs. Log that whenever you get `:out_of_order`.
- **Err on the long side.** Too short an allowance loses readings, which may be peaks. A long one holds no answer back and keeps no more entries, since a reading only costs by how late it really is. But it does let in more readings whose dates are wrongly in the past.
- **It may exceed the retention period,** but a reading from before `horizon` is still refused as `:expired`.
- **Recent answers can still change.** A late reading can alter the answer for any window that it falls in, even a complete one, and can beat a reading that was already called a record.

## Cost
An add that's in order takes amortized constant time, and a query is a binary search. A change of retention takes amortized constant time for each entry that it discards. bench/main.stet retains a day of Ints at 100 readings a second:

| Values | Entries held | An add | A query |
|-|-:|-:|-:|
| Noise | 33 | 50 ns | 20 ns |
| A steady fall, which is the worst case | 8.6 million, with a peak of 400 MB | 35 ns | 1.5 µs |
| The same, with each 200 ms of it arriving backwards | 8.6 million | 65 ns | |

**Late readings**
- **Catch up oldest first.** Late readings that come in order of date take time in proportion to the readings added plus the entries that they pass, even with live readings and queries in between. In the worst case above, an hour that's missing from one of two sources takes about 20 ms.
- **Any other late reading takes time for each kept entry that's dated after it,** averaged over the feed. So that hour can still take minutes if it's shuffled, or if it alternates with other late readings, such as a second source's backlog or live ones that overtake each other. Merge backlogs by date, or add each in one go.

**Memory**
- **It follows the entries that are held now,** whether the others were beaten, expired or cut. Beyond a small fixed amount, it's at most a fixed multiple of what they need. A steady feed needs no new memory.
- **Any add, `advance` or `set_retention` may pause to give memory back,** when a queue falls below a quarter of its largest size. That averages out to a constant for each entry discarded. Emptying the worst case, with Text payloads, takes about 0.3 seconds.
- **A copy takes time and memory for each entry that's held now,** with its value and payload. That's about a microsecond for 5 entries, and half a second for the worst case with Text payloads.

## Sharing a tracker in a server
Don't keep a tracker in `shared_state`, which copies it for each change. Put it behind a locked port, whose calls use the one tracker in place, from any core:

```stet
locked port SharedTemperatures = Temperatures { add, advance, high_since, low_since }
```

Put `with SharedTemperatures = new_temperatures() { … }` around the call that starts the server's cores, and have handlers call `SharedTemperatures.add(at, degrees, place)`. Each call holds the lock, so a pause holds up the other callers. Calls that belong together, such as looking up the high and then adding, go in one `atomic SharedTemperatures { … }` block.

## What's proved
These rules cover the readings that were accepted. The retention period runs from `horizon` to the present, and a reading from before it has expired. While a longer retention is filling up, that period is shorter than `retention`, so a "record" may have been beaten within the new retention.

**Queries**
- Within the retention period, an answer is what a scan of every reading finds, with its payload, and a tie goes to the newest.
- An answer never shows a reading that wasn't added, has expired, is from before the window or is tied by a newer one.
- An answer is marked incomplete exactly when the query reaches back past the retention period. A complete one never misses a higher or lower reading.
- If nothing else arrives and the retention isn't changed, an extreme stays the answer to its query up to `expires_after`, and is gone after that.

**Adding**
- A reading is refused only as `:not_comparable`, `:out_of_order` or `:expired`, as described above, and gets the first of those that applies. A refusal changes nothing.
- Each queue keeps a reading until it expires or a later one equals or beats it, and no longer. `entry_count` is the total that the two keep.
- `add_with_standings` says that a reading is already beaten if a later-dated one beats it. Otherwise it gives the gap back to the latest unexpired reading that beats it, or says that it's a record. `add` does the same, but reports "already beaten" as a gap of 0s.
- A reading is never called a record when an unexpired reading of any date beats it. Its gap is never negative, and never reaches back past a reading that beat it.
- A late reading moves neither the present, `horizon` nor `newest`.
- The entries, highs and lows are the same as if the accepted readings had come in order of date, with those of one date in their order of arrival. The order can still change which readings are refused, and what each arrival is told.

**Changing the retention**
- A change moves neither the present nor `newest`, and discards just the entries that are older than the new retention. Setting the retention that a tracker already has changes nothing.
- A query that was complete, and is within the new retention, stays complete and finds the same reading. That reading now expires at its date plus the new retention. Any other query is incomplete straight after the change.

**Every call**
- Only `set_retention` changes `retention`. Nothing changes `allowance`, or moves the present or `horizon` back.
- Every call on a tracker ends, and none panics, unless you pass a negative retention or allowance. That's checked at run time, and panics, in `set_retention` as in `new`.

The proofs are checked for values of Int, F64, Text, `List<Int>` and `(Int, F64)` (proved.stet). Your release proves none of them again for your own types, unless your own claims rely on them. The proofs assume that memory doesn't run out, and say nothing about cost. rules.stet defines their terms, such as the scan.

If you add to this package, a new `edit self` method has to keep the first rule under "Every call", and can't hide an accepted reading from the proofs. A plain function, or a method that returns a new tracker, isn't held to that. A new method is only proved to end once proved.stet calls it.

## What's only tested
- **Cost.** A query's work is logarithmic in the length of a queue, and an add's is amortized constant. Averaged over the feed, a late reading's doesn't grow with the entries before it, apart from those that it discards, and a change of retention's doesn't grow with the entries that it keeps. A catch-up in order of date doesn't pass the later entries again for each reading. Memory follows the entries, going by what a copy allocates, and a steady feed allocates nothing. These are tested with Ints, by counting work and bytes (tests/cost.tests, tests/memory.tests and test/cost.sh). The times and the amounts of memory above are only measured.
- **Other types of value,** such as records, arrays, trees and Decimals. test/other_types.sh releases and runs a program that tracks some. It checks that the release has no claim to prove.
- **The code on this page.** test/readme.sh runs it, and tests/user/temperatures.tests tries it with clocks that are ahead, checks what it says of records, and shares a tracker among cores.
- **The wording of a refusal.**
- **That programs from before there were allowances still compile.** test/older_program.sh releases one.

tests/scan.tests also compares the whole package with a separate model, and test/full_day.stet checks the worst case at its real size, in order, delayed, caught up and cut down to an hour.
