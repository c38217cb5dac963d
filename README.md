# extremes

This Stet package tells you the highest and lowest value since any recent moment, and when each will expire. The values can be of any ordered type. A dashboard can use one tracker to show the peak of the last minute, hour and day, without keeping three copies of its data.

## A first example
Make a project with `stet new . tool empty`, and add this package with `stet add DIR local/extremes`, where DIR is this folder. Save the program below as src/main.stet, and run it with `stet run src/main.stet`.

```stet
import local/extremes { Answer, Tracker }

fn main() {
  // This tracker covers an hour. Each reading has a date, a value and a payload, which is a place.
  var tracker = Tracker<F64, Text>.new(1h)
  now = Clock.now()
  tracker.add(now - 50m, 31.5, "roof")
  tracker.add(now - 20m, 18.0, "cellar")
  tracker.add(now, 24.5, "porch")

  Console.print("The hour's high is {describe(tracker.high_since(now - 1h), now)}")
  Console.print("The hour's low is {describe(tracker.low_since(now - 1h), now)}")
  Console.print("The half hour's high is {describe(tracker.high_since(now - 30m), now)}")
}

fn describe(answer: Answer<F64, Text>, now: Moment) -> Text {
  :complete(some(found)) = answer else return "not known"
  "{found.value} ({found.payload}), and expires in {(found.expires_after - now) / 1m} minutes"
}
```
```text
The hour's high is 31.5 (roof), and expires in 10 minutes
The hour's low is 18 (cellar), and expires in 40 minutes
The half hour's high is 24.5 (porch), and expires in 60 minutes
```

## Terms
- **The present** is the latest time that a tracker has accepted, as a reading's date or from `advance`. A tracker reads no clock.
- **The retention** is how far back it looks, which is an hour above.
- **The horizon** is where that period starts, and is normally the retention before the present. The period includes both of its ends. A reading from before the horizon has expired, for good.
- **A late reading** is dated before the newest one. It counts at once, at its own date, and expires by that date. **The allowance** is how late a reading may be.
- **"Later" and "newest" go by date.** Among readings of one date, the last one added is the later.
- **One reading beats another** if it's strictly higher, for the highs, or strictly lower, for the lows.

## The calls
| Call | What it does |
|-|-|
| `Tracker<Value, Payload>.new(retention, allowance)` | Makes an empty tracker. The allowance is zero if it's left out. |
| `high_since(time)`, `low_since(time)` | Return the extreme at or after that time, as `:complete(found)`. If that time is before the horizon, they return `:incomplete(found)`, which only goes back to the horizon. `found` is none, or an `Extreme` with `at`, `value`, `payload` and `expires_after`. |
| `add_with_standings(at, value, payload)` | Adds a reading, and returns its `Standings`. Their `high` and `low` are each `:already_beaten` if a later-dated reading beats it, `:record` if no unexpired reading does, and otherwise `:gap(duration)`, the time since the latest that does. |
| `add(at, value, payload)` | Does the same, but returns an `Arrival`, which you may ignore. Its `since_higher` and `since_lower` are the gap, none for a record, or 0s if the reading is already beaten. |
| `advance(now)` | Lets time pass with no reading, and discards what has expired. You can still add readings from before `now`. |
| `set_retention(retention)` | Changes the retention, for the readings that are already held too. |
| `retention`, `allowance`, `horizon` | These fields can be read at any time. So can `newest`, the latest date of any accepted reading. |
| `entry_count()` | Counts the entries in the tracker's two monotonic queues, one of highs and one of lows. |

An add fails with the first of these refusals that applies:
1. `:not_comparable` means that the value is or holds a NaN.
2. `:out_of_order` means that the reading is earlier than `newest` by more than the allowance.
3. `:expired` means that it's from before the horizon.

## A fuller example
This one takes readings that may be late, or dated by a clock that's wrong.

```stet
import local/extremes { Tracker }

// Values can be of any ordered type. With no payload, write Tracker<F64> and pass ().
type Temperatures = Tracker<F64, Text>

// Clocks disagree a little. Without this leeway, a source whose clock is ahead could lose every
// reading.
const max_lead = 1s

// A reading that's ahead moves the tracker's present past `now`, and its horizon with it. Retaining
// that much more keeps the day's panel complete.
fn new_temperatures() -> Temperatures { Tracker.new(24h + max_lead, allowance: 10m) }

// Adds a reading, and returns what to say about it.
fn receive(edit tracker: Temperatures, now: Moment, at: Moment, degrees: F64, place: Str) -> Text {
  // The tracker believes any time, and would refuse the readings that follow as too late.
  if at > now + max_lead { return "Skipped the {place}: its clock is ahead" }

  standings = tracker.add_with_standings(at, degrees, place) catch refusal {
    return "Skipped the {place}: {refusal}"
  }

  // An equal reading doesn't beat this one, and nothing is known from before the horizon.
  span = match standings.high {
    :record => at - tracker.horizon
    :gap(gap) => gap
    :already_beaten => return "The {place} came late, and it's been warmer since"
  }

  "Nothing was warmer than the {place} for {span / 1s} seconds"
}

fn panel(tracker: Temperatures, since: Moment) -> Text {
  match tracker.high_since(since) {
    :complete(some(high)) => "{high.value} on the {high.payload}"
    :complete(none) => "No readings"
    :incomplete(_) => "That's too long ago to be sure"
  }
}

fn main() {
  now = Clock.now()
  var tracker = new_temperatures()
  for (at, degrees, place) in [
    (now - 3h, 31.5, "roof"),
    (now + 48h, 20.0, "attic"),
    (now - 20m, 18.0, "cellar"),
    (now - 25m, 19.0, "shed"),
    (now - 22m, 17.5, "well"),
    (now - 50m, 21.0, "garage"),
    (now - 10s, 24.5, "porch"),
  ] {
    Console.print(receive(edit tracker, now, at, degrees, place))
  }

  // The tracker reads no clock, so tell it that time has passed.
  tracker.advance(now)
  for window in [1h, 24h, 48h] { Console.print(panel(tracker, now - window)) }

  // Change the retention at any time. A shorter one discards what has expired under it at once.
  tracker.set_retention(1h + max_lead)
  Console.print("The last hour takes {tracker.entry_count()} entries")
}
```
```text
Nothing was warmer than the roof for 86401 seconds
Skipped the attic: its clock is ahead
Nothing was warmer than the cellar for 9600 seconds
Nothing was warmer than the shed for 9300 seconds
The well came late, and it's been warmer since
Skipped the garage: the reading is older than the one before it
Nothing was warmer than the porch for 10790 seconds
24.5 on the porch
31.5 on the roof
That's too long ago to be sure
The last hour takes 4 entries
```

The roof is the very first reading, and is still told "86401 seconds", which is the whole retention of a day and a second. That's because a new tracker takes the time before it to have had no readings.

demo/main.stet is a small dashboard that's fed by three delayed sources. Run it from this folder with `stet run demo/main.stet`.

## What to watch for
- **Don't ignore a refusal.** Answers cover only the readings that were accepted, so a complete one can miss a peak that was refused.
- **Recent answers can still change.** A late reading can alter the answer for any window that it falls in, even a complete one, and can beat a reading that was already called a record.
- **`expires_after` is an extreme's date plus the retention,** whichever window you asked about. An extreme leaves a shorter window after `at + window`.
- **A record only reaches back to the horizon.** That's less than the retention if the reading lags behind `advance`, or a longer retention is still filling up.
- **A longer retention fills up as time passes.** It doesn't reach back, even if no reading has expired yet. Go from a day to a week, and the horizon stays where it is for six days. Until then, a query for the last week is incomplete.

### When a time is wrong
A tracker believes every time that it's given, so check one that you don't trust, as the fuller example does with `max_lead`.

- **A time that's ahead by more than the retention ends the tracker.** Everything that it held expires, and all correctly dated readings are refused. Neither telling it the right time nor a longer retention undoes that.
- **A smaller error does harm until the real time catches up.** Readings expire that much early, and the longest windows are incomplete. If it was a reading's date, correct ones are also refused until they're within the allowance of it.
- **A wall clock can jump,** and the examples trust it. If yours may, compare how far `Clock.now()` has moved with `Clock.monotonic()`.
- **If `horizon` is later than the real time, make a new tracker** once the clock is right. Add again any readings that you've kept elsewhere, oldest first, since even its complete answers leave out the rest.

### Telling an equaled record from a broken one
An equal value doesn't beat a reading, so every reading from a stuck sensor is a record. To learn whether a record is only equaled, look up the high just before you add:

```stet
// If the reading is then a `:record`, this says whether it only equals the old one.
pub fn equals_the_high(tracker: Temperatures, at: Moment, degrees: F64) -> Bool {
  // This window leaves out whatever the add is about to expire.
  match tracker.high_since(at - tracker.retention) {
    :complete(high) | :incomplete(high) => high?.value == degrees
  }
}
```

### Choosing an allowance
**Take the longest delay of any source, add the most that their clocks can disagree, and leave a margin.** For delays of up to 200 ms, and clocks within 100 ms of each other, 1 second is comfortable.

- **Count retries and batches as delay.** A quiet spell needs nothing, since `advance` uses none of the allowance.
- **If you don't know the delays, measure them.** Log `tracker.newest` minus the reading's date whenever you get `:out_of_order`.
- **Err on the long side,** even past the retention. That holds no answer back and keeps no more entries, but it lets in more readings whose dates are wrongly in the past.

### Sharing a tracker in a server
Don't keep a tracker in `shared_state`, which copies it for each change. Put it behind a locked port, whose calls use the one tracker in place, from any core:

```stet
locked port SharedTemperatures = Temperatures { add, advance, high_since, low_since }
```

Put `with SharedTemperatures = new_temperatures() { … }` around the call that starts the server's cores, and have handlers call `SharedTemperatures.add(at, degrees, place)`. Each call holds the lock, so a slow one holds up the other callers. Calls that belong together, such as looking up the high and then adding, go in one `atomic SharedTemperatures { … }` block.

## Cost
An add that's in order takes amortized constant time, and a query is a binary search. A change of retention takes amortized constant time for each entry that it discards. bench/main.stet retains a day of Ints at 100 readings a second:

| Values | Entries held | An add | A query |
|-|-:|-:|-:|
| Noise | 33 | 50 ns | 20 ns |
| A steady fall, which is the worst case | 8.6 million, with a peak of 400 MB | 35 ns | 1.5 µs |
| The same, with each 200 ms of it arriving backwards | 8.6 million | 65 ns | |

- **Catch up oldest first.** Late readings that come in order of date take time for the readings added plus the entries that they pass, even with live readings and queries in between. In the worst case above, an hour that's missing from one of two sources takes about 20 ms.
- **Any other late reading takes time for each entry that's dated after it,** averaged over the feed. So that hour can take minutes if it's shuffled, or alternates with other late readings. Merge backlogs by date, or add each in one go.
- **Memory follows the entries that are held now,** and a steady feed needs no more. Any call that discards entries may pause to give memory back, which averages out to a constant for each. Emptying the worst case, with Text payloads, takes about 0.3 seconds.
- **A copy takes time and memory for each entry.** That's half a second for the worst case, with Text payloads.

## What's proved
The compiler proves that these rules hold after any sequence of calls. They cover the readings that the tracker accepted.

**Asking for a high or a low**
- A complete answer is the one that you'd get by keeping every reading, and looking through all those since that time. It has that reading's date and payload, and a tie goes to the newest.
- An answer is incomplete exactly when you ask about a time before the horizon. It then has what a query from the horizon would find.
- If nothing is added and the retention isn't changed, the same query finds the same reading until its `expires_after` has passed, and never after that.

**Adding a reading**
- A reading is refused exactly as "The calls" says, and a refusal changes nothing.
- An accepted reading is told whether it's a record, has a gap or is already beaten, just as that table says. So it's never called a record when an unexpired reading beats it.
- A reading is kept among the highs until it expires or a later one is at least as high, and no longer. An earlier one never discards it, even at the same date. The lows are kept in the same way, and `entry_count` is the total of the two.
- A late reading moves neither the present, the horizon nor `newest`.
- The order of arrival makes no difference to the highs, the lows or what's kept, except among readings of one date. It can still change which readings are refused, and what each is told.

**Changing the retention**
- A change discards just the readings that are older than the new retention, and moves neither the present nor `newest`. Setting the retention that a tracker already has changes nothing.
- A query that was complete, and fits within the new retention, stays complete and finds the same reading. That reading now expires at its date plus the new retention. Any other query is incomplete straight after the change.

**Every call**
- Only `set_retention` changes the retention. Nothing changes the allowance, or moves the present or the horizon back.
- Every call ends, and none panics unless you pass a negative retention or allowance.

The proofs are checked for values of Int, F64, Text, `List<Int>` and `(Int, F64)`, and they assume that memory doesn't run out. Your release proves none of them again for your own types, unless your own claims rely on them.

## What's only tested
- **Cost.** Tests count the work and the bytes that calls take with Ints, to check how they grow as "Cost" describes. They judge the memory that's held by what a copy allocates. The times and the megabytes above are only measured.
- **Other types of value,** such as records, arrays, trees and Decimals. A test releases and runs a program that tracks some. Comparing two very deep trees could run out of stack, which is a panic.
- **The Stet code on this page.** Tests run both examples, and try the fuller one with other readings, with clocks that are ahead and from several cores.
- **The wording of a refusal.**
- **Older programs.** A test checks that one from before there were allowances still compiles and prints the same.

## Working on the package
Check a change with `stet prove --thorough` and `stet test --thorough --scripts`, which also compares the package with a separate model and runs the worst case at its real size. NOTES.md has the rules that must always hold, and lemmas.stet opens with a map of the proofs.

A new `edit self` method has to keep the first rule under "Every call", and can't hide an accepted reading from the proofs. A plain function, or a method that returns a new tracker, isn't held to that. A new method is only proved to end once proved.stet calls it.
