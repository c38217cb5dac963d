// A monotonic queue: the readings that could still be the extreme on one side, oldest first.
//
// Each reading beats all those behind it, so the extreme since any time is the first reading from
// that time on.
//
// The claims here begin with an `if`, and not a `proved require`. Every user's release would have
// to prove one of those again for its own type of value, and for some types it can't.

import ./lemmas
import ./readings { Reading, Side, Standing }
import ./rules {
  belongs_at_back, kept_with, outranks, standing_among, those_outranking, those_since,
}

// A queue that stays this short keeps its memory, so that a noisy feed doesn't keep asking for it.
const short_size = 256

// Its entries are in two parts, split where the last late reading went. A late reading goes on the
// back of `earlier`, and a live one, which is any that isn't late, on the back of the whole queue.
//
// That's what makes a catch-up cheap. Its first reading moves all the later-dated entries into
// `later`. Each of the next only moves back those that it passes, so an entry moves twice in the
// whole catch-up, and not twice for each late reading.
//
// The split can't stay for good. A steady feed would drain `earlier` and grow `later`, which would
// need new memory. But a join moves all of `later`, and the next late reading would move it all
// again. So if `later` has n entries, the queue waits for n live readings in a row before it joins
// the parts. Joining and splitting again then come to a few moves for each of those readings.
pub type Queue<Value: Ordered + Copy + Owned, Payload: Copy + Owned> {
  pub readonly side: Side,
  earlier: Deque<Reading<Value, Payload>> = Deque(),
  // It's empty while the queue isn't split.
  later: Deque<Reading<Value, Payload>> = Deque(),
  // How many more live readings `later` takes before the parts are joined. Each late reading starts
  // the count again.
  pushes_until_join: Size = 0,
  // The most entries that it has held since it last gave back memory.
  largest_size: Int = 0,
}

pub spec fn Queue.items(self) -> [Reading<Value, Payload>] { @earlier.items() + @later.items() }

pub spec fn Queue.is_monotonic(self) -> Bool { rules.is_monotonic(@side, @items()) }

pub fn Queue.new(side: Side) -> Queue<Value, Payload> { Queue { side } }

pub fn Queue.entry_count(self) -> Int { @earlier.size + @later.size }

// Adds a late reading after all those of its date or earlier, and discards any of them that it
// equals or beats. It isn't kept if a later-dated one equals or beats it.
pub fn Queue.insert_late(edit self, take reading: Reading<Value, Payload>) -> Standing {
  spec before = old @items()
  spec arrival = old reading
  spec is_valid = (old self).is_monotonic() and arrival.value == arrival.value

  claim if is_valid {
    identical(@items(), kept_with(old @side, before, arrival))
      and result == standing_among(old @side, before, arrival.at, arrival.value)
      and @is_monotonic()
  }

  @split_after(reading.at)
  proof if is_valid {
    lemmas.arrival_between(@side, @earlier.items(), @later.items(), arrival)
  }

  @postpone_join()

  // The first of the later-dated ones beats the rest, so it's the only one to compare with.
  if @later.first() is some(next) and not @side.beats(reading.value, next.value) {
    if @side.beats(next.value, reading.value) { return :already_beaten }
    return standing_behind(@earlier.last()?.at, reading.at)
  }

  standing = push_onto(edit @earlier, @side, reading)
  @fit_memory()
  standing
}

// Adds the newest reading, and discards those that it equals or beats.
pub inline fn Queue.push(edit self, take reading: Reading<Value, Payload>) -> Standing {
  spec before = old @items()
  spec arrival = old reading
  spec is_valid = belongs_at_back(old @side, before, arrival)

  claim if is_valid {
    identical(@items(), those_outranking(old @side, before, arrival.value) + [arrival])
      and result == standing_among(old @side, before, arrival.at, arrival.value)
      and @is_monotonic()
  }

  @join_if_due(reading.value)
  proof if is_valid and @later.size > 0 {
    lemmas.arrival_behind(@side, @earlier.items(), @later.items(), arrival)
  }

  edit back = if @later.is_empty() { @earlier } else { @later }
  standing = push_onto(edit back, @side, reading)
  @fit_memory()
  standing
}

// Moves the split, so that `later` has just the entries that are dated after `at`.
fn Queue.split_after(edit self, at: Moment) {
  spec before = old @items()

  claim identical(@items(), before)
  claim if (old self).is_monotonic() {
    (@earlier.size == 0 or before[@earlier.size - 1].at <= at)
      and (@later.size == 0 or before[@earlier.size].at > at)
  }

  while @earlier.last() is some(last) and last.at > at {
    invariant identical(@items(), before)
    decreases @earlier.size

    if @earlier.pop_back() is some(entry) { @later.push_front(entry) }
  }

  while @later.first() is some(first) and first.at <= at {
    decreases @later.size

    if @later.pop_front() is some(entry) { @earlier.push_back(entry) }
  }
}

// Keeps the queue split for as many live readings as `later` has entries.
inline fn Queue.postpone_join(edit self) {
  live_count = @later.size
  @pushes_until_join = live_count

  // Each of those may add an entry to `later`. Making room now spares them from asking for memory.
  @later.reserve(live_count)
}

// Gets the queue ready for a live reading of this value, which then only has one part to change.
inline fn Queue.join_if_due(edit self, value: Value) {
  first = @later.first() else return

  // A reading that equals or beats `first` may discard from `earlier` too, so it can't wait. That
  // join is cheap, since it only moves entries that are about to go.
  can_wait = @pushes_until_join > 0 and @side.beats(first.value, value)
  if can_wait { @pushes_until_join -= 1 } else { @join() }
}

// Moves every entry into `earlier`.
fn Queue.join(edit self) {
  claim identical(@earlier.items(), old @items()) and @later.size == 0

  while @later.pop_front() is some(entry) {
    invariant identical(@items(), old @items())
    decreases @later.size

    @earlier.push_back(entry)
  }
}

// Does what `Queue.push` does, within one part. It's inline to keep a feed that's in order fast.
inline fn push_onto<Value: Ordered + Copy + Owned, Payload: Copy + Owned>(
  edit entries: Deque<Reading<Value, Payload>>,
  side: Side,
  take reading: Reading<Value, Payload>,
) -> Standing {
  spec before = old entries.items()
  spec survivors = those_outranking(side, before, (old reading).value)
  spec is_valid = belongs_at_back(side, before, old reading)

  claim if is_valid {
    identical(entries.items(), survivors + [old reading])
      and result == standing_among(side, before, (old reading).at, (old reading).value)
      and rules.is_monotonic(side, entries.items())
  }

  if entries.last() is some(last) and not side.beats(last.value, reading.value) {
    // The first one that's discarded is left to be overwritten, which saves a pop and a push.
    while entries.get(entries.size - 2) is some(previous)
        and not side.beats(previous.value, reading.value) {
      invariant 0 < entries.size <= before.size
        and identical(entries.items(), before[..entries.size])

      // The reading equals or beats the last entry, and all that have been popped.
      invariant every i in entries.size - 1..before.size {
        not outranks(side, before[i].value, reading.value)
      }

      decreases entries.size

      entries.pop_back()
    }

    proof if is_valid {
      lemmas.survivors_are_a_prefix(side, before, entries.size - 1, reading.value)
    }

    standing = standing_behind(entries.get(entries.size - 2)?.at, reading.at)
    entries.set(entries.size - 1, reading)
    standing
  } else {
    standing = standing_behind(entries.last()?.at, reading.at)
    entries.push_back(reading)
    standing
  }
}

fn standing_behind(winner_at: Moment?, at: Moment) -> Standing {
  if winner_at is some(earlier) { :gap(at - earlier) } else { :record }
}

pub inline fn Queue.discard_before(edit self, horizon: Moment) {
  claim if (old self).is_monotonic() {
    identical(@items(), those_since(old @items(), horizon)) and @is_monotonic()
  }

  proof if @is_monotonic() {
    lemmas.parts_since(@side, @earlier.items(), @later.items(), horizon)
  }

  // This check is only for speed. Every add comes here, and one with nothing to expire then looks
  // at a single entry.
  if (@earlier.first() else @later.first()) is some(first) and first.at < horizon {
    drop_before(edit @earlier, horizon)
    drop_before(edit @later, horizon)
    @fit_memory()
  }
}

inline fn drop_before<Value: Ordered + Copy + Owned, Payload: Copy + Owned>(
  edit entries: Deque<Reading<Value, Payload>>,
  horizon: Moment,
) {
  spec before = old entries.items()

  claim if rules.is_series(before) { identical(entries.items(), those_since(before, horizon)) }

  while entries.first() is some(first) and first.at < horizon {
    invariant entries.size <= before.size
      and identical(entries.items(), before[before.size - entries.size..])
    invariant every i in 0..before.size - entries.size { before[i].at < horizon }
    decreases entries.size

    entries.pop_front()
  }
}

// Keeps the queue's memory in proportion to its entries. Call it whenever their number changes.
inline fn Queue.fit_memory(edit self) {
  claim identical(@items(), old @items())

  size = @entry_count()
  if size > @largest_size {
    @largest_size = size
  } else if @largest_size > short_size and size < @largest_size / 4 {
    // This takes time for the whole allocation. Three quarters of the entries have gone, so that
    // comes to a constant for each of them.
    @give_back_memory()
  }
}

inline fn Queue.give_back_memory(edit self) {
  claim identical(@items(), old @items())

  // Shrinking takes away the room that `postpone_join` made. If the queue stayed split, the next
  // live reading would have to ask for memory, even in a steady feed.
  @join()
  @earlier.shrink_to_fit()
  @later.shrink_to_fit()
  @largest_size = @entry_count()
}

pub fn Queue.extreme_since(self, since: Moment) -> read Reading<Value, Payload>? {
  claim if @is_monotonic() { identical(result, those_since(@items(), since).first()) }

  first_since(@earlier, since) else first_since(@later, since)
}

fn first_since<Value: Ordered + Copy + Owned, Payload: Copy + Owned>(
  entries: Deque<Reading<Value, Payload>>,
  since: Moment,
) -> read Reading<Value, Payload>? {
  claim if rules.is_series(entries.items()) {
    identical(result, those_since(entries.items(), since).first())
  }

  entries.get(entries.size.partition_point(i => entries[i].at < since))
}
