// A monotonic queue: the readings that could still be the extreme on one side, oldest first.
//
// Each reading beats all those behind it, so the extreme since any time is the first reading from
// that time on.
//
// The claims here begin with an `if`, and not a `proved require`. Every user's release would have
// to prove one of those again for its own type of value, and for some types it can't.

import ./lemmas
import ./readings { Reading, Side, Standing }
import ./rules { kept_with, outranks, standing_among, those_outranking, those_since }

// A queue that stays this short keeps its memory, so that a noisy feed doesn't keep asking for it.
const short_size = 256

pub type Queue<Value: Ordered + Copy + Owned, Payload: Copy + Owned> {
  pub readonly side: Side,
  pub readonly readings: Deque<Reading<Value, Payload>>,
  // It's empty except during `insert`, and is only a field so that its memory is reused.
  pub readonly set_aside: Deque<Reading<Value, Payload>> = Deque(),
  // The most entries that it has held since it last gave back memory.
  largest_size: Int = 0,
}

pub spec fn Queue.is_monotonic(self) -> Bool { rules.is_monotonic(@side, @readings.items()) }

pub fn Queue.new(side: Side) -> Queue<Value, Payload> { Queue { side, readings: Deque() } }

// Adds a reading after all those of its date or earlier, and discards any of them that it equals or
// beats. It isn't kept if a later-dated one equals or beats it.
//
// The later-dated ones are set aside meanwhile, so each moves twice however many are discarded.
pub fn Queue.insert(edit self, take reading: Reading<Value, Payload>) -> Standing {
  spec before = old @readings.items()
  spec arrival = old reading
  spec is_valid =
    (old self).is_monotonic() and (old @set_aside).size == 0 and arrival.value == arrival.value

  claim @set_aside.size == 0
  claim if is_valid {
    identical(@readings.items(), kept_with(old @side, before, arrival))
      and result == standing_among(old @side, before, arrival.at, arrival.value)
      and @is_monotonic()
  }

  while @readings.last() is some(last) and last.at > reading.at {
    invariant @readings.size <= before.size
      and identical(@readings.items(), before[..@readings.size])
    invariant if is_valid { identical(@set_aside.items(), before[@readings.size..]) }

    // All that has been set aside is dated after the reading.
    invariant every i in @readings.size..before.size { before[i].at > reading.at }
    decreases @readings.size

    if @readings.pop_back() is some(later) { @set_aside.push_front(later) }
  }

  spec place = @readings.size
  proof if is_valid { lemmas.queue_splits(@side, before, place, arrival) }

  // The first of the later-dated ones beats the rest, so it's the only one to compare with.
  is_beaten = @set_aside.first() is some(next) and @side.beats(next.value, reading.value)
  standing = @push(reading)

  // This discards the new reading again, if one of these equals or beats it.
  while @set_aside.pop_front() is some(later) {
    invariant if is_valid {
      @set_aside.size <= before.size - place
        and identical(@set_aside.items(), before[before.size - @set_aside.size..])
        and identical(
          @readings.items(),
          kept_with(@side, before[..before.size - @set_aside.size], arrival),
        )
        and @is_monotonic()
    }

    decreases @set_aside.size

    proof if is_valid {
      lemmas.kept_with_one_more(@side, before, before.size - @set_aside.size - 1, arrival)
    }

    _ = @push(later)
  }

  if is_beaten { :already_beaten } else { standing }
}

// Adds the newest reading, and discards those that it equals or beats. It's inline so that
// `insert`'s calls of it don't slow the readings that come in order.
pub inline fn Queue.push(edit self, take reading: Reading<Value, Payload>) -> Standing {
  spec before = old @readings.items()
  spec survivors = those_outranking(old @side, before, (old reading).value)
  spec belongs_at_back = (old self).is_monotonic()
    and (old reading).value == (old reading).value
    and every kept in before { kept.at <= (old reading).at }

  claim if belongs_at_back {
    identical(@readings.items(), survivors + [old reading])
      and result == standing_among(old @side, before, (old reading).at, (old reading).value)
      and @is_monotonic()
  }

  if @readings.last() is some(last) and not @side.beats(last.value, reading.value) {
    // The first one that's discarded is left to be overwritten, which saves a pop and a push.
    while @readings.get(@readings.size - 2) is some(previous)
        and not @side.beats(previous.value, reading.value) {
      invariant 0 < @readings.size <= before.size
        and identical(@readings.items(), before[..@readings.size])

      // The reading equals or beats the last entry, and all that have been popped.
      invariant every i in @readings.size - 1..before.size {
        not outranks(@side, before[i].value, reading.value)
      }

      decreases @readings.size

      @readings.pop_back()
    }

    proof if belongs_at_back {
      lemmas.survivors_are_a_prefix(@side, before, @readings.size - 1, reading.value)
    }

    standing = standing_behind(@readings.get(@readings.size - 2)?.at, reading.at)
    @readings.set(@readings.size - 1, reading)
    @give_back_memory()
    standing
  } else {
    standing = standing_behind(@readings.last()?.at, reading.at)
    @readings.push_back(reading)
    @largest_size = max(@largest_size, @readings.size)
    standing
  }
}

fn standing_behind(winner_at: Moment?, at: Moment) -> Standing {
  if winner_at is some(earlier) { :gap(at - earlier) } else { :record }
}

pub fn Queue.discard_before(edit self, horizon: Moment) {
  spec before = old @readings.items()

  claim if (old self).is_monotonic() {
    identical(@readings.items(), those_since(before, horizon)) and @is_monotonic()
  }

  while @readings.first() is some(first) and first.at < horizon {
    invariant @readings.size <= before.size
      and identical(@readings.items(), before[before.size - @readings.size..])
    invariant every i in 0..before.size - @readings.size { before[i].at < horizon }
    decreases @readings.size

    @readings.pop_front()
    @give_back_memory()
  }
}

// Frees the spare memory once three quarters of the entries have gone. That takes time for the
// whole allocation, which then comes to a constant for each entry that went.
fn Queue.give_back_memory(edit self) {
  size = @readings.size + @set_aside.size
  if @largest_size > short_size and size < @largest_size / 4 {
    @readings.shrink_to_fit()
    @set_aside.shrink_to_fit()
    @largest_size = size
  }
}

pub fn Queue.extreme_since(self, since: Moment) -> read Reading<Value, Payload>? {
  claim if @is_monotonic() {
    identical(result, those_since(@readings.items(), since).first())
  }

  @readings.get(@readings.size.partition_point(i => @readings[i].at < since))
}
