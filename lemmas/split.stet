// A queue's two parts, and why a call can work on one of them at a time.

part of lemmas

spec fn is_ahead_of<Value: Ordered, Payload>(
  side: Side,
  earlier: [Reading<Value, Payload>],
  later: [Reading<Value, Payload>],
) -> Bool {
  every first in earlier {
    every second in later {
      first.at <= second.at and outranks(side, first.value, second.value)
    }
  }
}

// Each part of a queue is a queue, and the earlier one's entries beat the later one's.
proof fn parts_are_monotonic<Value: Ordered + Copy, Payload: Copy>(
  side: Side,
  earlier: [Reading<Value, Payload>],
  later: [Reading<Value, Payload>],
) {
  require is_monotonic(side, earlier + later)
  claim is_monotonic(side, earlier) and is_monotonic(side, later)
  claim is_ahead_of(side, earlier, later)
}

proof fn joined_is_monotonic<Value: Ordered + Copy, Payload: Copy>(
  side: Side,
  earlier: [Reading<Value, Payload>],
  later: [Reading<Value, Payload>],
) {
  require is_monotonic(side, earlier), is_monotonic(side, later), is_ahead_of(side, earlier, later)
  claim is_monotonic(side, earlier + later)
}

// If one entry of a queue beats a value, so do all those ahead of it.
pub proof fn survivors_are_a_prefix<Value: Ordered + Copy, Payload: Copy>(
  side: Side,
  kept: [Reading<Value, Payload>],
  count: Int,
  value: Value,
) {
  require is_monotonic(side, kept), value == value, 0 <= count <= kept.size
  require count == 0 or outranks(side, kept[count - 1].value, value)
  require every i in count..kept.size { not outranks(side, kept[i].value, value) }
  claim identical(those_outranking(side, kept, value), kept[..count])

  prove every i in 0..count { outranks(side, kept[i].value, value) } by {
    // Citing the law spares a search for it in each type of value.
    order_laws(side, kept[i].value, kept[count - 1].value, value)
  }
}

// Each part of a queue can be searched, or trimmed, by itself.
pub proof fn parts_since<Value: Ordered + Copy, Payload: Copy>(
  side: Side,
  earlier: [Reading<Value, Payload>],
  later: [Reading<Value, Payload>],
  since: Moment,
) {
  spec kept = earlier + later

  require is_monotonic(side, kept)

  claim is_series(earlier) and is_series(later)
  claim identical(those_since(kept, since), those_since(earlier, since) + those_since(later, since))
  claim is_monotonic(side, those_since(kept, since))

  parts_are_monotonic(side, earlier, later)
}

// An arrival that's dated between the parts only has to be compared with the first of the later
// one. If it beats that, it goes on the back of the earlier part. If not, it changes nothing.
pub proof fn arrival_between<Value: Ordered + Copy, Payload: Copy>(
  side: Side,
  earlier: [Reading<Value, Payload>],
  later: [Reading<Value, Payload>],
  arrival: Reading<Value, Payload>,
) {
  spec kept = earlier + later
  spec survivors = those_outranking(side, earlier, arrival.value)
  spec is_kept = later.size == 0 or outranks(side, arrival.value, later[0].value)
  spec is_beaten = later.size > 0 and outranks(side, later[0].value, arrival.value)

  require is_monotonic(side, kept), arrival.value == arrival.value
  require earlier.size == 0 or kept[earlier.size - 1].at <= arrival.at
  require later.size == 0 or kept[earlier.size].at > arrival.at

  claim is_monotonic(side, earlier) and every entry in earlier { entry.at <= arrival.at }
  claim if not is_kept { identical(survivors, earlier) }
  claim identical(
    kept_with(side, kept, arrival),
    if is_kept { survivors + [arrival] + later } else { kept },
  )
  claim if is_kept and is_monotonic(side, survivors + [arrival]) {
    is_monotonic(side, survivors + [arrival] + later)
  }

  claim standing_among(side, kept, arrival.at, arrival.value)
    == if is_beaten {
      :already_beaten
    } else {
      standing_among(side, earlier, arrival.at, arrival.value)
    }

  parts_are_monotonic(side, earlier, later)
  prove every entry in earlier { entry.at <= arrival.at }
  prove every entry in later { entry.at > arrival.at }
  prove identical(those_until(kept, arrival.at), earlier)
  prove identical(those_after(kept, arrival.at), later)
  prove identical(
    those_outranking(side, kept, arrival.value),
    survivors + those_outranking(side, later, arrival.value),
  )
  prove every i in 0..later.size {
    (if is_kept { outranks(side, arrival.value, later[i].value) })
      and if not is_beaten { not outranks(side, later[i].value, arrival.value) }
  } by {
    order_laws(side, arrival.value, later[0].value, later[i].value)
    order_laws(side, later[0].value, later[i].value, arrival.value)
  }

  if not is_kept {
    prove every entry in earlier { outranks(side, entry.value, arrival.value) } by {
      order_laws(side, entry.value, arrival.value, later[0].value)
    }
  } else if is_monotonic(side, survivors + [arrival]) {
    prove is_ahead_of(side, survivors, later)
    joined_is_monotonic(side, survivors + [arrival], later)
  }
}

// The newest reading leaves the earlier part alone, if the first of the later one beats it.
pub proof fn arrival_behind<Value: Ordered + Copy, Payload: Copy>(
  side: Side,
  earlier: [Reading<Value, Payload>],
  later: [Reading<Value, Payload>],
  arrival: Reading<Value, Payload>,
) {
  spec kept = earlier + later
  spec survivors = those_outranking(side, later, arrival.value)

  require belongs_at_back(side, kept, arrival)
  require later.size > 0 and outranks(side, later[0].value, arrival.value)

  claim is_monotonic(side, later) and every entry in later { entry.at <= arrival.at }
  claim identical(those_outranking(side, kept, arrival.value), earlier + survivors)
  claim if is_monotonic(side, survivors + [arrival]) {
    is_monotonic(side, earlier + (survivors + [arrival]))
  }

  claim standing_among(side, kept, arrival.at, arrival.value)
    == standing_among(side, later, arrival.at, arrival.value)

  prove identical(those_outranking(side, earlier, arrival.value), earlier)
}
