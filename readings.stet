// Readings, and what it means for one value to beat another.

pub data Reading<Value, Payload = ()> { at: Moment, value: Value, payload: Payload }

pub type Side = high | low

// How a new reading compares with the others, on one side. An equal value doesn't beat it.
pub type Standing =
  // It came late, and a later-dated reading beats it.
  | already_beaten
  // The time back from its own date to the latest unexpired reading that beats it.
  | gap(Duration)
  // No unexpired reading of any date beats it.
  | record

// Whether `value` is strictly more extreme than `other`.
pub fn Side.beats<Value: Ordered>(self, value: Value, other: Value) -> Bool {
  match self {
    :high => value > other
    :low => value < other
  }
}
