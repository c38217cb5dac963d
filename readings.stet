// Readings, and what it means for one value to beat another.

pub data Reading<Value, Payload = ()> { at: Moment, value: Value, payload: Payload }

pub type Side = high | low

// Whether `value` is strictly more extreme than `other`.
pub fn Side.beats<Value: Ordered>(self, value: Value, other: Value) -> Bool {
  match self {
    :high => value > other
    :low => value < other
  }
}
