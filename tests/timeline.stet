// The dates of a feed of 100 readings a second. It isn't a .tests file, since test/full_day.stet is
// a program, and uses it too.

pub const interval = 10ms
pub const day_count = 24h / interval

// Readings are numbered from 0.
pub fn time_of(number: Int) -> Moment { Moment.epoch() + number * interval }
