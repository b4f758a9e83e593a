// The exercise's own clock, which has nothing to do with the real one.

// Milliseconds since the exercise began.
pub type Millis = Int

pub const minute = 60_000
pub const hour = 60 * minute

// The clock stops at a hundred years, so that adding to a time can't overflow.
pub const end_of_time = 100 * 365 * 24 * hour

pub fn to_minutes(time: Millis) -> F64 { F64(time) / F64(minute) }

pub fn from_minutes(minutes: F64) -> Millis {
  claim result > 0

  nearest_millis(minutes * F64(minute))
}

// Rounds to the nearest millisecond, but never to 0, so that an effect comes after its cause.
pub fn nearest_millis(exact: F64) -> Millis {
  claim result > 0

  millis = exact.round().to_int() else panic("a speed is never close to zero")
  max(millis, 1)
}
