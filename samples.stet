// Says what a sample is, and decides which are accepted.

// This is above every finite F32, and low enough that a squared speed can't overflow an F64.
pub const max_coordinate = 1e40

pub type Dimensions = Size where it >= 1

pub data Sample { time: Duration, reading: List<F64> }

// Why a sample was refused.
pub type Refusal =
  | time_did_not_advance
  | wrong_dimensions
  | bad_coordinate  // It's a NaN, or is further from zero than `max_coordinate`.

Refusal is Shown {
  fn text(self) -> Text {
    match self {
      :time_did_not_advance => "the sample's time isn't later than the last one's"
      :wrong_dimensions => "the sample has the wrong number of coordinates"
      :bad_coordinate => "a coordinate isn't a number from -{max_coordinate} to {max_coordinate}"
    }
  }
}

// Fails unless the sample may follow one that was taken at `last_time`.
pub fn check(time: Duration, reading: [F64], last_time: Duration?, dimensions: Dimensions) {
  if last_time is some(last) and time <= last { fail Refusal.time_did_not_advance }
  if reading.size != dimensions { fail Refusal.wrong_dimensions }
  if not reading.all(x => x.abs() <= max_coordinate) { fail Refusal.bad_coordinate }
}

// Whether more than `limit` passed between two samples.
pub fn is_gap(earlier: Duration, later: Duration, limit: Duration) -> Bool {
  // A difference of Durations is clamped to their range, and one of microseconds is exact.
  later.micros() - earlier.micros() > limit.micros()
}

pub spec fn is_in_range(position: [F64]) -> Bool {
  every x in position { -max_coordinate <= x <= max_coordinate }
}
