// The filter's method, as formulas for claims to use. They're apart from the code in low_pass.stet
// on purpose, so that one slip can't change both.

import math { tau }

// The share of the output that a reading gets, `seconds` after the last one.
pub spec fn share(seconds: F64, cutoff: F64) -> F64 { seconds / (seconds + 1.0 / (tau * cutoff)) }

// The point that's `part` of the way from `from` to `to`, and is never rounded past either.
pub spec fn toward(from: F64, to: F64, part: F64) -> F64 {
  (from + part * (to - from)).clamp(min(from, to), max(from, to))
}

// The same on each axis.
pub spec fn each_toward(from: [F64], to: [F64], part: F64) -> [F64] {
  claim result.size == min(from.size, to.size)
  claim every axis, x in result { identical(x, toward(from[axis], to[axis], part)) }

  range_list(0, min(from.size, to.size)).map(axis => toward(from[axis], to[axis], part))
}

pub spec fn sum_of_squares(vector: [F64]) -> F64 {
  last = vector.last() else return 0.0
  sum_of_squares(vector[..vector.size - 1]) + last * last
}

pub spec fn squares_between(a: [F64], b: [F64]) -> F64 {
  if a.size == 0 or a.size != b.size { return 0.0 }
  last = a.size - 1
  squares_between(a[..last], b[..last]) + (a[last] - b[last]) * (a[last] - b[last])
}

// The cutoff for a pointer that's moving at `speed`.
pub spec fn cutoff(rest_cutoff: F64, gain: F64, speed: F64) -> F64 {
  if gain == 0.0 { rest_cutoff } else { rest_cutoff + gain * speed }
}
