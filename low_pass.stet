// The arithmetic of a first-order low-pass filter whose samples come at uneven intervals.

import math { tau }
import ./method
import ./samples { is_in_range }

// Returns how many seconds a filter with this cutoff trails behind steady movement.
pub fn time_constant(cutoff: F64) -> F64 { 1.0 / (tau * cutoff) }

// Returns the cutoff that has this time constant.
pub fn cutoff_for(seconds: F64) -> F64 { 1.0 / (tau * seconds) }

// Returns the share of the output that a new reading gets, `seconds` after the last one.
//
// With this formula, steady movement is delayed by exactly the time constant, whatever the
// intervals are. With the exponential one, the delay would depend on the sample rate.
pub fn weight(seconds: F64, cutoff: F64) -> F64 { seconds / (seconds + time_constant(cutoff)) }

// Moves each coordinate of `position` toward the reading's, by the share `weight`.
pub fn smooth(edit position: [F64], reading: [F64], weight: F64) {
  proved require position.size == reading.size and 0.0 <= weight <= 1.0
  proved require is_in_range(position) and is_in_range(reading)

  claim every axis, x in position { is_between(x, (old position)[axis], reading[axis]) }
  claim is_in_range(position)
  claim every axis, x in position {
    identical(x, method.toward((old position)[axis], reading[axis], weight))
  }

  for axis, x in reading { position[axis] = blend(position[axis], x, weight) }
}

// Moves `position` straight toward the reading, until the share `kept` of the way is left.
//
// This measures from the reading. Measuring from the position, as `smooth` does, could round away
// all that's left of a very long way.
pub fn pull(edit position: [F64], reading: [F64], kept: F64) {
  proved require position.size == reading.size and 0.0 <= kept <= 1.0
  proved require is_in_range(position) and is_in_range(reading)

  claim every axis, x in position { is_between(x, (old position)[axis], reading[axis]) }
  claim is_in_range(position)
  claim every axis, x in position {
    identical(x, method.toward(reading[axis], (old position)[axis], kept))
  }

  for axis, x in reading { position[axis] = blend(x, position[axis], kept) }
}

// Moves `velocity` toward that of a step between two readings, which took `seconds`.
//
// The step starts at the last reading. Starting it at the last output, as the 1€ filter does, would
// count the lag as movement, and overstate the velocity.
pub fn smooth_velocity(edit velocity: [F64], from: [F64], to: [F64], seconds: F64, cutoff: F64) {
  proved require from.size == velocity.size and to.size == velocity.size
  proved require is_bounded(velocity) and is_in_range(from) and is_in_range(to)
  proved require 1e-6 <= seconds <= 1e13 and cutoff > 0.0

  claim is_bounded(velocity)
  claim every axis, v in velocity {
    identical(
      v,
      method.toward(
        (old velocity)[axis],
        (to[axis] - from[axis]) / seconds,
        method.share(seconds, cutoff),
      ),
    )
  }

  share = weight(seconds, cutoff)
  for axis, x in to {
    velocity[axis] = blend(velocity[axis], (x - from[axis]) / seconds, share)
  }
}

pub fn speed(velocity: [F64]) -> F64 {
  proved require is_bounded(velocity)

  claim result >= 0.0
  claim identical(result, method.sum_of_squares(velocity).sqrt())

  var squares = 0.0
  for axis, v in velocity {
    invariant squares >= 0.0
    invariant identical(squares, method.sum_of_squares(velocity[..axis]))

    squares += v * v
  }

  squares.sqrt()
}

pub fn squared_distance(a: [F64], b: [F64]) -> F64 {
  require a.size == b.size

  claim identical(result, method.squares_between(a, b))

  var total = 0.0
  for axis, x in a { total += (x - b[axis]) * (x - b[axis]) }
  total
}

// Moves from `previous` toward `next` by the share `weight`.
fn blend(previous: F64, next: F64, weight: F64) -> F64 {
  proved require previous.abs() <= 1e50 and next.abs() <= 1e50 and 0.0 <= weight <= 1.0

  claim is_between(result, previous, next)
  claim identical(result, method.toward(previous, next, weight))

  // When the weight is near 1, rounding can carry the sum just past `next`.
  (previous + weight * (next - previous)).clamp(min(previous, next), max(previous, next))
}

pub spec fn is_between(x: F64, a: F64, b: F64) -> Bool { a <= x <= b or b <= x <= a }

// Crossing the whole range of coordinates in a microsecond is slower than this.
pub spec fn is_bounded(velocity: [F64]) -> Bool {
  every v in velocity { v.abs() <= 1e47 }
}
