// Lemmas about the method's formulas and their rounding.

part of proved

proof fn squares_are_positive(vector: [F64]) {
  require every v in vector { v.is_finite() }

  claim method.sum_of_squares(vector) >= 0.0

  if vector.size > 0 { squares_are_positive(vector[..vector.size - 1]) }
}

proof fn share_rises(seconds: F64, low: F64, high: F64) {
  require 1e-6 <= seconds <= 1e13, 0.0 < low <= high

  claim method.share(seconds, low) <= method.share(seconds, high)
}

proof fn share_is_a_fraction(seconds: F64, hertz: F64) {
  require 1e-6 <= seconds <= 1e13, hertz > 0.0

  claim 0.0 <= method.share(seconds, hertz) <= 1.0
}

proof fn leaves_at_most(from: F64, to: F64, size: F64, part: F64, left: F64) {
  require is_within(from, to, size), 0.0 <= part <= 1.0, 0.0 <= left <= 1.0
  require 1.0 - part <= left + 1e-14

  claim (to - method.toward(from, to, part)).abs() <= (to - from).abs() * left + 1e-13 * size by {
    cases to >= from
  }
}

proof fn leaves_about(from: F64, to: F64, size: F64, part: F64, left: F64) {
  require is_within(from, to, size), 0.0 <= part <= 1.0, 0.0 <= left <= 1.0
  require (1.0 - part - left).abs() <= 2e-15

  claim (to - method.toward(from, to, part) - (to - from) * left).abs() <= 1e-13 * size

  prove (to - method.toward(from, to, part) - (1.0 - part) * (to - from)).abs() <= 1e-14 * size
  prove ((1.0 - part) * (to - from) - (to - from) * left).abs() <= 1e-14 * size
}

proof fn gets_nearer(from: F64, to: F64, size: F64, seconds: F64, low: F64, high: F64) {
  require is_within(from, to, size), 1e-6 <= seconds <= 1e13, is_moderate(low), low <= high

  claim (to - method.toward(from, to, method.share(seconds, high))).abs()
    <= (to - from).abs() * share_left(seconds, low) + 1e-13 * size

  share_rises(seconds, low, high)
  share_is_a_fraction(seconds, high)
  leaves_at_most(from, to, size, method.share(seconds, high), share_left(seconds, low))
}

proof fn between_is_nearer(x: F64, from: F64, to: F64) {
  require from.abs() <= 1e40, to.abs() <= 1e40, is_between(x, from, to)

  claim (to - x).abs() <= (to - from).abs()
}

proof fn stays_behind(from: F64, to: F64, size: F64, seconds: F64, hertz: F64) {
  require is_within(from, to, size), 1e-6 <= seconds <= 1e13, is_moderate(hertz)

  claim (
    to
      - method.toward(from, to, method.share(seconds, hertz))
      - (to - from) * share_left(seconds, hertz)
  ).abs() <= 1e-13 * size

  leaves_about(from, to, size, method.share(seconds, hertz), share_left(seconds, hertz))
}

proof fn has_arrived(from: F64, to: F64, size: F64, seconds: F64, hertz: F64, x: F64) {
  require is_within(from, to, size), 1e-6 <= seconds <= 1e13, is_moderate(hertz), x == to

  claim (to - x).abs() <= (to - from).abs() * share_left(seconds, hertz) + 1e-13 * size
}
