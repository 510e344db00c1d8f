// Lemmas about the rounding in calibration's search.

part of steady

proof fn correction_raises(jitter: F64, hidden: F64) {
  require jitter >= 0.0, 0.0 <= hidden <= 0.5

  claim jitter <= jitter / (1.0 - hidden).sqrt()
}

// Whether a search that has taken `steps` may try this cutoff. Each step can round it down a
// little.
spec fn is_tried(cutoff: F64, seconds: F64, steps: Int) -> Bool {
  1e-14 <= cutoff <= 1e8 and cutoff >= 10.0 / (tau * seconds) * (1.0 - F64(steps + 1) * 1e-14)
}

spec fn Recording.may_try(self, cutoff: F64, steps: Int) -> Bool {
  is_tried(cutoff, @duration().float_seconds(), steps)
}

// Whether no bisection has rounded the best cutoff down yet.
spec fn Search.best_is_allowed(self) -> Bool { @recording.may_try(@best.settings.rest_cutoff, 0) }

proof fn middle_is_tried(low: F64, high: F64, seconds: F64, steps: Int) {
  require 1e-6 <= seconds <= 1e13, 0 <= steps < 100
  require is_tried(low, seconds, steps), is_tried(high, seconds, steps)

  claim is_tried((low * high).sqrt(), seconds, steps + 1)
  claim is_tried(low, seconds, steps + 1) and is_tried(high, seconds, steps + 1)

  least = 10.0 / (tau * seconds) * (1.0 - F64(steps + 1) * 1e-14)
  prove least * least <= low * high
}

proof fn tried_spans_ten(cutoff: F64, seconds: F64, steps: Int) {
  require 1e-6 <= seconds <= 1e13, 0 <= steps <= 100, is_tried(cutoff, seconds, steps)

  claim spans_ten(seconds, cutoff)
}

proof fn little_is_hidden(cutoff: F64, raised: F64, seconds: F64) {
  require 1e-6 <= seconds <= 1e13,
    1e-14 <= cutoff <= 1e8,
    spans_ten(seconds, cutoff),
    raised >= cutoff

  claim 0.0 <= 2.0 * low_pass.time_constant(raised) / seconds <= 0.5

  prove 0.0 <= low_pass.time_constant(raised) <= low_pass.time_constant(cutoff)
  prove low_pass.time_constant(cutoff) <= 0.11 * seconds
}
