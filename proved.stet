// The laws that users are promised, beyond the claims on each function. They're about smoothing,
// the trail, held readings and calibration, in that order. Their lemmas are in proofs/.

part proofs/rounding, proofs/trail

import math { tau }
import ./low_pass { is_between }
import ./method
import ./samples { Sample }
import ./steady { Dimensions, Estimate, Filter, Jitter, Recording, Settings }

// The samples weren't followed and held in the order that a law is about.
type OtherOrder {}

// Returns the estimates for two readings that are followed one after the other, with or without a
// held one between them. The filter may have had any others before them.
fn two_followed(
  filter: Filter,
  first: Sample,
  held: Sample?,
  second: Sample,
) -> (Estimate, Estimate) {
  var running = copy filter
  before = running.update(first.time, first.reading)
  if held is some(sample) and not running.update(sample.time, sample.reading).is_held {
    fail OtherOrder {}
  }

  after = running.update(second.time, second.reading)
  if before.is_held or after.is_held { fail OtherOrder {} }
  (before, after)
}

spec fn seconds_between(first: Sample, second: Sample) -> F64 {
  (second.time - first.time).float_seconds()
}

spec fn is_in_time(filter: Filter, first: Sample, second: Sample) -> Bool {
  second.time.micros() - first.time.micros() <= filter.settings.max_gap.micros()
}

spec fn speed(estimate: Estimate) -> F64 { method.sum_of_squares(estimate.velocity).sqrt() }

spec fn cutoff(filter: Filter, estimate: Estimate) -> F64 {
  method.cutoff(filter.settings.rest_cutoff, filter.settings.speed_gain, speed(estimate))
}

// Whether smoothing alone would leave the position more than `max_trail` from the second reading.
spec fn needs_pull(
  filter: Filter,
  first: Sample,
  second: Sample,
  before: Estimate,
  after: Estimate,
) -> Bool {
  max_trail = filter.settings.max_trail else return false
  share = method.share(seconds_between(first, second), cutoff(filter, after))
  smoothed = method.each_toward(before.position, second.reading, share)
  method.squares_between(smoothed, second.reading).sqrt() > max_trail
}

// The error bounds are for these cutoffs, whose time constants go from years to under 1 ns.
spec fn is_moderate(hertz: F64) -> Bool { 1e-9 <= hertz <= 1e9 }

// Rounding is allowed for as a share of `size`, which is any bound on the two coordinates.
spec fn is_within(from: F64, to: F64, size: F64) -> Bool {
  1e-20 <= size <= 1e40 and from.abs() <= size and to.abs() <= size
}

// The share of the way to a reading that a first-order low-pass filter has left after one sample.
spec fn share_left(seconds: F64, hertz: F64) -> F64 { 1.0 / (1.0 + tau * hertz * seconds) }

// The pointer never sticks. It gets at least as near to a followed reading as the rest cutoff takes
// it.
pub proof fn never_sticks(
  filter: Filter,
  first: Sample,
  held: Sample?,
  second: Sample,
  axis: Size,
  size: F64,
) {
  require axis < filter.dimensions, is_moderate(filter.settings.rest_cutoff)

  claim if two_followed(filter, first, held, second) returns (before, after) {
    from = before.position[axis]
    to = second.reading[axis]
    left = share_left(seconds_between(first, second), filter.settings.rest_cutoff)
    if is_within(from, to, size) {
      (to - after.position[axis]).abs() <= (to - from).abs() * left + 1e-13 * size
    }
  }

  if two_followed(filter, first, held, second) returns (before, after) {
    from = before.position[axis]
    to = second.reading[axis]
    seconds = seconds_between(first, second)
    prove 1e-6 <= seconds <= 1e13
    if is_within(from, to, size) and not is_in_time(filter, first, second) {
      prove after.position[axis] == to
      has_arrived(from, to, size, seconds, filter.settings.rest_cutoff, after.position[axis])
    } else if is_within(from, to, size) {
      prove speed(after) >= 0.0 by { squares_are_positive(after.velocity) }
      prove filter.settings.rest_cutoff <= cutoff(filter, after)
      smoothed = method.toward(from, to, method.share(seconds, cutoff(filter, after)))
      prove is_between(after.position[axis], smoothed, to)
      between_is_nearer(after.position[axis], smoothed, to)
      gets_nearer(from, to, size, seconds, filter.settings.rest_cutoff, cutoff(filter, after))
    }
  }
}

// Jitter never gets straight through. Within the gap limit, the output stays behind a followed
// reading by the share that its cutoff leaves, unless that's further than `max_trail`.
pub proof fn smooths(
  filter: Filter,
  first: Sample,
  held: Sample?,
  second: Sample,
  axis: Size,
  size: F64,
) {
  require axis < filter.dimensions, is_in_time(filter, first, second)

  claim if two_followed(filter, first, held, second) returns (before, after) {
    from = before.position[axis]
    to = second.reading[axis]
    left = share_left(seconds_between(first, second), cutoff(filter, after))
    if is_within(from, to, size)
        and is_moderate(cutoff(filter, after))
        and not needs_pull(filter, first, second, before, after) {
      (to - after.position[axis] - (to - from) * left).abs() <= 1e-13 * size
    }
  }

  if two_followed(filter, first, held, second) returns (before, after) {
    from = before.position[axis]
    to = second.reading[axis]
    if is_within(from, to, size)
        and is_moderate(cutoff(filter, after))
        and not needs_pull(filter, first, second, before, after) {
      seconds = seconds_between(first, second)
      prove 1e-6 <= seconds <= 1e13
      prove identical(
        after.position[axis],
        method.toward(from, to, method.share(seconds, cutoff(filter, after))),
      )
      stays_behind(from, to, size, seconds, cutoff(filter, after))
    }
  }
}

// Moving faster never gives a reading a smaller share of the output.
pub proof fn faster_is_smoothed_less(settings: Settings, seconds: F64, slow: F64, fast: F64) {
  require 1e-6 <= seconds <= 1e13, 0.0 <= slow <= fast

  claim method.share(seconds, method.cutoff(settings.rest_cutoff, settings.speed_gain, slow))
    <= method.share(seconds, method.cutoff(settings.rest_cutoff, settings.speed_gain, fast))

  share_rises(
    seconds,
    method.cutoff(settings.rest_cutoff, settings.speed_gain, slow),
    method.cutoff(settings.rest_cutoff, settings.speed_gain, fast),
  )
}

// The pointer never trails a followed reading by more than `max_trail`, whatever came before and
// whenever that was set. Rounding is allowed for as a share of `size`, which is any bound on
// `max_trail` and the new reading's coordinates.
pub fn never_trails_further(filter: Filter, sample: Sample, max_trail: F64, size: F64) -> Estimate {
  proved require filter.settings.max_trail is some(limit) and identical(F64(limit), max_trail)
  proved require is_in_scale(max_trail, size) and is_inside(sample.reading, size)
  proved require filter.dimensions <= 1_000_000
  proved require filter.estimate() is not some(before) or is_inside(before.position, 1e20)

  claim if succeeds and not result.is_held {
    is_near_enough(result.position, sample.reading, max_trail, size)
  }

  var running = copy filter
  after = running.update(sample.time, sample.reading)
  if after.is_held { return after }
  if filter.track is some(last)
      and not samples.is_gap(last.time, sample.time, filter.settings.max_gap) {
    prove low_pass.speed(after.velocity) >= 0.0
    proof following_ends_within(after, last, sample, filter.settings, max_trail, size)
  } else {
    proof steady.no_distance(sample.reading)
  }

  after
}

spec fn is_near_enough(position: [F64], reading: [F64], max_trail: F64, size: F64) -> Bool {
  method.squares_between(position, reading).sqrt() <= max_trail + F64(reading.size) * 1e-13 * size
}

spec fn is_inside(point: [F64], size: F64) -> Bool {
  every x in point { x.abs() <= size }
}

// That law is for these sizes, whose squares the prover can follow.
spec fn is_in_scale(max_trail: F64, size: F64) -> Bool { 1e-15 <= max_trail <= size <= 1e20 }

// The pointer never freezes: of two accepted samples in a row, at least one is followed. That's so
// even if the settings change between them, and a refused sample changes nothing.
pub fn never_freezes(filter: Filter, first: Sample, settings: Settings, second: Sample) -> Bool {
  claim if succeeds { result }

  var running = copy filter
  before = running.update(first.time, first.reading)
  running.settings = settings
  after = running.update(second.time, second.reading)
  not (before.is_held and after.is_held)
}

// A held reading leaves no trace. A filter without `max_jump` that's fed only the followed readings
// accepts each one, and gives exactly the same estimate. Each sample may have settings of its own.
pub fn leaves_no_trace(dimensions: Dimensions, steps: [(Settings, Sample)]) -> ProofOnly<Bool> {
  claim succeeds and result

  var filter = Filter.new(dimensions), plain = Filter.new(dimensions)
  spec var agrees = true
  for (settings, sample) in steps {
    invariant agrees and filter.dimensions == plain.dimensions
    invariant identical(filter.track, plain.track) and plain.latest is :near

    filter.settings = settings
    plain.settings = Settings { ..settings, max_jump: none }
    estimate = filter.update(sample.time, sample.reading) catch _ { continue }
    if estimate.is_held { continue }
    expected = plain.update(sample.time, sample.reading)
    spec agrees = agrees and identical(estimate, expected)
  }

  proof_only(agrees)
}

// The recording is only blamed for a jitter that the same call without `max_trail` can't reach, and
// `max_trail` is only blamed for one that it can.
pub proof fn blames_the_cause(recording: Recording, max_jitter: Jitter, base: Settings) {
  spec unlimited = Settings { ..base, max_trail: none }

  claim if recording.calibrate(max_jitter, base) fails :out_of_reach(_) {
    recording.calibrate(max_jitter, unlimited) fails :out_of_reach(_)
  }

  claim if recording.calibrate(max_jitter, base) fails :trail_too_short(_) {
    recording.calibrate(max_jitter, unlimited) succeeds
  }
}
