// Chooses which cutoffs to try, and which trial to suggest.

part of steady

// A recording says little about a filter unless it lasts for this many of its time constants.
const time_constants_needed = 10.0

// The least smoothing that's suggested has a time constant of this share of the shortest
// interval between samples.
const least_time_constant = 0.01

// Each cutoff that's tried is this share of the last, until one is steady enough.
const cutoff_step = 0.9

// This many halvings of that step find the cutoff to about six digits.
const search_steps = 18

// Returns the trial with the least lag that's steady enough, or the steadiest if none is.
fn Recording.search(self, max_jitter: Jitter, rest: Rest, base: Settings) -> Calibration {
  proved require @samples.size >= 2 and @is_point(rest.center)

  claim result.wild_readings == rest.wild_readings
  claim result.jitter.is_nan() or @replay(rest.center, result.settings).jitter <= result.jitter
  claim spans_ten(@duration().float_seconds(), result.settings.rest_cutoff)
  claim suits(result.settings, rest.speeds) and keeps_others(result.settings, base)

  seconds = @duration().float_seconds()
  highest = low_pass.cutoff_for(@shortest_interval().float_seconds() * least_time_constant)
  lowest = low_pass.cutoff_for(seconds / time_constants_needed)
  proof ends_are_tried(@shortest_interval().float_seconds(), seconds)

  // Without this step before each trial, the prover needs its longer search.
  proof tried_spans_ten(highest, seconds, 0)
  var best = @try_cutoff(highest, rest, base)
  if best.jitter <= max_jitter { return best }

  // More smoothing isn't always steadier. It stops averaging a batch of samples, for one. So step
  // down to the first cutoff that's steady enough.
  var cutoff = highest
  while not (best.jitter <= max_jitter) and cutoff > lowest {
    // The prover can find this by itself, but takes a minute longer.
    invariant suits(best.settings, rest.speeds) and keeps_others(best.settings, base)
    invariant is_tried(cutoff, seconds, 0) and is_tried(best.settings.rest_cutoff, seconds, 0)

    cutoff = max(cutoff_step * cutoff, lowest)
    proof tried_spans_ten(cutoff, seconds, 0)
    trial = @try_cutoff(cutoff, rest, base)
    if trial.jitter < best.jitter { best = trial }
  }

  // Those steps may have passed over a dip. Finding the steadiest doesn't depend on `max_jitter`,
  // so a second call that asks for its jitter succeeds.
  survey = @survey(rest, base)
  if not (best.jitter <= max_jitter) {
    dip = survey.steadiest(Span { low: lowest, high: highest }, best.jitter) else return best
    proof tried_spans_ten(dip, seconds, 0)
    trial = @try_cutoff(dip, rest, base)
    if trial.jitter < best.jitter { best = trial }
    if not (best.jitter <= max_jitter) { return best }
  }

  quicker = Span { low: best.settings.rest_cutoff, high: highest }
  if survey.first_under(quicker, max_jitter) is some(dip) {
    proof tried_spans_ten(dip, seconds, 0)
    trial = @try_cutoff(dip, rest, base)
    if trial.jitter <= max_jitter { best = trial }
  }

  // Bisect the step above, to remove the smoothing that isn't needed.
  var low: F64 = best.settings.rest_cutoff, high = min(low / cutoff_step, highest)
  for step in 0..search_steps {
    // Neither end goes below the lowest cutoff by more than rounding.
    invariant is_tried(low, seconds, step) and is_tried(high, seconds, step)
    invariant keeps_others(best.settings, base)

    middle = (low * high).sqrt()
    proof middle_is_tried(low, high, seconds, step)
    proof tried_spans_ten(middle, seconds, step + 1)
    trial = @try_cutoff(middle, rest, base)
    if trial.jitter <= max_jitter {
      best = trial
      low = middle
    } else {
      high = middle
    }
  }

  best
}
