// Chooses which cutoffs to try, and which trial to suggest.
//
// A higher cutoff lags less, so the search wants the highest that's steady enough. More smoothing
// isn't always steadier, since it stops averaging a batch of samples, for one. So a bisection alone
// won't do.

part of steady

// A recording says little about a filter unless it lasts for this many of its time constants.
const time_constants_needed = 10.0

// The least smoothing that's suggested has a time constant of this share of the shortest
// interval between samples.
const least_time_constant = 0.01

// Each cutoff that's tried is this share of the last, until one is steady enough.
const cutoff_step = 0.9

// This many halvings of that step find the cutoff to about six digits.
const search_steps = 18

// Returns the trial with the least lag that's steady enough, or the steadiest if none is.
fn Recording.search(self, max_jitter: Jitter, rest: Rest, base: Settings) -> Calibration {
  proved require @samples.size >= 2 and @is_point(rest.center)

  claim result.wild_readings == rest.wild_readings
  claim result.jitter.is_nan() or @replay(rest.center, result.settings).jitter <= result.jitter
  claim spans_ten(@duration().float_seconds(), result.settings.rest_cutoff)
  claim suits(result.settings, rest.speeds) and keeps_others(result.settings, base)

  // A pointer that's already steady enough gets the least smoothing that's allowed.
  allowed = @allowed_cutoffs()
  lightest = @try_cutoff(allowed.high, rest, base)
  if lightest.jitter <= max_jitter { return lightest }

  var search = Search { recording: self, rest, base, max_jitter, allowed, best: lightest }
  survey = @survey(rest, base)
  search.step_down()
  if not search.is_steady_enough() { search.find_steadiest(survey) }
  if search.is_steady_enough() {
    search.find_quicker(survey)
    search.bisect()
  }

  search.best
}

fn Recording.allowed_cutoffs(self) -> Span {
  proved require @samples.size >= 2

  claim @may_try(result.low, 0) and @may_try(result.high, 0)

  seconds = @duration().float_seconds()
  shortest = @shortest_interval().float_seconds()
  Span {
    low: low_pass.cutoff_for(seconds / time_constants_needed),
    high: low_pass.cutoff_for(shortest * least_time_constant),
  }
}

// A search that's under way. `best` is always a real trial, and only `consider` changes it.
type Search {
  recording: read Recording,
  rest: read Rest,
  base: Settings,
  max_jitter: Jitter,
  allowed: Span,
  best: Calibration,
}
  claim @recording.samples.size >= 2 and @recording.is_point(@rest.center)
  claim @recording.may_try(@allowed.low, 0) and @recording.may_try(@allowed.high, 0)
  claim @best.wild_readings == @rest.wild_readings
  claim @best.jitter.is_nan()
    or @recording.replay(@rest.center, @best.settings).jitter <= @best.jitter
  claim spans_ten(@recording.duration().float_seconds(), @best.settings.rest_cutoff)
  claim suits(@best.settings, @rest.speeds) and keeps_others(@best.settings, @base)

fn Search.is_steady_enough(self) -> Bool { @best.jitter <= @max_jitter }

// Tries a cutoff, and returns whether it's the new best. It is if it's steady enough, or else the
// steadiest so far. So once the best is steady enough, only pass a higher cutoff.
fn Search.consider(edit self, cutoff: F64) -> Bool {
  proved require @recording.may_try(cutoff, search_steps)

  claim @best.settings.rest_cutoff == if result { cutoff } else { old @best.settings.rest_cutoff }

  proof tried_spans_ten(cutoff, @recording.duration().float_seconds(), search_steps)
  trial = @recording.try_cutoff(cutoff, @rest, @base)
  is_better = trial.jitter <= @max_jitter or trial.jitter < @best.jitter
  if is_better { @best = trial }
  is_better
}

// Steps down from the highest cutoff to the first that's steady enough, or else to the lowest,
// which no other stage is sure to try. A step can pass over a dip, which the next two stages find.
fn Search.step_down(edit self) {
  proved require @best_is_allowed()

  claim @best_is_allowed()

  var cutoff = @allowed.high
  while not @is_steady_enough() and cutoff > @allowed.low {
    invariant @recording.may_try(cutoff, 0) and @best_is_allowed()

    cutoff = max(cutoff_step * cutoff, @allowed.low)
    _ = @consider(cutoff)
  }
}

// Makes the best at most 1% less steady than any allowed cutoff. So a jitter that one meets with 1%
// to spare isn't refused. What it finds doesn't depend on `max_jitter`, so a second call that asks
// for that jitter succeeds.
fn Search.find_steadiest(edit self, survey: Survey) {
  proved require @best_is_allowed()

  claim @best_is_allowed()

  if survey.steadiest(@allowed, @best.jitter) is some(cutoff) { _ = @consider(cutoff) }
}

// Looks for a dip above the best, so that no cutoff that's steady enough by 1% has less lag.
fn Search.find_quicker(edit self, survey: Survey) {
  proved require @best_is_allowed()

  claim @best_is_allowed()

  quicker = Span { low: @best.settings.rest_cutoff, high: @allowed.high }
  if survey.first_under(quicker, @max_jitter) is some(cutoff) { _ = @consider(cutoff) }
}

// Bisects the step above the best, to remove the smoothing that isn't needed.
fn Search.bisect(edit self) {
  proved require @best_is_allowed()

  var low: F64 = @best.settings.rest_cutoff, high = min(low / cutoff_step, @allowed.high)
  for step in 0..search_steps {
    // Neither end goes below the lowest cutoff by more than rounding.
    invariant @recording.may_try(low, step) and @recording.may_try(high, step)

    middle = (low * high).sqrt()
    proof middle_is_tried(low, high, @recording.duration().float_seconds(), step)
    if @consider(middle) { low = middle } else { high = middle }
  }
}
