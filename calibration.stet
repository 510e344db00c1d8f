// Measures a recording of a pointer at rest, and suggests settings from it.

part of steady

// A recording says little about a filter unless it lasts for this many of its time constants.
const time_constants_needed = 10.0

// The least smoothing that's suggested has a time constant of this share of the shortest
// interval between samples.
const least_time_constant = 0.01

// Noise looks like slow movement. Its mean speed may raise the cutoff by at most this share.
const max_mean_rise = 0.25

// A rare flicker is far faster than that mean, and may raise the cutoff by at most this share.
const max_peak_rise = 1.0

// At most one reading in this many may be wild.
const readings_per_wild = 10

// Each cutoff that's tried is this share of the last, until one is steady enough.
const cutoff_step = 0.9

// This many halvings of that step find the cutoff to about six digits.
const search_steps = 18

// A root mean square distance from the resting point, in the position's units.
pub type Jitter = F64 where it >= 0.0

pub data Calibration {
  settings: Settings,
  // The jitter to expect at rest with these settings.
  jitter: F64,
  // The lag to expect at rest. It falls as the speed rises.
  rest_lag_seconds: F64,
  // How many readings were more than `max_jump` from the median point. The resting point and the
  // noise leave those out.
  wild_readings: Size,
}

pub type CalibrationError =
  | too_few_samples
  | interrupted  // The recording has a gap that would restart the filter.
  | too_many_wild  // Over a tenth of the readings are more than `max_jump` from the median point.
  | out_of_reach(F64)  // Holds the least jitter that `calibrate` accepts for this recording.
  | trail_too_short(F64)  // The same, but the call would succeed without `max_trail`.

CalibrationError is Shown {
  fn text(self) -> Text {
    match self {
      :too_few_samples => "the recording needs at least two samples"
      :interrupted => "the recording has a gap that's longer than max_gap"
      :too_many_wild => "over a tenth of the readings are more than max_jump from the median point"
      :out_of_reach(least) => "the recording is too short or unsteady for a jitter below {least}"
      :trail_too_short(least) => "max_trail is too near the noise for a jitter below {least}"
    }
  }
}

// The samples from a pointer that's being held still. Two or three seconds are usually enough.
pub type Recording { pub readonly dimensions: Dimensions, samples: List<Sample> }
  claim every sample in @samples {
    sample.reading.size == @dimensions and samples.is_in_range(sample.reading)
  }
  claim every j in 0..@samples.size {
    every i in 0..j { @samples[i].time < @samples[j].time }
  }

type Sample { time: Duration, reading: List<F64> }

pub fn Recording.new(dimensions: Dimensions) -> Recording {
  claim result.dimensions == dimensions and result.samples.is_empty()

  Recording { dimensions, samples: [] }
}

// Adds a sample. It refuses the same ones as `Filter.update`, and then nothing changes.
pub fn Recording.add(edit self, time: Duration, reading: [F64]) fails Refusal {
  spec advances = (old @samples).last() is not some(last) or time > last.time
  spec fits = reading.size == old @dimensions
  spec is_usable = fits and samples.is_in_range(reading)

  claim succeeds == (advances and is_usable)
  claim if not advances { fails :time_did_not_advance }
  claim if advances and not fits { fails :wrong_dimensions }
  claim if advances and fits and not is_usable { fails :bad_coordinate }
  claim if fails { identical(self, old self) }
  claim @dimensions == old @dimensions
  claim if succeeds {
    @samples.size == (old @samples).size + 1
      and identical(@samples[..@samples.size - 1], (old @samples)[..])
      and @samples.last() is some(added)
      and added.time == time
      and identical(added.reading[..], reading)
  }

  samples.check(time, reading, @samples.last()?.time, @dimensions)
  @samples.push(Sample { time, reading })
}

// Returns the time from the first sample to the last, or zero if there are none.
pub fn Recording.duration(self) -> Duration {
  claim result
    == if @samples.first() is some(first) and @samples.last() is some(last) {
      last.time - first.time
    } else {
      0s
    }

  if @samples.is_empty() { 0s } else { @samples[@samples.size - 1].time - @samples[0].time }
}

// Returns the readings' own jitter, which is their root mean square distance from their mean. It
// counts every reading, however wild, and is none until there are two.
pub fn Recording.noise(self) -> F64? {
  if @samples.size < 2 { return none }
  is_wild = @find_wild(none)
  @noise_around(@center(is_wild), is_wild)
}

// Suggests settings that keep the jitter at rest within `max_jitter`, with little lag. It chooses
// `rest_cutoff` and `speed_gain`, and takes the others from `base`.
pub fn Recording.calibrate(self, max_jitter: Jitter, base: Settings = Settings {}) -> Calibration
    fails CalibrationError {
  spec resting_point = @center(@find_wild(base.max_jump))
  spec wild_count = @wild_count(base.max_jump)
  spec without_trail = Settings { ..base, max_trail: none }
  spec is_interrupted = any i in 1..@samples.size {
    @samples[i].time.micros() > @samples[i - 1].time.micros() + base.max_gap.micros()
  }

  claim (fails :too_few_samples) == (@samples.size < 2)
  claim (fails :interrupted) == is_interrupted
  claim (fails :too_many_wild)
    == (@samples.size >= 2 and not is_interrupted and 10 * wild_count > @samples.size)
  claim if succeeds { result.wild_readings == wild_count }
  claim if fails :out_of_reach(least) { not (least <= max_jitter) }
  claim if fails :trail_too_short(least) { not (least <= max_jitter) }
  claim if @samples.size >= 2 and not is_interrupted and 10 * wild_count <= @samples.size {
    succeeds == (@search(max_jitter, @rest(base), base).jitter <= max_jitter)
      and (fails :trail_too_short(_))
        == (fails and @search(max_jitter, @rest(without_trail), without_trail).jitter <= max_jitter)
  }

  claim if succeeds {
    @replay(resting_point, result.settings).jitter <= result.jitter <= max_jitter
  }

  claim if succeeds {
    spans_ten(@duration().float_seconds(), result.settings.rest_cutoff)
  }

  // Nothing in the recording is taken for movement.
  claim if succeeds {
    every i in 0..@samples.size {
      at_most_doubles(result.settings, @replayed_speed(resting_point, result.settings, i))
    }
  } by {
    no_sample_doubles(
      self,
      resting_point,
      base,
      result.settings,
      @resting_speeds(resting_point, base),
    )
  }

  claim if succeeds {
    at_most_doubles(result.settings, @first_speed(resting_point, result.settings))
  } by {
    same_first_speed(self, resting_point, base, result.settings)
    slower_is_allowed(
      result.settings,
      @resting_speeds(resting_point, base),
      @first_speed(resting_point, base),
    )
  }

  claim if succeeds { suits(result.settings, @resting_speeds(resting_point, base)) }
  claim if succeeds { keeps_others(result.settings, base) }

  if @samples.size < 2 { fail CalibrationError.too_few_samples }
  if @has_gap(base.max_gap) { fail CalibrationError.interrupted }

  rest = @rest(base)
  if readings_per_wild * rest.wild_readings > @samples.size { fail CalibrationError.too_many_wild }

  best = @search(max_jitter, rest, base)
  if best.jitter <= max_jitter { return best }

  unlimited = Settings { ..base, max_trail: none }
  if base.max_trail is not none
      and @search(max_jitter, @rest(unlimited), unlimited).jitter <= max_jitter {
    fail CalibrationError.trail_too_short(best.jitter)
  }

  fail CalibrationError.out_of_reach(best.jitter)
}

// Returns the trial with the least lag that's steady enough, or the steadiest if none is.
fn Recording.search(self, max_jitter: Jitter, rest: Rest, base: Settings) -> Calibration {
  proved require @samples.size >= 2 and @is_point(rest.center)

  claim result.wild_readings == rest.wild_readings
  claim result.jitter.is_nan() or @replay(rest.center, result.settings).jitter <= result.jitter
  claim spans_ten(@duration().float_seconds(), result.settings.rest_cutoff)
  claim suits(result.settings, rest.speeds) and keeps_others(result.settings, base)

  seconds = @duration().float_seconds()
  highest = low_pass.cutoff_for(@shortest_interval().float_seconds() * least_time_constant)
  lowest = low_pass.cutoff_for(seconds / time_constants_needed)
  proof ends_are_tried(@shortest_interval().float_seconds(), seconds)

  // Without this step before each trial, the prover needs its longer search.
  proof tried_spans_ten(highest, seconds, 0)
  var best = @try_cutoff(highest, rest, base)
  if best.jitter <= max_jitter { return best }

  // More smoothing isn't always steadier. It stops averaging a batch of samples, for one. So step
  // down to the first cutoff that's steady enough.
  var cutoff = highest
  while not (best.jitter <= max_jitter) and cutoff > lowest {
    // The prover can find this by itself, but takes a minute longer.
    invariant suits(best.settings, rest.speeds) and keeps_others(best.settings, base)
    invariant is_tried(cutoff, seconds, 0) and is_tried(best.settings.rest_cutoff, seconds, 0)

    cutoff = max(cutoff_step * cutoff, lowest)
    proof tried_spans_ten(cutoff, seconds, 0)
    trial = @try_cutoff(cutoff, rest, base)
    if trial.jitter < best.jitter { best = trial }
  }

  // Those steps may have passed over a dip. Finding the steadiest doesn't depend on `max_jitter`,
  // so a second call that asks for its jitter succeeds.
  survey = @survey(rest, base)
  if not (best.jitter <= max_jitter) {
    dip = survey.steadiest(Span { low: lowest, high: highest }, best.jitter) else return best
    proof tried_spans_ten(dip, seconds, 0)
    trial = @try_cutoff(dip, rest, base)
    if trial.jitter < best.jitter { best = trial }
    if not (best.jitter <= max_jitter) { return best }
  }

  quicker = Span { low: best.settings.rest_cutoff, high: highest }
  if survey.first_under(quicker, max_jitter) is some(dip) {
    proof tried_spans_ten(dip, seconds, 0)
    trial = @try_cutoff(dip, rest, base)
    if trial.jitter <= max_jitter { best = trial }
  }

  // Bisect the step above, to remove the smoothing that isn't needed.
  var low: F64 = best.settings.rest_cutoff, high = min(low / cutoff_step, highest)
  for step in 0..search_steps {
    // Neither end goes below the lowest cutoff by more than rounding.
    invariant is_tried(low, seconds, step) and is_tried(high, seconds, step)
    invariant keeps_others(best.settings, base)

    middle = (low * high).sqrt()
    proof middle_is_tried(low, high, seconds, step)
    proof tried_spans_ten(middle, seconds, step + 1)
    trial = @try_cutoff(middle, rest, base)
    if trial.jitter <= max_jitter {
      best = trial
      low = middle
    } else {
      high = middle
    }
  }

  best
}

// What a recording shows: its resting point and its noise, how many readings those leave out, and
// the speeds that a filter sees in it.
type Rest { center: List<F64>, noise: F64, wild_readings: Size, speeds: Speeds }

// The velocity, and so what's held, doesn't depend on the settings that calibration chooses. So
// every trial has the resting speeds that are measured here.
fn Recording.rest(self, base: Settings) -> Rest {
  proved require @samples.size >= 2

  claim identical(result.center, @center(@find_wild(base.max_jump))) and @is_point(result.center)
  claim result.wild_readings == @wild_count(base.max_jump)
  claim identical(result.speeds, @resting_speeds(result.center, base))

  is_wild = @find_wild(base.max_jump)
  center = @center(is_wild)
  Rest {
    center,
    noise: @noise_around(center, is_wild),
    wild_readings: is_wild.count(wild => wild),
    speeds: @resting_speeds(center, base),
  }
}

// The mean and the highest of the speeds that a settled filter sees over a recording.
type Speeds { mean: F64, peak: F64 }

// Returns a replay's speeds. A replay leaves out the first reading, which may be the only flicker,
// so the highest speed also counts a step to it from the center.
fn Recording.resting_speeds(self, center: List<F64>, settings: Settings) -> Speeds {
  proved require @samples.size >= 2 and @is_point(center)

  claim identical(result.mean, @replay(center, settings).speeds.mean)
  claim result.peak == max(@replay(center, settings).speeds.peak, @first_speed(center, settings))
  claim 0.0 <= @first_speed(center, settings) <= result.peak
  claim every i in 0..@samples.size { 0.0 <= @replayed_speed(center, settings, i) <= result.peak }

  var filter = Filter.new(@dimensions, settings)
  first = {
    _ = filter.update(@samples[0].time, center)
    filter.update(@samples[1].time, @samples[0].reading)
  } catch _ {
    panic("`add` checked every sample")
  }

  speeds = @replay(center, settings).speeds
  Speeds { ..speeds, peak: max(speeds.peak, low_pass.speed(first.velocity)) }
}

// Returns the largest gain with which neither speed raises the cutoff by more than it may.
fn Speeds.gain_for(self, cutoff: F64) -> F64 {
  if @mean > 0.0 {
    min(max_mean_rise * cutoff / @mean, max_peak_rise * cutoff / @peak)
  } else {
    0.0
  }
}

// Returns what the mean speed raises a cutoff to, with that gain.
fn Speeds.at_rest(self, cutoff: F64) -> F64 { cutoff + @gain_for(cutoff) * @mean }

fn Recording.has_gap(self, limit: Duration) -> Bool {
  for i in 1..@samples.size {
    if samples.is_gap(@samples[i - 1].time, @samples[i].time, limit) { return true }
  }

  false
}

fn Recording.shortest_interval(self) -> Duration {
  proved require @samples.size >= 2

  claim 0s < result <= @duration()

  var shortest = @duration()
  for i in 1..@samples.size {
    shortest = min(shortest, @samples[i].time - @samples[i - 1].time)
  }

  shortest
}

// Chooses the gain that suits a cutoff, and works out how the two would do at rest.
// `Survey.floor` has to measure the jitter in the same way.
fn Recording.try_cutoff(self, cutoff: F64, rest: Rest, base: Settings) -> Calibration {
  proved require @duration() > 0s and 1e-14 <= cutoff <= 1e8
  proved require spans_ten(@duration().float_seconds(), cutoff)
  proved require @is_point(rest.center)

  claim result.settings.rest_cutoff == cutoff and suits(result.settings, rest.speeds)
  claim keeps_others(result.settings, base)
  claim result.jitter.is_nan() or @replay(rest.center, result.settings).jitter <= result.jitter

  gain = rest.speeds.gain_for(cutoff)
  settings = Settings {
    ..base,
    rest_cutoff: Hertz.of(cutoff) else panic("a recording's duration is positive and finite"),
    speed_gain: Gain.of(gain) else panic("a square root is either zero or far from it"),
  }

  cutoff_at_rest = rest.speeds.at_rest(cutoff)

  // A replay catches slow noise, such as a hand's tremor.
  hidden = @hidden_share(cutoff_at_rest)
  replayed = @replay(rest.center, settings).jitter / (1.0 - hidden).sqrt()
  prove if not hidden.is_nan() and not replayed.is_nan() {
    @replay(rest.center, settings).jitter <= replayed
  } by {
    prove cutoff_at_rest >= cutoff
    little_is_hidden(cutoff, cutoff_at_rest, @duration().float_seconds())
    correction_raises(@replay(rest.center, settings).jitter, hidden)
  }

  // A short replay can be steady by luck, so expect no better than on white noise of the same size.
  on_white_noise =
    rest.noise * @white_noise_left(Span { low: cutoff_at_rest, high: cutoff_at_rest })
  Calibration {
    settings,
    jitter: max(replayed, on_white_noise),
    rest_lag_seconds: low_pass.time_constant(cutoff_at_rest),
    wild_readings: rest.wild_readings,
  }
}

// A replay measures from a center that was fitted to the same readings, which hides about this
// share of the squared jitter.
fn Recording.hidden_share(self, cutoff: F64) -> F64 {
  2.0 * low_pass.time_constant(cutoff) / @duration().float_seconds()
}

// Returns the share of white noise that gets through a settled filter with a fixed cutoff, if the
// recording's intervals repeat. Uneven ones let more through, since a few readings weigh the most.
// For a span of more than one cutoff, it returns a floor under their shares.
fn Recording.white_noise_left(self, cutoffs: Span) -> F64 {
  // The output's variance is `added` by the readings so far, plus `kept` times what it began with.
  var added = 0.0, kept = 1.0, total_added = 0.0, total_kept = 0.0
  for i in 1..@samples.size {
    seconds = (@samples[i].time - @samples[i - 1].time).float_seconds()
    weight = low_pass.weight(seconds, cutoffs.low)
    left = 1.0 - low_pass.weight(seconds, cutoffs.high)
    decay = left * left
    added = decay * added + weight * weight
    kept *= decay
    total_added += added
    total_kept += kept
  }

  // A filter that has settled ends the recording with the variance that it began with.
  settled = added / (1.0 - kept)
  ((total_added + total_kept * settled) / F64(@samples.size - 1)).sqrt()
}

// A filter's jitter and its speeds over a recording.
type Replay { jitter: F64, speeds: Speeds }

// Runs the recording through a filter that has already settled. The center stands in for the first
// reading, whose noise would otherwise be output unsmoothed.
fn Recording.replay(self, center: List<F64>, settings: Settings) -> Replay {
  proved require @is_point(center)

  claim never panics
  claim identical(
    result.jitter,
    (@replayed_squares(center, settings, @samples.size) / F64(@samples.size - 1)).sqrt(),
  )

  claim every i in 0..@samples.size {
    0.0 <= @replayed_speed(center, settings, i) <= result.speeds.peak
  }

  var filter = Filter.new(@dimensions, settings), squares = 0.0, speeds = 0.0, peak = 0.0
  for index, sample in @samples {
    invariant identical(filter, @replayed(center, settings, index))
    invariant identical(squares, @replayed_squares(center, settings, index))
    invariant peak >= 0.0
    invariant every i in 0..index { 0.0 <= @replayed_speed(center, settings, i) <= peak }
    invariant if filter.latest_time() is some(time) {
      index > 0 and time == @samples[index - 1].time
    }

    reading = if index == 0 { center } else { sample.reading }
    estimate = filter.update(sample.time, reading) catch _ { panic("`add` checked every sample") }
    squares += squared_distance(estimate.position, center)
    speed = low_pass.speed(estimate.velocity)
    prove identical(filter, @replayed(center, settings, index + 1))
    prove identical(speed, @replayed_speed(center, settings, index))
    speeds += speed
    peak = max(peak, speed)
  }

  count = F64(@samples.size - 1)
  Replay { jitter: (squares / count).sqrt(), speeds: Speeds { mean: speeds / count, peak } }
}

// Returns whether each reading is more than `max_jump` from the median point.
fn Recording.find_wild(self, max_jump: Distance?) -> List<Bool> {
  claim result.size == @samples.size

  jump = max_jump else return List.filled(@samples.size, false)
  median = @median_point() else return []
  @samples.map(sample => squared_distance(sample.reading, median).sqrt() > jump)
}

// Returns the median of each axis, or none if there are no readings.
fn Recording.median_point(self) -> List<F64>? {
  if @samples.is_empty() { return none }
  List.filled_by(@dimensions, axis => {
    var values = @samples.map(sample => sample.reading[axis])
    values.sort()

    // For an odd count, these two are the same one.
    (values[(values.size - 1) / 2] + values[values.size / 2]) / 2.0
  })
}

// Returns the mean of the readings that aren't wild. Unlike a sum that's divided at the end, a
// running mean is exact when they're all the same, and can't be rounded out of their range.
fn Recording.center(self, is_wild: [Bool]) -> List<F64> {
  proved require is_wild.size == @samples.size

  claim never panics
  claim @is_point(result)

  var center = List.filled(@dimensions, 0.0), count = 0
  for index, sample in @samples {
    if is_wild[index] { continue }
    count += 1
    low_pass.smooth(edit center, sample.reading, 1.0 / F64(count))
  }

  center
}

// Returns the root mean square distance of the readings that aren't wild from their center.
fn Recording.noise_around(self, center: [F64], is_wild: [Bool]) -> F64 {
  proved require center.size == @dimensions and is_wild.size == @samples.size

  var squares = 0.0, count = 0
  for index, sample in @samples {
    if is_wild[index] { continue }
    count += 1
    squares += squared_distance(sample.reading, center)
  }

  // The center was fitted to these same readings, so one of them tells us nothing about the noise.
  (squares / F64(count - 1)).sqrt()
}
