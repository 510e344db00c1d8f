// Checks calibration on generated recordings, against measurements that are made here with a
// Filter.

import math { tau }
import steady { Calibration, Filter, Recording, Settings }

type Dimensions = Int where 1 <= it <= 5
type Steps = List<(u16, [i8; 5])> where 2 <= it.size <= 40
type Exponent = Int where -140 <= it <= 37

// A recording's samples. Its readings are small whole numbers, which are recorded times `unit`.
// `max_jump` is on the readings' scale too.
data Trace {
  times: List<Duration>,
  readings: List<List<F64>>,
  unit: F64,
  max_jump: F64 = F64.infinity(),
}

fn Trace.new(dimensions: Dimensions, steps: Steps, exponent: Exponent) -> Trace {
  var times = List<Duration>()
  for (micros, _) in steps { times.push((times.last() else 0s) + (Int(micros) + 1) * 1us) }
  readings = steps.map(step => step.1[..dimensions].map(x => F64(x)))
  Trace { times, readings, unit: F64(10).powi(exponent) }
}

type Count = Int where 2 <= it <= 300
type Strays = List<(u16, u8, i8)> where 1 <= it.size <= 8

// The same reading over and over, 6 to 10 ms apart. Each stray moves one coordinate of one reading.
fn Trace.still_but_for(
  strays: Strays,
  dimensions: Dimensions,
  count: Count,
  exponent: Exponent,
) -> Trace {
  var readings = List.filled(count, List.filled(dimensions, 100.0))
  for (at, axis, distance) in strays {
    readings[Int(at) % count][Int(axis) % dimensions] = 100.0 + F64(distance)
  }

  times = List.filled_by(count, i => i * 8ms + (i % 2) * 2ms)
  Trace { times, readings, unit: F64(10).powi(exponent) }
}

fn Trace.recording(self) -> Recording {
  var recording = Recording.new(@readings[0].size)
  for i, reading in @readings { recording.add(@times[i], reading.map(x => x * @unit)) }
  recording
}

fn Trace.seconds(self) -> F64 { (@times[@times.size - 1] - @times[0]).float_seconds() }

// Finds the median without sorting. It's midway between the least value that has half of them at or
// below it, and the greatest that has half at or above.
fn median(xs: [F64]) -> F64 {
  low = xs.filter(x => 2 * xs.count(y => y <= x) >= xs.size).min() else panic("it has values")
  high = xs.filter(x => 2 * xs.count(y => y >= x) >= xs.size).max() else panic("it has values")
  (low + high) / 2.0
}

// Returns the readings that aren't wild.
fn Trace.tame(self) -> List<List<F64>> {
  if not @max_jump.is_finite() { return @readings }
  middle =
    List.filled_by(@readings[0].size, axis => median(@readings.map(reading => reading[axis])))
  @readings.filter(reading => {
    var distance = 0.0
    for axis, x in reading { distance = distance.hypot(x - middle[axis]) }
    distance <= @max_jump
  })
}

fn Trace.mean(self) -> List<F64> {
  tame = @tame()
  List.filled_by(tame[0].size, axis => tame.sum(reading => reading[axis]) / F64(tame.size))
}

// Returns the root mean square distance of the points from the mean, over one fewer than their
// count.
fn Trace.spread(self, points: [List<F64>]) -> F64 {
  var squares = 0.0
  for axis, middle in @mean() {
    squares += points.sum(point => (point[axis] - middle).powi(2))
  }

  (squares / F64(points.size - 1)).sqrt()
}

// A filter that has settled on the mean takes the readings. Returns its jitter and its speeds.
fn Trace.replay(self, settings: Settings) -> (F64, List<F64>) {
  var filter = Filter.new(@readings[0].size, settings)
  var positions: List<List<F64>> = [@mean()], speeds = List<F64>()
  _ = filter.update(@times[0], @mean().map(x => x * @unit))
  for i in 1..@times.size {
    estimate = filter.update(@times[i], @readings[i].map(x => x * @unit))
    positions.push(estimate.position.map(x => x / @unit))
    speeds.push(estimate.velocity.sum(v => (v / @unit).powi(2)).sqrt())
  }

  (@spread(positions), speeds)
}

// Returns the speed that a new filter reports for the first reading, if that comes after the mean.
fn Trace.first_speed(self, settings: Settings) -> F64 {
  var filter = Filter.new(@readings[0].size, settings)
  _ = filter.update(@times[0], @mean().map(x => x * @unit))
  velocity = filter.update(@times[1], @readings[0].map(x => x * @unit)).velocity
  velocity.sum(v => (v / @unit).powi(2)).sqrt()
}

// Returns the cutoff that a settled filter used for each reading after the first. It's worked out
// from the lag, which shows the share of the output that the reading got.
fn Trace.cutoffs_used(self, settings: Settings) -> List<F64> {
  var filter = Filter.new(@readings[0].size, settings), cutoffs = List<F64>()
  var lag = filter.update(@times[0], @mean().map(x => x * @unit)).lag_seconds
  for i in 1..@times.size {
    seconds = (@times[i] - @times[i - 1]).float_seconds()
    aged = lag + seconds
    lag = filter.update(@times[i], @readings[i].map(x => x * @unit)).lag_seconds
    cutoffs.push((aged / lag - 1.0) / (tau * seconds))
  }

  cutoffs
}

// Returns the jitter that a settled filter with this fixed lag leaves of white noise, if that's as
// large as the recording's and comes at its intervals. Each reading is a 1 on an axis of its own,
// so the position holds each one's share, and the variances of independent readings add up.
fn Trace.on_white_noise(self, lag: F64) -> F64 {
  (laps, count) = (5, @times.size - 1)
  settings = Settings { rest_cutoff: 1.0 / (tau * lag), speed_gain: 0.0 }
  var filter = Filter.new(laps * count, settings), time = 0s, squares = 0.0
  _ = filter.update(time, List.filled(laps * count, 0.0))
  for step in 0..laps * count {
    time += @times[step % count + 1] - @times[step % count]
    reading = List.filled_by(laps * count, axis => if axis == step { 1.0 } else { 0.0 })
    shares = filter.update(time, reading).position
    if step / count == laps - 1 { squares += shares.sum(share => share * share) }
  }

  @spread(@tame()) * (squares / F64(count)).sqrt()
}

test "the noise counts every axis" (dimensions: Dimensions, steps: Steps, exponent: Exponent) {
  trace = Trace.new(dimensions, steps, exponent)
  expect trace.recording().noise() is some(noise)
    and (noise / trace.unit).is_near(trace.spread(trace.readings), 1e-9)
}

test "suggested settings suit the recording, in any dimension and from any base" (
  dimensions: Dimensions,
  steps: Steps,
  exponent: Exponent,
  share: u8,
  hertz: u8,
  slack: u16,
  trail: u8,
) {
  trace = Trace.new(dimensions, steps, exponent)
  base = Settings {
    rest_cutoff: 77.0,
    speed_gain: 5.0,
    velocity_cutoff: F64(2).pow(F64(hertz) / 16.0 - 6.0),
    max_gap: ((steps.map(step => Int(step.0)).max() else 0) + 1 + slack) * 1us,
    max_trail: if each(false, true) {
      steady.Distance.of((F64(trail) + 0.5) * trace.unit)
    } else {
      none
    },
  }

  // The targets go from about the noise down to a third of it.
  var target = trace.spread(trace.readings) * (1.05 - F64(share) / 350.0) * trace.unit
  recording = trace.recording()
  calibration = recording.calibrate(target, base) catch :out_of_reach(least)
      | :trail_too_short(least) {
    expect least > target
    target = least
    recording.calibrate(least, base)
  }

  expect_suits(trace, calibration, target)
  expect calibration.settings.max_trail == base.max_trail
  expect (calibration.settings.speed_gain == 0.0)
    == trace.readings.all(reading => reading == trace.readings[0])
}

fn expect_suits(trace: Trace, calibration: Calibration, target: F64) {
  settings = calibration.settings
  (jitter, speeds) = trace.replay(settings)
  expect jitter <= target / trace.unit + 1e-9
  expect 1.0 / (tau * settings.rest_cutoff) <= trace.seconds() / 10.0 * (1.0 + 1e-12)

  // The estimate is the worse of the replay, allowing for the fitted mean, and of white noise.
  lag = calibration.rest_lag_seconds
  replayed = jitter / (1.0 - 2.0 * lag / trace.seconds()).sqrt()
  expect (calibration.jitter / trace.unit).is_near(max(replayed, trace.on_white_noise(lag)), 1e-6)

  // The gain just reaches one of its two limits, and the lag is that of the cutoff at the mean
  // speed.
  rises = speeds.map(speed => settings.speed_gain * speed * trace.unit / settings.rest_cutoff)
  rise = rises.sum() / F64(rises.size)
  first_rise = settings.speed_gain * trace.first_speed(settings) * trace.unit / settings.rest_cutoff
  share_of_limit = max(rise / 0.25, max(first_rise, rises.max() else panic("it has two samples")))
  is_still = speeds.all(speed => speed == 0.0)
  expect if is_still { settings.speed_gain == 0.0 } else { share_of_limit.is_near(1.0, 1e-6) }
  expect (lag * tau * settings.rest_cutoff * (1.0 + rise)).is_near(1.0, 1e-6)
}

type Noise = List<(u16, [i8; 5])> where 10 <= it.size <= 40
type Glitches = List<(u8, u8, i8)> where it.size <= 4

test "calibration leaves out just the wild readings, and its settings suit the whole recording" (
  dimensions: Dimensions,
  noise: Noise,
  glitches: Glitches,
  exponent: Exponent,
  jump: u8,
  share: u8,
) {
  // The unit leaves the glitches room within `max_coordinate`.
  var trace = Trace.new(dimensions, noise, min(exponent, 35))
  for (at, axis, distance) in glitches {
    trace.readings[Int(at) % noise.size][Int(axis) % dimensions] += 20.0 * F64(distance)
  }

  // No distance from a median is exactly this, so rounding doesn't decide what's wild.
  trace.max_jump = 2.0 * F64(jump) + 0.123

  // A held reading can make a restart of this limit, though no interval is longer.
  max_gap = ((noise.map(step => Int(step.0)).max() else 0) + 1) * each(1us, 2us)
  base = Settings { max_gap, max_jump: steady.Distance.of(trace.max_jump * trace.unit) }

  recording = trace.recording()
  wild = noise.size - trace.tame().size
  if F64(wild) > F64(noise.size) / 10.0 {
    expect recording.calibrate(0.0, base) fails :too_many_wild
    return
  }

  var target = trace.spread(trace.tame()) * F64(share) / 200.0 * trace.unit
  calibration = recording.calibrate(target, base) catch :out_of_reach(least) {
    expect least > target
    target = least
    recording.calibrate(least, base)
  }

  expect calibration.wild_readings == wild and calibration.settings.max_jump == base.max_jump
  expect_suits(trace, calibration, target)
}

test "no stray reading more than doubles the cutoff, and the gain is as high as it may be" (
  strays: Strays,
  dimensions: Dimensions,
  count: Count,
  exponent: Exponent,
  share: u8,
  hertz: u8,
) {
  trace = Trace.still_but_for(strays, dimensions, count, exponent)
  base = Settings { velocity_cutoff: F64(2).pow(F64(hertz) / 16.0 - 6.0) }
  target = trace.spread(trace.readings) * F64(share) / 200.0 * trace.unit
  recording = trace.recording()
  calibration = recording.calibrate(target, base) catch :out_of_reach(least) {
    recording.calibrate(least, base)
  }

  settings = calibration.settings
  if trace.readings.all(reading => reading == trace.readings[0]) {
    expect settings.speed_gain == 0.0
    return
  }

  factors = trace.cutoffs_used(settings).map(cutoff => cutoff / settings.rest_cutoff)
  mean = factors.sum() / F64(factors.size)
  first =
    1.0 + settings.speed_gain * trace.first_speed(settings) * trace.unit / settings.rest_cutoff
  expect first <= 2.0 + 1e-6 and factors.all(factor => factor <= 2.0 + 1e-6)
  expect mean <= 1.25 + 1e-6

  // Any more gain would break one of those limits.
  expect mean >= 1.25 - 1e-6 or first >= 2.0 - 1e-6 or factors.any(factor => factor >= 2.0 - 1e-6)
  expect (calibration.rest_lag_seconds * tau * settings.rest_cutoff * mean).is_near(1.0, 1e-6)
}

test "no suggestion promises less jitter than white noise would leave, at any intervals" (
  dimensions: Dimensions,
  steps: Steps,
  share: u8,
) {
  trace = Trace.new(dimensions, steps, 0)
  recording = trace.recording()
  calibration = recording.calibrate(
    trace.spread(trace.readings) * F64(share) / 255.0
  ) catch :out_of_reach(least) {
    recording.calibrate(least)
  }

  expect trace.on_white_noise(calibration.rest_lag_seconds) <= calibration.jitter * (1.0 + 1e-9)
}

test "any recording that's already steady enough gets next to no smoothing" (
  dimensions: Dimensions,
  steps: Steps,
  extra: u8,
) {
  trace = Trace.new(dimensions, steps, 0)
  target = trace.spread(trace.readings) * (1.02 + F64(extra) / 64.0)
  shortest = F64((steps[1..].map(step => Int(step.0)).min() else 0) + 1) / 1e6

  // Nothing here is wild or held by a max_jump of 600.
  base = Settings { max_jump: if each(false, true) { 600.0 } else { none } }
  expect trace.recording().calibrate(target, base).rest_lag_seconds <= 0.0101 * shortest
}
