// Checks the settings that calibration suggests, mostly on simulated noise.

import math { tau }
import steady { Filter, Recording, Settings }
import ./helpers { flickering, is_about, least_jitter, record, record_resting, resting }

// Returns the jitter over 100 s of new readings, once the filter has had 5 s to settle.
fn jitter_in_use(settings: Settings, seed: Int, memory: F64) -> F64 {
  var filter = Filter.new(2, settings), squares = 0.0
  for index, reading in resting(seed, 10_500, memory) {
    position = filter.update(index * 10ms, reading).position
    if index >= 500 {
      squares += (position[0] - 500.0).powi(2) + (position[1] + 200.0).powi(2)
    }
  }

  (squares / 10_000.0).sqrt()
}

test "the suggested settings give about the desired jitter on new readings" {
  (seed, target) = (each(0..10), each(0.25, 0.5))
  calibration = record_resting(seed, 300).calibrate(target)
  expect 0.99999 * target <= calibration.jitter <= target
  expect jitter_in_use(calibration.settings, seed + 100, 0.0).is_near(target, 0.15 * target)
}

// Eight samples come within 70 µs, 60 times a second, as they do if they're stamped on arrival.
fn batched_time(index: Int) -> Duration { (index / 8) * 16_667us + (index % 8) * 10us }

// Only the first of a batch counts for much, so smoothing removes less noise than the rate
// suggests.
test "the steadiest suggestion for batched samples gives about its jitter on new readings" {
  seed = each(0..10)
  var recording = Recording.new(2)
  for index, reading in resting(seed, 960) { recording.add(batched_time(index), reading) }
  least = least_jitter(recording, 0.0)

  var filter = Filter.new(2, recording.calibrate(least).settings), squares = 0.0
  for index, reading in resting(seed + 100, 50_000) {
    position = filter.update(batched_time(index), reading).position
    if index >= 2000 {
      squares += (position[0] - 500.0).powi(2) + (position[1] + 200.0).powi(2)
    }
  }

  expect (squares / 48_000.0).sqrt() <= 1.15 * least
}

test "a slow tremor gets more smoothing than white noise of the same size" {
  seed = each(0..10)
  tremor = record_resting(seed, 600, 0.8).calibrate(0.5)
  expect tremor.rest_lag_seconds > 3.0 * record_resting(seed, 600).calibrate(0.5).rest_lag_seconds
  expect jitter_in_use(tremor.settings, seed + 100, 0.8).is_near(0.5, 0.125)
}

test "the suggested settings have the promised lag at rest, and far less in fast movement" {
  readings = resting(1, 300)
  calibration = record(readings, 10ms).calibrate(0.25)
  var filter = Filter.new(2, calibration.settings), lag = 0.0
  for index, reading in readings { lag = filter.update(index * 10ms, reading).lag_seconds }
  expect lag.is_near(calibration.rest_lag_seconds, 0.1 * lag)

  for step in 0..50 {
    lag = filter.update(3s + step * 10ms, [500.0 + 10.0 * F64(step), -200.0]).lag_seconds
  }

  expect lag < calibration.rest_lag_seconds / 10.0
}

test "the suggestion doesn't depend on the units" {
  readings = resting(2, 300)
  pixels = record(readings, 10ms).calibrate(0.25).settings
  scaled = readings.map(p => [p[0] / 4096.0, p[1] / 4096.0])
  meters = record(scaled, 10ms).calibrate(0.25 / 4096.0).settings
  expect meters == Settings { ..pixels, speed_gain: pixels.speed_gain * 4096.0 }
}

test "calibration keeps the caller's max_trail, and never chooses one" {
  base = each(Settings { max_trail: 2.0 }, Settings {})
  settings = record(flickering()).calibrate(0.2, base).settings
  expect settings.max_trail == base.max_trail
  expect is_about(settings.rest_cutoff, 6.039) and is_about(settings.speed_gain, 0.1723)
}

test "a pointer that's already steady enough gets next to no smoothing" {
  expect record([[0.1, 7.0]; 50], 10ms).calibrate(0.0).rest_lag_seconds < 0.00011
  expect record_resting(3, 300).calibrate(each(2.0, F64.infinity())).rest_lag_seconds < 0.00011
}

test "a still pointer that flickered once is only smoothed for a jitter below its noise" {
  recording = record(List.filled_by(1000, i => [if i == 300 { 101.0 } else { 100.0 }, 50.0]), 10ms)
  noise = recording.noise() else panic("it has samples")
  expect recording.calibrate(noise * each(1.0, 1.5, 2.0)).rest_lag_seconds < 0.00011
  expect recording.calibrate(0.5 * noise).jitter.is_near(0.5 * noise, 1e-5 * noise)

  least = least_jitter(recording, 0.1 * noise)
  expect 0.1 * noise < least <= 0.2 * noise
  expect recording.calibrate(least).jitter <= least
}

// White noise, with one reading that's far out.
fn glitched(count: Size, distance: F64) -> Recording {
  var readings = resting(1, count)
  readings[100][0] += distance
  record(readings, 10ms)
}

test "a glitch in the recording doesn't cost lag that isn't needed" {
  expect glitched(1000, 70.0).calibrate(2.23).rest_lag_seconds < 0.002
}

test "a glitch in the recording doesn't put a jitter below its noise out of reach" {
  target = each(3.95, 1.1)
  expect glitched(300, 70.0).calibrate(target).jitter <= target
}

test "a pointer whose samples come in batches can be steady enough too" {
  var recording = Recording.new(1)
  for i in 0..320 {
    recording.add((i / 8) * 32ms + (i % 8) * 1us, [if i == 80 { 101.0 } else { 100.0 }])
  }

  noise = recording.noise() else panic("it has samples")
  expect recording.calibrate(1.02 * noise).rest_lag_seconds < 0.00004
}

test "the steadiest suggestion has a time constant of a tenth of the recording" {
  recording = record_resting(4, 301)
  least = least_jitter(recording, 0.0)
  expect (1.0 / (tau * recording.calibrate(least).settings.rest_cutoff)).is_near(0.3, 1e-6)
}

type Exponent = Int where -140 <= it <= 37
type Steps = List<(u16, i8)> where 2 <= it.size <= 40

test "suggested settings keep any recording within the desired jitter" (
  steps: Steps,
  exponent: Exponent,
  tenths: u8,
) {
  unit = F64(10).powi(exponent)
  var recording = Recording.new(1), times = List<Duration>(), time = 0s
  for (micros, x) in steps {
    time += (Int(micros) + 1) * 1us
    times.push(time)
    recording.add(time, [F64(x) * unit])
  }

  target = F64(tenths) / 10.0 * F64(steps.map(step => Int(step.1).abs()).max() else 0) / 10.0
  calibration = recording.calibrate(target * unit) catch :out_of_reach(least) {
    expect least > target * unit
    return
  }

  // A filter that has settled on the mean then takes the readings.
  mean = F64(steps.sum(step => Int(step.1))) / F64(steps.size)
  var filter = Filter.new(1, calibration.settings), squares = 0.0
  _ = filter.update(times[0], [mean * unit])
  for i in 1..steps.size {
    position = filter.update(times[i], [F64(steps[i].1) * unit]).position
    squares += (position[0] / unit - mean).powi(2)
  }

  expect (squares / F64(steps.size - 1)).sqrt() <= target + 1e-9
}

test "no recording or settings make calibration panic" (
  samples: List<(Duration, F64)>,
  target: steady.Jitter,
  base: Settings,
) {
  var recording = Recording.new(1)
  for (time, x) in samples {
    recording.add(time, [x]) catch _ {}
  }

  calibration = recording.calibrate(target, base) catch _ { return }
  expect calibration.jitter.is_finite() and calibration.rest_lag_seconds.is_finite()
}

// The gain divides by the resting speed, and the prover can't follow numbers this small.
test "the gain stays finite for the slowest movement at the highest sample rate" {
  (base, still) = (Settings { velocity_cutoff: each(1e-300, 3.0, 1e300) }, each(1, 50))
  for exponent in -323..=40 {
    var recording = Recording.new(1)
    for i in 0..still { recording.add(i * 1us, [0.0]) }
    recording.add(still * 1us, [min(F64(10).pow(F64(exponent)), 1e40)])
    calibration = recording.calibrate(F64.infinity(), base)
    expect calibration.jitter.is_finite() and calibration.rest_lag_seconds.is_finite()
  }
}
