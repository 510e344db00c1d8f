// Checks calibration on a screen that reports whole pixels, where a resting finger gives the same
// reading over and over, with a flicker to the next pixel now and then.

import steady { Filter, Recording }

fn reading(is_flicker: Bool) -> [F64; 2] {
  [if is_flicker { 501.0 } else { 500.0 }, 300.0]
}

// Records 300 samples, 8 ms apart.
fn record(is_flicker: fn(Int) -> Bool) -> Recording {
  var recording = Recording.new(2)
  for i in 0..300 { recording.add(i * 8ms, reading(is_flicker(i))) }
  recording
}

// The expected figures are right to within 0.5%.
fn is_about(actual: F64, expected: F64) -> Bool { actual.is_near(expected, 0.005 * expected) }

test "one flicker is smoothed away" {
  calibration = record(i => i == 150).calibrate(0.02)
  expect is_about(calibration.settings.rest_cutoff, 1.478)
  expect is_about(calibration.settings.speed_gain, 0.0902)
  expect is_about(calibration.rest_lag_seconds, 0.107)

  var filter = Filter.new(2, calibration.settings)
  for i in 0..300 {
    position = filter.update(i * 8ms, reading(i == 150)).position
    expect position[0].is_near(500.0, 0.14) and position[1] == 300.0
  }
}

test "the least jitter on offer for one flicker is a quarter of the noise" {
  recording = record(i => i == 150)
  var least = 0.0
  _ = recording.calibrate(0.005) catch :out_of_reach(jitter) { least = jitter }
  expect is_about(least, 0.01438)
  expect recording.calibrate(least).jitter <= least
}

test "frequent flickers don't cost lag that isn't needed" {
  calibration = record(i => i % 25 == 12).calibrate(0.1)
  expect is_about(calibration.rest_lag_seconds, 0.02413)
  expect is_about(calibration.settings.rest_cutoff, 6.105)
  expect is_about(calibration.settings.speed_gain, 0.3744)
}
