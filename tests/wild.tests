// Checks calibration with a `max_jump`, on recordings that have wild readings.

import ./helpers { flickering_with, guarded, is_about, least_jitter, record, record_line }

test "calibration leaves out wild readings, and keeps the caller's max_jump" {
  calibration = record(flickering_with(i => i == 0 or i == 150)).calibrate(0.2, guarded)
  expect calibration.wild_readings == 2 and calibration.settings.max_jump == 10.0
  expect is_about(calibration.settings.rest_cutoff, 6.039)
  expect is_about(calibration.settings.speed_gain, 0.1724)
  expect is_about(calibration.rest_lag_seconds, 0.02108)
}

test "without max_jump, nothing is wild, and calibration doesn't choose one" {
  recording = record(flickering_with(i => i == 0 or i == 150))
  expect is_about(least_jitter(recording, 0.2), 4.136)
  calibration = recording.calibrate(5.0)
  expect calibration.wild_readings == 0 and calibration.settings.max_jump is none
}

test "a glitch that would get through in use still counts against the settings" {
  recording = record(flickering_with(i => i == 150 or i == 151))
  expect is_about(least_jitter(recording, 0.2, guarded), 8.683)
}

test "the median of an even count is the mean of the middle two, and max_jump from it isn't wild" {
  expect record_line([20.0, 0.0]).calibrate(99.0, guarded).wild_readings == 0
  expect record_line([20.1, 0.0]).calibrate(99.0, guarded) fails :too_many_wild
  expect record_line([10.0, 20.0, 0.0]).calibrate(99.0, guarded).wild_readings == 0
  expect record_line([0.0, 0.0, 10.1]).calibrate(99.0, guarded) fails :too_many_wild
}

test "a wild reading doesn't move the resting point, however far out it is" {
  (at, x) = (each(0, 1, 19), each(-1e40, 18.0, 1e40))
  calibration =
    record_line(List.filled_by(20, i => if i == at { x } else { 7.1 })).calibrate(0.0, guarded)
  expect calibration.wild_readings == 1 and calibration.jitter == 0.0
}
