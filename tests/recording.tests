// Checks what a recording accepts, and the noise and the duration that it reports.

import steady { Recording }
import ./helpers { flickering_with, is_about, record }

test "the noise is the readings' spread around their mean" {
  recording = record([[97.0, 46.0], [100.0, 50.0], [103.0, 54.0]], 10ms)
  expect recording.noise() is some(noise) and noise.is_near(5.0, 1e-12)
  expect recording.duration() == 20ms
}

test "every sample of a long recording counts equally toward the noise" {
  ramp = record(List.filled_by(10_000, i => [F64(i), 0.0]), 10ms)
  expect ramp.noise() is some(noise) and noise.is_near((10_000.0 * 10_001.0 / 12.0).sqrt(), 1e-6)
}

test "a pointer that's perfectly still has no noise" {
  expect record([[0.1, -1e40]; 50], 10ms).noise() == 0.0
}

test "it takes two samples to measure noise" {
  expect Recording.new(2).noise() is none and Recording.new(2).duration() == 0s
  expect record([[1.0, 2.0]], 10ms).noise() is none
}

test "a recording refuses the same samples as a filter, and is left as it was" {
  var recording = record([[0.0, 0.0], [0.0, 2.0]], 10ms)
  before = recording
  expect recording.add(1h + 10ms, [9.0, 9.0]) fails :time_did_not_advance
  expect recording.add(2h, [9.0]) fails :wrong_dimensions
  expect recording.add(2h, [9.0, F64.nan()]) fails :bad_coordinate
  expect recording.add(1h, [F64.nan()]) fails :time_did_not_advance
  expect recording.add(2h, [F64.nan()]) fails :wrong_dimensions
  expect recording.noise() == before.noise() and recording.duration() == 10ms
}

test "the noise that a recording reports still counts wild readings" {
  expect record(flickering_with(i => i == 150)).noise() is some(noise) and is_about(noise, 17.33)
}
