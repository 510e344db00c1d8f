// Checks when calibration fails, which failure it gives, and what that offers instead.

import steady { CalibrationError, Recording, Settings }
import ./helpers {
  flickering, flickering_with, guarded, is_about, least_jitter, record, record_line, record_resting,
}

test "calibration needs two samples and no gap" {
  expect Recording.new(2).calibrate(1.0) fails :too_few_samples
  expect record([[0.0, 0.0]], 10ms).calibrate(1.0) fails :too_few_samples

  var recording = record_resting(5, 300)
  recording.add(1h + 3990ms, [500.0, -200.0])
  expect recording.calibrate(0.5) fails :interrupted

  base = Settings { max_gap: 1s, velocity_cutoff: 7.0 }
  settings = recording.calibrate(0.5, base).settings
  expect settings.max_gap == 1s and settings.velocity_cutoff == 7.0
}

test "a gap interrupts a recording wherever it is, unless it only equals the limit" {
  (after, extra) = (each(0..4), each(0us, 1us))
  var recording = Recording.new(1), time = 0s
  for index in 0..5 {
    recording.add(time, [0.0])
    time += if index == after { 40ms + extra } else { 10ms }
  }

  base = Settings { max_gap: 40ms }
  if extra == 0us {
    expect recording.calibrate(1.0, base) succeeds
  } else {
    expect recording.calibrate(1.0, base) fails :interrupted
  }
}

test "leaving out a wild reading doesn't interrupt a recording" {
  base = Settings { ..guarded, max_gap: 8ms }
  expect record(flickering_with(i => i == 150)).calibrate(0.2, base).wild_readings == 1
}

test "a tenth of the readings may be wild, and no more" {
  calibration = record(flickering_with(i => i % 10 == 5)).calibrate(0.2, guarded)
  expect calibration.wild_readings == 30
  expect is_about(calibration.settings.rest_cutoff, 6.126)
  expect is_about(calibration.settings.speed_gain, 0.1802)
  expect record(flickering_with(i => i == 0 or i % 10 == 5))
    .calibrate(0.2, guarded) fails :too_many_wild
}

test "too many wild readings rank after too few samples and a gap, and before out of reach" {
  expect record_line([]).calibrate(0.0, guarded) fails :too_few_samples
  expect record_line([0.0]).calibrate(0.0, guarded) fails :too_few_samples

  recording = record_line([0.0, 50.0])
  expect recording.calibrate(0.0, Settings { ..guarded, max_gap: 7ms }) fails :interrupted
  expect recording.calibrate(each(0.0, F64.infinity()), guarded) fails :too_many_wild
}

test "noise that drags the pointer about counts against the settings" {
  // The readings are 0.5 from the resting point, so the position can't be nearer to it than 0.4.
  base = Settings { max_trail: 0.1 }
  expect record(flickering()).calibrate(0.2, base) fails :trail_too_short(least)
    and is_about(least, 0.4)
}

test "a max_trail that's too short is blamed, and the recording isn't" {
  var message = ""
  _ = record(flickering()).calibrate(0.2, Settings { max_trail: 0.25 }) catch e { message = "{e}" }
  expect message.starts_with("max_trail is too near the noise for a jitter below 0.25")
}

test "either failure offers the least jitter with the caller's max_trail" {
  (recording, base) = (record(flickering()), Settings { max_trail: 0.25 })
  least = least_jitter(recording, 0.01, base)
  expect is_about(least, 0.2513)
  expect recording.calibrate(least, base).settings.max_trail == 0.25

  expect recording.calibrate(0.2, base) fails :trail_too_short(jitter) and jitter == least
  expect recording.calibrate(0.01) fails :out_of_reach(unlimited) and is_about(unlimited, 0.07167)
}

test "a jitter that's out of reach is refused, with one that can be had" {
  recording = record_resting(4, 100)
  least = least_jitter(recording, 0.01)
  expect recording.calibrate(least).jitter <= least
  expect recording.calibrate(0.99 * least) fails :out_of_reach(_)
  expect record_resting(4, 1000).calibrate(0.5 * least).jitter <= 0.5 * least
}

test "a recording that was too short can be added to, and calibrated again" {
  var recording = Recording.new(2)
  readings = flickering()
  for i in 0..50 { recording.add(i * 8ms, readings[i]) }
  expect is_about(least_jitter(recording, 0.1), 0.1699)

  for i in 50..300 { recording.add(i * 8ms, readings[i]) }
  settings = recording.calibrate(0.1).settings
  expect is_about(settings.rest_cutoff, 1.322) and is_about(settings.speed_gain, 0.03771)
}

test "two samples are enough, but only for a jitter near their noise" {
  recording = record_line([0.0, 50.0])
  expect is_about(least_jitter(recording, 0.1), 32.83)
  settings = recording.calibrate(34.0).settings
  expect is_about(settings.rest_cutoff, 391.5) and is_about(settings.speed_gain, 0.2390)
}

test "a pointer that moved while it was recorded isn't called steady" {
  recording = record(List.filled_by(300, i => [F64(i) / 10.0, 0.0]), 10ms)
  expect recording.calibrate(1.0) fails :out_of_reach(_)
}

test "each failure says what was wrong" {
  expect "{CalibrationError.too_few_samples}" == "the recording needs at least two samples"
  expect "{CalibrationError.interrupted}" == "the recording has a gap that's longer than max_gap"
  expect "{CalibrationError.too_many_wild}"
    == "over a tenth of the readings are more than max_jump from the median point"
  expect "{CalibrationError.out_of_reach(0.25)}"
    == "the recording is too short or unsteady for a jitter below 0.25"
}
