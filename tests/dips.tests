// Checks calibration on recordings that are only steady enough in a narrow range of cutoffs.

import steady { Recording, Settings }
import ./helpers { flickering_with, is_about, record }

test "a jitter is reached where a little more smoothing would be pulled" {
  recording = record(List.filled_by(250, i => [if i == 125 { 506.0 } else { 500.0 }, 300.0]))
  base = Settings { max_trail: 5.0 }
  settings = recording.calibrate(0.151, base).settings
  expect is_about(settings.rest_cutoff, 2.099) and is_about(settings.speed_gain, 0.02136)
  expect recording.calibrate(0.14, base) fails :trail_too_short(least) and is_about(least, 0.1480)
}

// Records 300 samples that flicker between two pixels, with a glitch and then a stall halfway.
fn stalled(stall: Duration) -> Recording {
  var recording = Recording.new(2), time = 0s
  for i, reading in flickering_with(i => i == 150) {
    recording.add(time, reading)
    time += if i == 150 { stall } else { 8ms }
  }

  recording
}

test "a jitter is reached where a little more smoothing would linger after a restart" {
  base = Settings { max_jump: 10.0, max_gap: 20ms }
  settings = stalled(16ms).calibrate(0.088, base).settings
  expect is_about(settings.rest_cutoff, 1.008) and is_about(settings.speed_gain, 0.02881)
  expect stalled(16ms).calibrate(0.08, base) fails :out_of_reach(least) and is_about(least, 0.08578)
}

test "a jitter is reached after a restart with the default max_gap too" {
  settings = stalled(248ms).calibrate(0.097, Settings { max_jump: 10.0 }).settings
  expect is_about(settings.rest_cutoff, 0.8168) and is_about(settings.speed_gain, 0.02334)
}

// A glitch pulls the position 1 px out, and only at 0.063 Hz does the next one put it back. A
// cutoff that's 5% off leaves 12% more jitter.
test "a jitter is reached where two glitches cancel" {
  var recording = Recording.new(1), time = 0s
  for i in 0..4000 {
    time += if i is 100 | 101 { 1us } else { 8ms }
    recording.add(time, [if i is 100 | 101 { 301.0 } else if i == 102 { -200.0 } else { 0.0 }])
  }

  base = Settings { max_jump: 10.0, max_trail: 300.0 }
  expect recording.calibrate(1.01 * 0.01723, base) succeeds
  expect recording.calibrate(0.0, base) fails :out_of_reach(least)
    and 0.01723 <= least <= 1.01 * 0.01723
}
