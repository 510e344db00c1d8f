// Checks that calibration's search finds the least smoothing that's steady enough, even on
// recordings where only a narrow range of cutoffs is.

import math { tau }
import random
import /tests/helpers { flickering_with, is_about, record }

test "a jitter is reached where a little more smoothing would be pulled" {
  recording = record(List.filled_by(250, i => [if i == 125 { 506.0 } else { 500.0 }, 300.0]))
  base = Settings { max_trail: 5.0 }
  settings = recording.calibrate(0.151, base).settings
  expect is_about(settings.rest_cutoff, 2.099) and is_about(settings.speed_gain, 0.02136)
  expect recording.calibrate(0.14, base) fails :trail_too_short(least) and is_about(least, 0.1480)
}

// Records 300 samples that flicker between two pixels, with a glitch and then a stall halfway.
fn stalled(stall: Duration) -> Recording {
  var recording = Recording.new(2), time = 0s
  for i, reading in flickering_with(i => i == 150) {
    recording.add(time, reading)
    time += if i == 150 { stall } else { 8ms }
  }

  recording
}

test "a jitter is reached where a little more smoothing would linger after a restart" {
  base = Settings { max_jump: 10.0, max_gap: 20ms }
  settings = stalled(16ms).calibrate(0.088, base).settings
  expect is_about(settings.rest_cutoff, 1.008) and is_about(settings.speed_gain, 0.02881)
  expect stalled(16ms).calibrate(0.08, base) fails :out_of_reach(least) and is_about(least, 0.08578)
}

test "a jitter is reached after a restart with the default max_gap too" {
  settings = stalled(248ms).calibrate(0.097, Settings { max_jump: 10.0 }).settings
  expect is_about(settings.rest_cutoff, 0.8168) and is_about(settings.speed_gain, 0.02334)
}

// A glitch pulls the position 1 px out, and only at 0.063 Hz does the next one put it back. A
// cutoff that's 5% off leaves 12% more jitter.
test "a jitter is reached where two glitches cancel" {
  var recording = Recording.new(1), time = 0s
  for i in 0..4000 {
    time += if i is 100 | 101 { 1us } else { 8ms }
    recording.add(time, [if i is 100 | 101 { 301.0 } else if i == 102 { -200.0 } else { 0.0 }])
  }

  base = Settings { max_jump: 10.0, max_trail: 300.0 }
  expect recording.calibrate(1.01 * 0.01723, base) succeeds
  expect recording.calibrate(0.0, base) fails :out_of_reach(least)
    and 0.01723 <= least <= 1.01 * 0.01723
}

// Stepping down first finds a cutoff that's steady enough below 19.17 Hz, and passes over this one.
test "a quicker cutoff is found above the first step that's steady enough" {
  var readings = List.filled_by(200, i => [500.0 + 0.25 * F64(i % 2), 300.0])
  readings[111][0] = 506.25
  readings[171][0] = 496.25
  settings = record(readings).calibrate(0.388, Settings { max_trail: 2.0 }).settings
  expect is_about(settings.rest_cutoff, 21.00) and is_about(settings.speed_gain, 0.2090)
}

type Count = Int where 50 <= it <= 400
type Glitches = List<(u16, i8)> where it.size <= 3

// Records noise of size 1, in batches that are 10 ms apart. Each glitch moves one reading.
fn glitchy_recording(seed: Int, count: Count, batch: Size, glitches: Glitches) -> Recording {
  var rng = random.new(seed), recording = Recording.new(1)
  for i in 0..count {
    offset =
      glitches.sum(((at, distance)) => if Int(at) % count == i { F64(distance) } else { 0.0 })
    recording.add((i / batch) * 10ms + (i % batch) * 20us, [rng.normal() + offset])
  }

  recording
}

test "if an allowed cutoff is steady enough by 1%, calibration finds as little lag" (
  seed: Int,
  count: Count,
  is_batched: Bool,
  glitches: Glitches,
) {
  base = Settings {
    max_jump: if each(false, true) { 8.0 } else { none },
    max_trail: if each(false, true) { 2.0 } else { none },
  }

  recording = glitchy_recording(seed, count, if is_batched { 4 } else { 1 }, glitches)
  expect_no_cutoff_missed(recording, base, 60, seed)
}

// Compares calibration with a trial of each of `count` cutoffs. The seed picks one more to ask for.
fn expect_no_cutoff_missed(recording: Recording, base: Settings, count: Size, seed: Int) {
  rest = recording.rest(base)

  // The time constants go from a tenth of the recording to a hundredth of its shortest interval.
  lowest = 10.0 / (tau * recording.duration().float_seconds())
  highest = 100.0 / (tau * recording.shortest_interval().float_seconds())
  cutoffs = List.filled_by(count, i => lowest * (highest / lowest).pow(F64(i) / F64(count)))
  trials = cutoffs.map(cutoff => recording.try_cutoff(cutoff, rest, base))

  // With no noise, and only glitches that are held, even a jitter of zero is within reach.
  least = recording.calibrate(0.0, base).jitter catch :out_of_reach(jitter) { jitter }
  expect trials.all(trial => least <= 1.01 * trial.jitter)
  expect recording.calibrate(least, base) succeeds

  // A search is likeliest to miss a cutoff that's steadier than its neighbors.
  for i, trial in trials {
    is_dip = trials[max(i - 1, 0)..min(i + 2, trials.size)].all(near => trial.jitter <= near.jitter)
    if is_dip or i == seed.floor_mod(trials.size) {
      expect recording.calibrate(1.01 * trial.jitter, base).rest_lag_seconds
        <= trial.rest_lag_seconds
    }
  }
}

// Draws a quiet recording with a few strays and stalls, and settings with which those cause pulls,
// holds and restarts. More smoothing makes their effects last, so the jitter has sharp dips.
fn eventful(seed: Int) -> (Recording, Settings) {
  var rng = random.new(seed)
  (count, dimensions) = (40 + rng.below(600), 1 + rng.below(3))
  noise = [0.0, 0.03, 0.3][rng.below(3)]
  var readings = List.filled_by(count, _ => List.filled_by(dimensions, _ => noise * rng.normal()))
  is_even = rng.below(3) > 0
  var intervals = List.filled_by(count, _ => if is_even { 8ms } else { (1 << rng.below(15)) * 1us })
  for _ in 0..1 + rng.below(4) {
    at = rng.below(count)
    readings[at][rng.below(dimensions)] = [-6.0, 6.0, 6.0, 300.0][rng.below(4)]
    if rng.below(2) == 0 { intervals[at] = 20ms }
  }

  var recording = Recording.new(dimensions), time = 0s
  for i, reading in readings {
    recording.add(time, reading)
    time += intervals[i]
  }

  base = Settings {
    velocity_cutoff: F64(10).pow(3.0 * rng.float() - 1.0),
    max_gap: 20ms,
    max_jump: if rng.below(4) > 0 { 10.0 } else { none },
    max_trail: if rng.below(4) > 0 { Distance.of(6.0 - 6.0 * rng.float().powi(3)) } else { none },
  }

  (recording, base)
}

test "no pull, hold or restart hides a cutoff that's steady enough by 1%" (seed: Int) {
  set_time_limit(120s)
  (recording, base) = eventful(seed)
  expect_no_cutoff_missed(recording, base, 500, seed)
}

test "a span's floor is under each trial in it, and one cutoff's is its trial's jitter" (
  seed: Int,
) {
  (recording, base) = eventful(seed)
  rest = recording.rest(base)
  survey = recording.survey(rest, base)
  lowest = 10.0 / (tau * recording.duration().float_seconds())
  var rng = random.new(seed)
  for width in [1.001, 1.01, 1.1, 2.0, 100.0] {
    low = lowest * F64(1000).pow(rng.float().powi(2))
    floor = survey.floor(Span { low, high: low * width })
    for eighths in 0..=8 {
      cutoff = low * width.pow(F64(eighths) / 8.0)
      jitter = recording.try_cutoff(cutoff, rest, base).jitter
      expect floor <= jitter * (1.0 + 1e-9)
      expect survey.jitter_at(cutoff).is_near(jitter, 1e-9 * jitter)
    }
  }
}
