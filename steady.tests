// Checks the filter's smoothing, refusals and restarts. tests/ has those for `max_jump` and
// `max_trail`.

import math { tau }
import ./tests/helpers { is_about, run }

// With this cutoff, the time constant is 100 ms.
const tenth_of_a_second = Settings { rest_cutoff: 10.0 / tau, speed_gain: 0.0 }

test "the default settings are those in the README" {
  expect Filter.new(2).settings
    == Settings { rest_cutoff: 1.0, speed_gain: 0.02, velocity_cutoff: 3.0, max_gap: 250ms }
  expect Filter.new(2).settings.max_jump is none and Filter.new(2).settings.max_trail is none
}

test "a setting has to be finite and positive, though the gain may be zero" {
  bad = each(-1e-300, F64.infinity(), F64.nan())
  expect Hertz.of(bad) is none and Gain.of(bad) is none
  expect Hertz.of(0.0) is none and Gap.of(0s) is none and Gap.of(-1us) is none
  expect Hertz.of(5e-324) is not none and Gain.of(0.0) is not none and Gap.of(1us) is not none
  expect Distance.of(bad) is none and Distance.of(0.0) is none and Distance.of(5e-324) is not none
}

test "the first output is the first reading" {
  var filter = Filter.new(3)
  expect filter.estimate() is none
  expect filter.update(-5s, [0.1, -2.0, 3e9]).position == [0.1, -2.0, 3e9]
  expect filter.estimate()?.position == [0.1, -2.0, 3e9]
}

test "a reading counts for more after a longer interval" {
  (interval, expected) = each((25ms, 2.0), (100ms, 5.0), (150ms, 6.0))
  var filter = Filter.new(1, tenth_of_a_second)
  _ = filter.update(0s, [0.0])
  expect filter.update(interval, [10.0]).position[0].is_near(expected, 1e-12)
}

test "rounding doesn't carry the output past the reading" {
  var filter = Filter.new(1, Settings { rest_cutoff: F64.max_value() })
  _ = filter.update(0s, [-1e16])
  expect filter.update(1ms, [1.5]).position == [1.5]
}

test "a sample whose time doesn't advance is refused and changes nothing" {
  var filter = Filter.new(1)
  _ = filter.update(10ms, [1.0])
  before = filter
  expect filter.update(each(10ms, 9999us, -1h), [2.0]) fails :time_did_not_advance
  expect filter == before
  expect filter.update(10001us, [2.0]).position[0] > 1.0
}

test "a reading that can't be used is refused and changes nothing" {
  var filter = Filter.new(2)
  if each(false, true) { _ = filter.update(0s, [1.0, 2.0]) }
  before = filter
  expect filter.update(1ms, []) fails :wrong_dimensions
  expect filter.update(1ms, [1.0]) fails :wrong_dimensions
  expect filter.update(1ms, [1.0, 2.0, 3.0]) fails :wrong_dimensions
  expect filter.update(1ms, [5.0, each(F64.nan(), F64.infinity(), -1.1e40)]) fails :bad_coordinate
  expect filter == before
}

test "a sample is refused for its time first, then its size, then its coordinates" {
  var filter = Filter.new(2)
  _ = filter.update(0s, [1.0, 2.0])
  expect filter.update(0s, [F64.nan()]) fails :time_did_not_advance
  expect filter.update(0s, [F64.nan(), 2.0]) fails :time_did_not_advance
  expect filter.update(1ms, [F64.nan()]) fails :wrong_dimensions
}

test "each refusal says what was wrong" {
  expect "{Refusal.time_did_not_advance}" == "the sample's time isn't later than the last one's"
  expect "{Refusal.wrong_dimensions}" == "the sample has the wrong number of coordinates"
  expect "{Refusal.bad_coordinate}" == "a coordinate isn't a number from -1e+40 to 1e+40"
}

test "a coordinate may be as far out as 1e40 and no further, on any axis" {
  (axis, limit) = (each(0..4), each(-1e40, 1e40))
  var filter = Filter.new(4), reading = List.filled(4, 0.0)
  reading[axis] = F64.from_bits(limit.bits() + 1)
  expect filter.update(0s, reading) fails :bad_coordinate
  reading[axis] = limit
  expect filter.update(0s, reading).position == reading
  expect max_coordinate == 1e40
}

test "the estimate is the result of the last sample that was accepted" {
  var filter = Filter.new(2)
  _ = filter.update(0s, [1.0, 2.0])
  latest = filter.update(8ms, [30.0, -4.0])
  expect filter.update(9ms, [1.0]) fails :wrong_dimensions
  expect filter.estimate() == latest
}

test "an estimate that's kept isn't changed by later samples" {
  var filter = Filter.new(1)
  first = filter.update(0s, [1.0])
  second = filter.update(8ms, [2.0])
  expect first.position == [1.0] and second.position[0] > 1.0
}

test "the output restarts after a gap longer than the limit, and not after one that equals it" {
  var filter = Filter.new(1, Settings { max_gap: 100ms })
  _ = filter.update(0s, [0.0])
  expect filter.update(100ms, [7.0]).position[0] < 6.0
  expect filter.update(200001us, [0.3]).position == [0.3]
  expect filter.update(210ms, [7.0]).position[0] < 6.0
}

test "a refused sample doesn't shorten a gap" {
  var filter = Filter.new(1, Settings { max_gap: 100ms })
  _ = filter.update(0s, [0.0])
  expect filter.update(60ms, [F64.nan()]) fails :bad_coordinate
  expect filter.update(120ms, [5.0]).position == [5.0]
}

test "a gap can be longer than any Duration" {
  longest = (1 << 60) * 1us
  var filter = Filter.new(1, Settings { rest_cutoff: 1e-20, speed_gain: 0.0, max_gap: longest })
  _ = filter.update(-longest, [0.0])
  expect filter.update(longest, [5.0]).position == [5.0]
}

test "a reset recovers from a timestamp in the far future" {
  var filter = Filter.new(1)
  _ = filter.update(1000h, [0.0])
  expect filter.update(1s, [5.0]) fails :time_did_not_advance
  filter.reset()
  expect filter.estimate() is none
  expect filter.update(1s, [5.0]).position == [5.0]
}

// Moves from the origin at a steady velocity for 3 s, repeating the given intervals. Returns the
// time of the last sample, and its estimate.
fn glide(settings: Settings, velocity: [F64], intervals: [Duration]) -> (Duration, Estimate) {
  var filter = Filter.new(velocity.size, settings), time = 0s
  var estimate = filter.update(time, velocity.map(_ => 0.0))
  while time < 3s {
    for interval in intervals {
      time += interval
      estimate = filter.update(time, velocity.map(v => v * time.float_seconds()))
    }
  }

  (time, estimate)
}

const sample_rates: List<List<Duration>> = [[1ms], [33ms], [1us, 17ms, 4ms, 90ms]]

test "in steady movement the velocity is the true one, at any sample rate" {
  (_, estimate) = glide(Settings {}, [300.0, -40.0], sample_rates[each(0..sample_rates.size)])
  expect estimate.velocity[0].is_near(300.0, 1e-6) and estimate.velocity[1].is_near(-40.0, 1e-6)
}

test "two samples that come almost together don't make the velocity leap" {
  var filter = Filter.new(1, Settings { velocity_cutoff: 10.0 / tau })
  _ = filter.update(0s, [0.0])
  expect filter.update(1us, [1.0]).velocity[0].is_near(10.0, 0.001)
}

test "a gap forgets the velocity" {
  var filter = Filter.new(1)
  _ = filter.update(0s, [0.0])
  expect filter.update(10ms, [50.0]).velocity[0] > 0.0
  expect filter.update(5s, [900.0]).velocity == [0.0]
  expect filter.update(5010ms, [900.0]).velocity == [0.0]
}

// Returns how many seconds the output ends up behind steady movement along the first axis.
fn true_delay(settings: Settings, velocity: [F64], intervals: [Duration]) -> F64 {
  (time, estimate) = glide(settings, velocity, intervals)
  time.float_seconds() - estimate.position[0] / velocity[0]
}

test "the delay follows from the speed, whatever the direction and the sample rate" {
  intervals = sample_rates[each(0..sample_rates.size)]
  settings = Settings { rest_cutoff: 2.0, speed_gain: 0.1 }
  (x, y) = each((80.0, 0.0), (-80.0, 0.0), (48.0, -64.0))
  expect true_delay(settings, [x, y], intervals).is_near(1.0 / (tau * 10.0), 1e-9)
}

test "movement along any one axis is followed just as it is in one dimension" {
  dimensions = each(2, 3, 6, 17)
  moving = each(0..dimensions)
  velocity = List.filled_by(dimensions, axis => if axis == moving { 500.0 } else { 0.0 })
  (_, estimate) = glide(Settings {}, velocity, [8ms])
  (_, alone) = glide(Settings {}, [500.0], [8ms])
  expect estimate.position[moving] == alone.position[0]
  expect estimate.velocity[moving] == alone.velocity[0]
  expect estimate.lag_seconds == alone.lag_seconds
}

test "faster movement is delayed less" {
  delays = [1.0, 10.0, 100.0, 1000.0, 10_000.0].map(v => true_delay(Settings {}, [v], [8ms]))
  for i in 1..delays.size { expect delays[i] < delays[i - 1] }
  expect delays[0] > 0.15 and delays[3] < 0.008
}

// README.md gives this as a limit.
test "a sharp turn trails further than steady movement, since the estimated speed dips" {
  readings = List.filled_by(200, i => [8.0 * F64(min(i, 250 - i)), 0.0])
  estimates = run(readings, Settings {})
  trails = List.filled_by(200, i => (estimates[i].position[0] - readings[i][0]).abs())
  expect is_about(trails[125], 7.579) and is_about(trails[132], 25.22)
  expect trails.max() == trails[132]
}

test "a higher speed never gets more smoothing" (
  settings: Settings,
  a: F64,
  b: F64,
  interval: Gap,
) {
  if a.is_nan() or b.is_nan() { return }
  (slow, fast) = (min(a.abs(), b.abs()), max(a.abs(), b.abs()))
  seconds = interval.float_seconds()
  expect low_pass.weight(seconds, settings.cutoff_at(slow))
    <= low_pass.weight(seconds, settings.cutoff_at(fast))
}

test "a slanted line stays straight as the pointer speeds up" {
  var filter = Filter.new(2)
  for step in 0..100 {
    along = F64(step * step)
    position = filter.update(step * 8ms, [along, 0.1 * along]).position
    expect position[1].is_near(0.1 * position[0], 1e-9)
  }
}

test "in steady movement the lag is the true delay, from the very first sample" {
  var filter = Filter.new(1), time = 0s
  for _ in 0..30 {
    for interval in [3ms, 20ms, 1us, 8ms] {
      estimate = filter.update(time, [400.0 * time.float_seconds()])
      delay = time.float_seconds() - estimate.position[0] / 400.0
      expect estimate.lag_seconds.is_near(delay, 1e-12)
      time += interval
    }
  }
}

test "at rest the lag settles at the time constant, and a gap clears it" {
  (time, estimate) = glide(tenth_of_a_second, [0.0], [8ms])
  expect estimate.lag_seconds.is_near(0.1, 1e-9)

  var filter = Filter.new(1)
  _ = filter.update(0s, [0.0])
  expect filter.update(8ms, [0.0]).lag_seconds > 0.0
  expect filter.update(time, [0.0]).lag_seconds == 0.0
}

test "new settings apply from the next sample, without a restart" {
  var filter = Filter.new(1)
  _ = filter.update(0s, [0.0])
  filter.settings = tenth_of_a_second
  expect filter.update(100ms, [10.0]).position[0].is_near(5.0, 1e-12)
}
