// Runs generated streams of samples through the filter, as a user of the package would.

import math { tau }
import steady { Estimate, Filter, Settings }

data ModelSample { ms: Int, position: List<F64> }

// Returns each sample's share of a low-pass filter's last output.
fn shares(stroke: [ModelSample], cutoff: F64) -> List<F64> {
  var result: List<F64> = [1.0]
  for i in 1..stroke.size {
    turn = tau * cutoff * F64(stroke[i].ms - stroke[i - 1].ms) / 1000.0
    result = result.map(share => share / (1.0 + turn))
    result.push(turn / (1.0 + turn))
  }

  result
}

fn average(shares: [F64], value: fn(Int) -> F64) -> F64 {
  List.filled_by(shares.size, i => shares[i] * value(i)).sum()
}

fn axes(stroke: [ModelSample]) -> List<Int> {
  List.filled_by(stroke[0].position.size, axis => axis)
}

fn model_velocity(stroke: [ModelSample], settings: Settings) -> List<F64> {
  weights = shares(stroke, settings.velocity_cutoff)
  axes(stroke).map(axis => average(weights, i => {
    if i == 0 { return 0.0 }
    distance = stroke[i].position[axis] - stroke[i - 1].position[axis]
    distance * 1000.0 / F64(stroke[i].ms - stroke[i - 1].ms)
  }))
}

// Returns each sample's share of the last position. Where the average is more than `max_trail` from
// a reading, the older samples give up part of their shares to it.
fn position_shares(stroke: [ModelSample], cutoffs: [F64], max_trail: F64) -> List<F64> {
  var result: List<F64> = [1.0]
  for i in 1..stroke.size {
    turn = tau * cutoffs[i] * F64(stroke[i].ms - stroke[i - 1].ms) / 1000.0
    behind = length(axes(stroke).map(axis => {
      stroke[i].position[axis] - average(result, j => stroke[j].position[axis])
    }))

    left = min(1.0 / (1.0 + turn), max_trail / behind)
    result = result.map(share => share * left)
    result.push(1.0 - left)
  }

  result
}

// Keeps no state, and works everything out as averages over the samples that were followed since
// the last restart. `now` is the time of the last sample that was accepted.
fn model(stroke: [ModelSample], now: Int, settings: Settings) -> Estimate {
  cutoffs = List.filled_by(stroke.size, i => {
    settings.rest_cutoff + settings.speed_gain * length(model_velocity(stroke[..i + 1], settings))
  })

  weights = position_shares(stroke, cutoffs, settings.max_trail else F64.infinity())
  Estimate {
    position: axes(stroke).map(axis => average(weights, i => stroke[i].position[axis])),
    velocity: model_velocity(stroke, settings),
    lag_seconds: average(weights, i => F64(now - stroke[i].ms) / 1000.0),
    is_held: now > stroke[stroke.size - 1].ms,
  }
}

fn length(vector: [F64]) -> F64 {
  var total = 0.0
  for x in vector { total = total.hypot(x) }
  total
}

// Returns how far a sample is beyond what `max_jump` and the speed allow, given the readings that
// were followed since the last restart. It's far if that's positive.
fn excess(stroke: [ModelSample], sample: ModelSample, settings: Settings) -> F64 {
  last = stroke.last() else return -F64.infinity()
  max_jump = settings.max_jump else return -F64.infinity()
  distance = length(axes(stroke).map(axis => sample.position[axis] - last.position[axis]))
  speed = length(model_velocity(stroke, settings))
  distance - (max_jump + 2.0 * speed * F64(sample.ms - last.ms) / 1000.0)
}

type Dimensions = Int where 1 <= it <= 7
type Step = sample(i8, [i16; 7]) | reset
type Steps = List<Step> where it.size <= 30

// No whole-pixel step is exactly this long, so rounding doesn't decide what's far.
fn jump_limit(pixels: u16) -> steady.Distance? { steady.Distance.of(F64(pixels) + 0.123) }

test "the filter agrees with averages over the whole stroke" (
  dimensions: Dimensions,
  steps: Steps,
  a: u8,
  b: u8,
  c: u8,
  jump: u16,
  trail: u8,
) {
  settings = Settings {
    rest_cutoff: F64(a) / 16.0 + 0.01,
    speed_gain: F64(b) / 4096.0,
    velocity_cutoff: F64(c) / 16.0 + 0.01,
    max_gap: 100ms,
    max_jump: if each(false, true) { jump_limit(jump) } else { none },
    max_trail: if each(false, true) {
      steady.Distance.of(F64(2).pow(F64(trail) / 16.0 - 2.0))
    } else {
      none
    },
  }

  var filter = Filter.new(dimensions, settings)
  var stroke = List<ModelSample>()
  var now = 0
  var was_far = false
  for step in steps {
    :sample(interval, coordinates) = step else {
      filter.reset()
      stroke.clear()
      now = 0
      continue
    }

    position = coordinates[..dimensions].map(x => F64(x))
    sample = ModelSample { ms: now + interval, position }
    if interval <= 0 and not stroke.is_empty() {
      expect filter.update(sample.ms * 1ms, sample.position) fails :time_did_not_advance
      continue
    }

    now = sample.ms
    if stroke.last() is some(last) and now - last.ms > 100 { stroke.clear() }
    is_far = excess(stroke, sample, settings) > 0.0
    if was_far or not is_far { stroke.push(sample) }
    was_far = is_far
    actual = filter.update(sample.ms * 1ms, sample.position)
    expected = model(stroke, now, settings)
    expect actual.is_held == expected.is_held and filter.estimate() == actual
    expect actual.lag_seconds.is_near(expected.lag_seconds, 1e-9)
    for axis in 0..dimensions {
      expect actual.position[axis].is_near(expected.position[axis], 1e-6)
      expect actual.velocity[axis].is_near(expected.velocity[axis], 1e-5)
    }
  }
}

table Extreme | coordinate: F64 {
  lowest      | -1e40
  zero        | 0.0
  tiny        | 5e-324
  one         | 1.0
  highest     | 1e40
}

test "with any settings, the lag is between zero and the time since the first sample" (
  settings: Settings,
  steps: List<(u32, Extreme)>,
) {
  var filter = Filter.new(1, settings), time = 0s
  _ = filter.update(time, [0.0])
  for (micros, extreme) in steps {
    time += (Int(micros) + 1) * 1us
    lag = filter.update(time, [extreme.coordinate]).lag_seconds
    expect 0.0 <= lag <= time.float_seconds() * (1.0 + 1e-12)
  }
}

test "with any settings, a followed reading is within max_trail of the position" (
  settings: Settings,
  steps: List<(u16, Extreme, i8, steady.Distance)>,
) {
  var filter = Filter.new(2, settings), time = 0s
  for (micros, extreme, y, max_trail) in steps {
    time += (Int(micros) + 1) * 1us
    filter.settings.max_trail = max_trail
    reading = [extreme.coordinate, F64(y)]
    estimate = filter.update(time, reading)
    if estimate.is_held { continue }

    // Rounding goes by the size of the new reading, however far away the last one was.
    trail = length([0, 1].map(axis => estimate.position[axis] - reading[axis]))
    expect trail <= max_trail + 1e-15 * (max_trail + length(reading)) + 1e-150
  }
}
