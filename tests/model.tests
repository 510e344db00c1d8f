// Runs generated streams of samples through the filter, as a user of the package would.

import math { tau }
import steady { Estimate, Filter, Settings }

data Sample { ms: Int, position: List<F64> }

// Returns each sample's share of a low-pass filter's last output, given the cutoff at each sample.
fn shares(stroke: [Sample], cutoffs: [F64]) -> List<F64> {
  var result: List<F64> = [1.0]
  for i in 1..stroke.size {
    turn = tau * cutoffs[i] * F64(stroke[i].ms - stroke[i - 1].ms) / 1000.0
    result = result.map(share => share / (1.0 + turn))
    result.push(turn / (1.0 + turn))
  }

  result
}

fn average(shares: [F64], value: fn(Int) -> F64) -> F64 {
  List.filled_by(shares.size, i => shares[i] * value(i)).sum()
}

fn axes(stroke: [Sample]) -> List<Int> { List.filled_by(stroke[0].position.size, axis => axis) }

fn model_velocity(stroke: [Sample], settings: Settings) -> List<F64> {
  weights = shares(stroke, stroke.map(_ => settings.velocity_cutoff))
  axes(stroke).map(axis => average(weights, i => {
    if i == 0 { return 0.0 }
    distance = stroke[i].position[axis] - stroke[i - 1].position[axis]
    distance * 1000.0 / F64(stroke[i].ms - stroke[i - 1].ms)
  }))
}

// Keeps no state, and works everything out as averages over the samples since the last restart.
fn model(stroke: [Sample], settings: Settings) -> Estimate {
  cutoffs = List.filled_by(stroke.size, i => {
    var speed = 0.0
    for v in model_velocity(stroke[..i + 1], settings) { speed = speed.hypot(v) }
    settings.rest_cutoff + settings.speed_gain * speed
  })

  weights = shares(stroke, cutoffs)
  now = stroke[stroke.size - 1].ms
  Estimate {
    position: axes(stroke).map(axis => average(weights, i => stroke[i].position[axis])),
    velocity: model_velocity(stroke, settings),
    lag_seconds: average(weights, i => F64(now - stroke[i].ms) / 1000.0),
  }
}

type Dimensions = Int where 1 <= it <= 7
type Step = sample(i8, [i16; 7]) | reset
type Steps = List<Step> where it.size <= 30

test "the filter agrees with averages over the whole stroke" (
  dimensions: Dimensions,
  steps: Steps,
  a: u8,
  b: u8,
  c: u8,
) {
  settings = Settings {
    rest_cutoff: F64(a) / 16.0 + 0.01,
    speed_gain: F64(b) / 4096.0,
    velocity_cutoff: F64(c) / 16.0 + 0.01,
    max_gap: 100ms,
  }

  var filter = Filter.new(dimensions, settings), stroke = List<Sample>()
  for step in steps {
    :sample(interval, coordinates) = step else {
      filter.reset()
      stroke.clear()
      continue
    }

    position = coordinates[..dimensions].map(x => F64(x))
    sample = Sample { ms: (stroke.last()?.ms else 0) + interval, position }
    if interval <= 0 and not stroke.is_empty() {
      expect filter.update(sample.ms * 1ms, sample.position) fails :time_did_not_advance
      continue
    }

    if interval > 100 { stroke.clear() }
    stroke.push(sample)
    actual = filter.update(sample.ms * 1ms, sample.position)
    expected = model(stroke, settings)
    expect actual.lag_seconds.is_near(expected.lag_seconds, 1e-9)
    for axis in 0..dimensions {
      expect actual.position[axis].is_near(expected.position[axis], 1e-6)
      expect actual.velocity[axis].is_near(expected.velocity[axis], 1e-5)
    }
  }
}

table Extreme | coordinate: F64 {
  lowest      | -1e40
  zero        | 0.0
  tiny        | 5e-324
  one         | 1.0
  highest     | 1e40
}

test "with any settings, the lag is between zero and the time since the first sample" (
  settings: Settings,
  steps: List<(u32, Extreme)>,
) {
  var filter = Filter.new(1, settings), time = 0s
  _ = filter.update(time, [0.0])
  for (micros, extreme) in steps {
    time += (Int(micros) + 1) * 1us
    lag = filter.update(time, [extreme.coordinate]).lag_seconds
    expect 0.0 <= lag <= time.float_seconds() * (1.0 + 1e-12)
  }
}
