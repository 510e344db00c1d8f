// Checks how a filter with `max_trail` pulls its position toward the reading.

import steady { Estimate, Filter, Settings }
import ./helpers { at_origin, is_about, is_at }

const short_trail = Settings { max_trail: 2.0 }

test "the position is pulled to max_trail from the reading, and is smoothed on from there" {
  var filter = at_origin(short_trail), plain = at_origin(Settings {})
  first = filter.update(8ms, [30.0, 40.0])
  expect is_at(first, [28.8, 38.4]) and filter.estimate() == first
  expect is_about(first.velocity[0], 491.4) and is_about(first.velocity[1], 655.2)
  second = filter.update(16ms, [30.0, 40.0])
  expect is_at(second, [29.320, 39.094])

  plain_first = plain.update(8ms, [30.0, 40.0])
  expect is_at(plain_first, [13.988, 18.651]) and plain_first.velocity == first.velocity
  plain_second = plain.update(16ms, [30.0, 40.0])
  expect is_at(plain_second, [20.932, 27.909]) and plain_second.velocity == second.velocity
}

test "the position is only pulled if smoothing leaves it more than max_trail away" {
  near = at_origin(short_trail).update(8ms, [2.0, 0.0])
  expect is_at(near, [0.154, 0.0]) and is_about(near.lag_seconds, 0.007386)
  expect is_at(at_origin(short_trail).update(8ms, [2.5, 0.0]), [0.5, 0.0])

  // This reading is further than max_trail before smoothing, and exactly that far after it.
  plain = at_origin(Settings {}).update(8ms, [2.1, 0.0])
  expect at_origin(Settings { max_trail: 2.1 - plain.position[0] }).update(8ms, [2.1, 0.0]) == plain
}

test "the trail counts every axis" {
  estimate = at_origin(short_trail, dimensions: 3).update(8ms, [4.0, -4.0, 2.0])
  expect is_at(estimate, [2.667, -2.667, 1.333])
}

test "the position is pulled back when the reading turns around, and a gap still restarts it" {
  var filter = at_origin(short_trail)
  expect is_at(filter.update(8ms, [10.0, 0.0]), [8.0, 0.0])
  expect is_at(filter.update(16ms, [0.0, 0.0]), [2.0, 0.0])
  expect filter.update(267ms, [90.0, 90.0])
    == Estimate { position: [90.0, 90.0], velocity: [0.0, 0.0], lag_seconds: 0.0 }
}

test "a change to max_trail applies from the next sample" {
  var filter = at_origin(Settings {})
  before = filter.update(8ms, [30.0, 40.0])
  filter.settings.max_trail = 2.0
  expect is_at(before, [13.988, 18.651]) and filter.estimate() == before
  expect is_at(filter.update(16ms, [30.0, 40.0]), [28.8, 38.4])

  filter.settings.max_trail = none
  expect filter.update(24ms, [60.0, 80.0]).position[0] < 55.0
}

test "in steady movement the lag is the true delay, pulled or not, at any sample rate" {
  rates: List<List<Duration>> = [[1ms], [33ms], [1us, 17ms, 4ms, 90ms]]
  intervals = rates[each(0..rates.size)]
  var filter = at_origin(short_trail), time = 0s, lag = 0.0
  while time < 3s {
    for interval in intervals {
      time += interval
      estimate = filter.update(time, [600.0, -800.0].map(v => v * time.float_seconds()))
      lag = estimate.lag_seconds
      expect lag.is_near(time.float_seconds() - estimate.position[0] / 600.0, 1e-12)
    }
  }

  // It takes 2 ms to go 2 px at 1000 px/s.
  expect lag.is_near(0.002, 1e-12)
}

test "a held reading doesn't pull the position, and the next one that's followed does" {
  var filter = at_origin(Settings { ..short_trail, max_jump: 10.0 })
  held = filter.update(8ms, [30.0, 40.0])
  expect held.is_held and held.position == [0.0, 0.0] and held.lag_seconds == 0.008

  var after_glitch = copy filter
  expect after_glitch.update(16ms, [1.0, 0.0]) == at_origin(short_trail).update(16ms, [1.0, 0.0])
  expect is_at(filter.update(16ms, [60.0, 80.0]), [58.8, 78.4])
}

// README.md gives this as a limit.
test "holds can recur all through a stroke, and the position then trails by more than max_trail" {
  var filter = Filter.new(1, Settings { ..short_trail, max_jump: 10.0 }), trails = List<F64>()
  for i in 0..100 {
    x = 16.0 * F64(i)
    estimate = filter.update((i / 2) * 16ms + (i % 2) * 100us, [x])
    if estimate.is_held { trails.push(x - estimate.position[0]) }
  }

  expect trails.size == 49 and trails.max() is some(longest) and is_about(longest, 18.0)
}

test "a held reading keeps the position, even if max_trail has just been set" {
  var filter = at_origin(Settings { max_jump: 10.0 })
  before = filter.update(8ms, [6.0, 8.0])
  filter.settings.max_trail = 2.0
  held = filter.update(16ms, [600.0, 8.0])
  expect held.is_held and held.position == before.position
}

test "a pull from very far away still ends at max_trail" {
  var filter = Filter.new(2, Settings { ..short_trail, speed_gain: 0.0 })
  _ = filter.update(0ms, [3e39, -4e39])
  expect is_at(filter.update(8ms, [10.0, 10.0]), [11.2, 8.4])
}

test "a pull changes neither the velocity nor what's held, and a long trail changes nothing" (
  settings: Settings,
  pixels: u8,
  steps: List<(u8, i8, i8)>,
) {
  base = Settings { ..settings, max_gap: 200ms, max_trail: none }
  var plain = at_origin(base), time = 0s
  var short = at_origin(Settings { ..base, max_trail: steady.Distance.of(F64(pixels) + 0.5) })

  // No two of these readings are this far apart.
  var long = at_origin(Settings { ..base, max_trail: 400.0 })
  for (ms, x, y) in steps {
    time += (Int(ms) + 1) * 1ms
    reading = [F64(x), F64(y)]
    expected = plain.update(time, reading)
    expect long.update(time, reading) == expected

    pulled = short.update(time, reading)
    expect pulled.velocity == expected.velocity and pulled.is_held == expected.is_held
    expect pulled.lag_seconds <= expected.lag_seconds
  }
}
