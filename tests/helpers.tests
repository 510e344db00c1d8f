// Helpers that the test files share.

import random
import steady { Dimensions, Estimate, Filter, Jitter, Recording, Settings }

pub const guarded = Settings { max_jump: 10.0 }

// Whether a figure is right to within 0.5%.
pub fn is_about(actual: F64, expected: F64) -> Bool { actual.is_near(expected, 0.005 * expected) }

// Whether each coordinate of the estimate's position is right to within 0.001.
pub fn is_at(estimate: Estimate, position: [F64]) -> Bool {
  for axis, x in position {
    if not estimate.position[axis].is_near(x, 0.001) { return false }
  }

  estimate.position.size == position.size
}

// Returns a filter that has had zero on every axis at 0 ms.
pub fn at_origin(settings: Settings, dimensions: Dimensions = 2) -> Filter {
  var filter = Filter.new(dimensions, settings)
  _ = filter.update(0ms, List.filled(dimensions, 0.0))
  filter
}

// Gives a new filter the readings, 8 ms apart, and returns each estimate.
pub fn run(readings: [[F64; 2]], settings: Settings) -> List<Estimate> {
  var filter = Filter.new(2, settings), estimates = List<Estimate>()
  for i, reading in readings { estimates.push(filter.update(i * 8ms, reading)) }
  estimates
}

// Records the readings at even intervals. A device's clock needn't start at zero, so nor does this.
pub fn record<n>(readings: [[F64; n]], interval: Duration = 8ms) -> Recording {
  var recording = Recording.new(n)
  for i, reading in readings { recording.add(1h + i * interval, reading) }
  recording
}

// Records readings on one axis, 8 ms apart.
pub fn record_line(xs: [F64]) -> Recording { record(xs.map(x => [x])) }

// Returns what a screen that reports whole pixels gives for a resting finger: (500, 300), or now
// and then the next pixel.
pub fn pixel(is_flicker: Bool) -> [F64; 2] {
  [if is_flicker { 501.0 } else { 500.0 }, 300.0]
}

// Returns 300 such readings, which flicker where the function says.
pub fn flickers_where(is_flicker: fn(Int) -> Bool) -> List<[F64; 2]> {
  List.filled_by(300, i => pixel(is_flicker(i)))
}

// Returns 300 readings that take turns at the two pixels.
pub fn flickering() -> List<[F64; 2]> { flickers_where(i => i % 2 == 1) }

// The same, but with a glitch that's 300 px out where the function says.
pub fn flickering_with(is_glitch: fn(Int) -> Bool) -> List<[F64; 2]> {
  var readings = flickering()
  for i in 0..readings.size {
    if is_glitch(i) { readings[i][1] += 300.0 }
  }

  readings
}

// Returns readings whose noise is 1, around (500, -200). Each keeps the share `memory` of the last
// one's error, so 0 gives white noise, and a share near 1 gives a slow tremor.
pub fn resting(seed: Int, count: Size, memory: F64 = 0.0) -> List<[F64; 2]> {
  var rng = random.new(seed), x = 0.0, y = 0.0, readings = List<[F64; 2]>()
  fresh = ((1.0 - memory * memory) / 2.0).sqrt()
  for _ in 0..count {
    x = memory * x + fresh * rng.normal()
    y = memory * y + fresh * rng.normal()
    readings.push([500.0 + x, -200.0 + y])
  }

  readings
}

// Records such readings, 10 ms apart.
pub fn record_resting(seed: Int, count: Size, memory: F64 = 0.0) -> Recording {
  record(resting(seed, count, memory), 10ms)
}

// Asks for a jitter that has to fail with `:out_of_reach`, and returns the least on offer.
pub fn least_jitter(recording: Recording, asked: Jitter, base: Settings = Settings {}) -> F64 {
  _ = recording.calibrate(asked, base) catch :out_of_reach(least) { return least }
  panic("a jitter of {asked} should be out of reach")
}
