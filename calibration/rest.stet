// Measures what a recording shows about a pointer at rest, before any cutoff is tried.

part of steady

// What a recording shows: its resting point and its noise, how many readings those leave out, and
// the speeds that a filter sees in it.
type Rest { center: List<F64>, noise: F64, wild_readings: Size, speeds: Speeds }

// The resting speeds, which decide the gain. `peak` counts the first reading, and `mean` doesn't.
type Speeds { mean: F64, peak: F64 }

// The velocity, and so what's held, doesn't depend on the settings that calibration chooses. So
// every trial has the resting speeds that are measured here.
fn Recording.rest(self, base: Settings) -> Rest {
  proved require @samples.size >= 2

  claim identical(result.center, @center(@find_wild(base.max_jump))) and @is_point(result.center)
  claim result.wild_readings == @wild_count(base.max_jump)
  claim identical(result.speeds, @resting_speeds(result.center, base))

  is_wild = @find_wild(base.max_jump)
  center = @center(is_wild)
  Rest {
    center,
    noise: @noise_around(center, is_wild),
    wild_readings: is_wild.count(wild => wild),
    speeds: @resting_speeds(center, base),
  }
}

// Returns whether each reading is more than `max_jump` from the median point.
fn Recording.find_wild(self, max_jump: Distance?) -> List<Bool> {
  claim result.size == @samples.size

  jump = max_jump else return List.filled(@samples.size, false)
  median = @median_point() else return []
  @samples.map(sample => squared_distance(sample.reading, median).sqrt() > jump)
}

// Returns the median of each axis, or none if there are no readings.
fn Recording.median_point(self) -> List<F64>? {
  if @samples.is_empty() { return none }
  List.filled_by(@dimensions, axis => {
    var values = @samples.map(sample => sample.reading[axis])
    values.sort()

    // For an odd count, these two are the same one.
    (values[(values.size - 1) / 2] + values[values.size / 2]) / 2.0
  })
}

// Returns the mean of the readings that aren't wild. Unlike a sum that's divided at the end, a
// running mean is exact when they're all the same, and can't be rounded out of their range.
fn Recording.center(self, is_wild: [Bool]) -> List<F64> {
  proved require is_wild.size == @samples.size

  claim never panics
  claim @is_point(result)

  var center = List.filled(@dimensions, 0.0), count = 0
  for index, sample in @samples {
    if is_wild[index] { continue }
    count += 1
    low_pass.smooth(edit center, sample.reading, 1.0 / F64(count))
  }

  center
}

// Returns the root mean square distance of the readings that aren't wild from their center.
fn Recording.noise_around(self, center: [F64], is_wild: [Bool]) -> F64 {
  proved require center.size == @dimensions and is_wild.size == @samples.size

  var squares = 0.0, count = 0
  for index, sample in @samples {
    if is_wild[index] { continue }
    count += 1
    squares += squared_distance(sample.reading, center)
  }

  // The center was fitted to these same readings, so one of them tells us nothing about the noise.
  (squares / F64(count - 1)).sqrt()
}

// Returns a replay's speeds. A replay leaves out the first reading, which may be the only flicker,
// so the highest speed also counts a step to it from the center.
fn Recording.resting_speeds(self, center: List<F64>, settings: Settings) -> Speeds {
  proved require @samples.size >= 2 and @is_point(center)

  claim identical(result.mean, @replay(center, settings).mean_speed)
  claim result.peak == max(@replay(center, settings).peak_speed, @first_speed(center, settings))
  claim 0.0 <= @first_speed(center, settings) <= result.peak
  claim every i in 0..@samples.size { 0.0 <= @replayed_speed(center, settings, i) <= result.peak }

  var filter = @settled_filter(center, settings)
  first = filter.feed(@samples[1].time, @samples[0].reading)
  replay = @replay(center, settings)
  Speeds { mean: replay.mean_speed, peak: max(replay.peak_speed, low_pass.speed(first.velocity)) }
}
