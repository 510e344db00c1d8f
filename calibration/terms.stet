// The terms that calibration's claims use. They take their numbers from README.md, and not from the
// code's constants.

part of steady

// Whether `seconds` is ten of the cutoff's time constants, or more, give or take rounding.
spec fn spans_ten(seconds: F64, cutoff: F64) -> Bool { seconds * tau * cutoff >= 10.0 - 1e-9 }

// Whether the gain is the largest with which the mean resting speed raises the cutoff by at most a
// quarter, and the highest at most doubles it. With no movement, it's 0.
spec fn suits(settings: Settings, speeds: Speeds) -> Bool {
  by_mean = 0.25 * settings.rest_cutoff / speeds.mean
  by_peak = settings.rest_cutoff / speeds.peak
  settings.speed_gain == if speeds.mean > 0.0 { min(by_mean, by_peak) } else { 0.0 }
}

// Whether the settings that calibration doesn't choose are the caller's.
spec fn keeps_others(settings: Settings, base: Settings) -> Bool {
  settings.max_gap == base.max_gap
    and settings.velocity_cutoff == base.velocity_cutoff
    and settings.max_jump == base.max_jump
    and settings.max_trail == base.max_trail
}

// Whether this speed adds no more than `rest_cutoff` to the cutoff, give or take rounding.
spec fn at_most_doubles(settings: Settings, speed: F64) -> Bool {
  speed == 0.0 or settings.speed_gain <= settings.rest_cutoff / speed
}

// How many readings are more than `max_jump` from the median point.
spec fn Recording.wild_count(self, max_jump: Distance?) -> Int {
  jump = max_jump else return 0
  median = @median_point() else return 0
  @samples.count(sample => method.squares_between(sample.reading, median).sqrt() > jump)
}

// Whether a filter with the recording's dimensions would accept this as a reading.
spec fn Recording.is_point(self, point: [F64]) -> Bool {
  point.size == @dimensions <= Size.max_items() and samples.is_in_range(point)
}

// The filter that has taken the first `count` samples, with the center as the first reading.
spec fn Recording.replayed(self, center: List<F64>, settings: Settings, count: Int) -> Filter {
  if not 1 <= count <= @samples.size { return Filter.new(@dimensions, settings) }
  sample = @samples[count - 1]
  updated(
    @replayed(center, settings, count - 1),
    sample.time,
    if count == 1 { center } else { sample.reading },
  )
}

// The sum of the squared distances from the center of that filter's outputs.
spec fn Recording.replayed_squares(self, center: List<F64>, settings: Settings, count: Int) -> F64 {
  if not 1 <= count <= @samples.size { return 0.0 }
  estimate = @replayed(center, settings, count).estimate() else return F64.nan()
  @replayed_squares(center, settings, count - 1) + method.squares_between(estimate.position, center)
}

// The speed that such a filter sees at the sample with this index.
spec fn Recording.replayed_speed(self, center: List<F64>, settings: Settings, index: Int) -> F64 {
  estimate = @replayed(center, settings, index + 1).estimate() else return F64.nan()
  method.sum_of_squares(estimate.velocity).sqrt()
}

// The speed that a new filter reports for the first reading, if that comes after the center, at the
// times of the first two samples.
spec fn Recording.first_speed(self, center: List<F64>, settings: Settings) -> F64 {
  if @samples.size < 2 { return F64.nan() }
  settled = updated(Filter.new(@dimensions, settings), @samples[0].time, center)
  estimate =
    updated(settled, @samples[1].time, @samples[0].reading).estimate() else return F64.nan()
  method.sum_of_squares(estimate.velocity).sqrt()
}

// A claim can't make a call that edits, so this makes it on a copy.
fn updated(filter: Filter, time: Duration, reading: [F64]) -> Filter {
  claim never panics

  var next = copy filter
  _ = next.update(time, reading) catch _ {}
  next
}
