// Measures a recording of a pointer at rest.

part of steady

// The samples from a pointer that's being held still. Two or three seconds are usually enough.
pub type Recording { pub readonly dimensions: Dimensions, samples: List<Sample> }
  claim every sample in @samples {
    sample.reading.size == @dimensions and samples.is_in_range(sample.reading)
  }

type Sample { time: Duration, reading: List<F64> }

pub fn Recording.new(dimensions: Dimensions) -> Recording { Recording { dimensions, samples: [] } }

// Adds a sample. It refuses the same ones as `Filter.update`, and then nothing changes.
pub fn Recording.add(edit self, time: Duration, reading: [F64]) fails Refusal {
  spec advances = (old @samples).last() is not some(last) or time > last.time

  claim succeeds == (advances and reading.size == @dimensions and samples.is_in_range(reading))
  claim if fails { identical(self, old self) }

  samples.check(time, reading, @samples.last()?.time, @dimensions)
  @samples.push(Sample { time, reading })
}

// Returns the time from the first sample to the last, or zero if there are none.
pub fn Recording.duration(self) -> Duration {
  if @samples.is_empty() { 0s } else { @samples[@samples.size - 1].time - @samples[0].time }
}

// Returns the readings' own jitter, which is their root mean square distance from the resting
// point. It's none until there are two samples.
pub fn Recording.noise(self) -> F64? {
  if @samples.size < 2 { return none }
  center = @center()
  squares = @samples.sum(sample => squared_distance(sample.reading, center))

  // The center was fitted to these same readings, so one of them tells us nothing about the noise.
  (squares / F64(@samples.size - 1)).sqrt()
}

// Returns the mean of the readings. Unlike a sum that's divided at the end, a running mean is exact
// when they're all the same, and can't be rounded out of their range.
fn Recording.center(self) -> List<F64> {
  claim result.size == @dimensions

  var center = List.filled(@dimensions, 0.0)
  for index, sample in @samples {
    invariant center.size == @dimensions and samples.is_in_range(center)

    low_pass.smooth(edit center, sample.reading, 1.0 / F64(index + 1))
  }

  center
}

fn squared_distance(a: [F64], b: [F64]) -> F64 {
  require a.size == b.size

  var total = 0.0
  for axis, x in a { total += (x - b[axis]) * (x - b[axis]) }
  total
}
