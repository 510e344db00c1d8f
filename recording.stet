// Keeps the samples from a pointer at rest, for calibration.

part of steady

// The samples from a pointer that's being held still. Two or three seconds are usually enough.
pub type Recording { pub readonly dimensions: Dimensions, samples: List<Sample> }
  claim every sample in @samples {
    sample.reading.size == @dimensions and samples.is_in_range(sample.reading)
  }
  claim every j in 0..@samples.size {
    every i in 0..j { @samples[i].time < @samples[j].time }
  }

pub fn Recording.new(dimensions: Dimensions) -> Recording {
  claim result.dimensions == dimensions and result.samples.is_empty()

  Recording { dimensions, samples: [] }
}

// Adds a sample. It refuses the same ones as `Filter.update`, and then nothing changes.
pub fn Recording.add(edit self, time: Duration, reading: [F64]) fails Refusal {
  spec advances = (old @samples).last() is not some(last) or time > last.time
  spec fits = reading.size == old @dimensions
  spec is_usable = fits and samples.is_in_range(reading)

  claim succeeds == (advances and is_usable)
  claim if not advances { fails :time_did_not_advance }
  claim if advances and not fits { fails :wrong_dimensions }
  claim if advances and fits and not is_usable { fails :bad_coordinate }
  claim if fails { identical(self, old self) }
  claim @dimensions == old @dimensions
  claim if succeeds {
    @samples.size == (old @samples).size + 1
      and identical(@samples[..@samples.size - 1], (old @samples)[..])
      and @samples.last() is some(added)
      and added.time == time
      and identical(added.reading[..], reading)
  }

  samples.check(time, reading, @samples.last()?.time, @dimensions)
  @samples.push(Sample { time, reading })
}

// Returns the time from the first sample to the last, or zero if there are none.
pub fn Recording.duration(self) -> Duration {
  claim result
    == if @samples.first() is some(first) and @samples.last() is some(last) {
      last.time - first.time
    } else {
      0s
    }

  if @samples.is_empty() { 0s } else { @samples[@samples.size - 1].time - @samples[0].time }
}

// Returns the readings' own jitter, which is their root mean square distance from their mean. It
// counts every reading, however wild, and is none until there are two.
pub fn Recording.noise(self) -> F64? {
  if @samples.size < 2 { return none }
  is_wild = @find_wild(none)
  @noise_around(@center(is_wild), is_wild)
}

fn Recording.has_gap(self, limit: Duration) -> Bool {
  for i in 1..@samples.size {
    if samples.is_gap(@samples[i - 1].time, @samples[i].time, limit) { return true }
  }

  false
}

fn Recording.shortest_interval(self) -> Duration {
  proved require @samples.size >= 2

  claim 0s < result <= @duration()

  var shortest = @duration()
  for i in 1..@samples.size {
    shortest = min(shortest, @samples[i].time - @samples[i - 1].time)
  }

  shortest
}
