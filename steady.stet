// Smooths the positions from a stylus, a touch screen or a hand controller, in any number of
// dimensions. It smooths heavily at rest, to remove jitter, and less as the speed rises, to keep
// up.

pub module

part calibration, calibration_terms, proofs/gain, proofs/search

must only panic explicitly

import math { tau }
import ./low_pass { is_between, squared_distance }
import ./method
import ./samples

// The furthest from zero that a coordinate may be.
pub const max_coordinate = samples.max_coordinate

// How many coordinates a position has, which is at least 1.
pub type Dimensions = samples.Dimensions

// Why a sample was refused: `:time_did_not_advance`, `:wrong_dimensions` or `:bad_coordinate`.
pub type Refusal = samples.Refusal

pub type Hertz = F64 where it > 0.0 and it.is_finite()
pub type Gain = F64 where it >= 0.0 and it.is_finite()
pub type Gap = Duration where it > 0s

// The defaults suit positions in pixels.
pub data Settings {
  // The cutoff at rest. A lower one is steadier, and lags more in slow movement.
  rest_cutoff: Hertz = 1.0,
  // The hertz that are added to the cutoff for each unit per second of speed. A higher gain follows
  // fast movement more closely, and 0 turns that off.
  speed_gain: Gain = 0.02,
  // The cutoff for the velocity. A higher one notices starts and stops sooner, and is noisier.
  velocity_cutoff: Hertz = 3.0,
  // After a longer gap than this between samples, the output restarts at the new reading.
  max_gap: Gap = 250ms,
}

fn Settings.cutoff_at(self, speed: F64) -> F64 {
  proved require speed >= 0.0

  claim result >= @rest_cutoff

  if @speed_gain == 0.0 { @rest_cutoff } else { @rest_cutoff + @speed_gain * speed }
}

// What the filter makes of the samples so far.
pub data Estimate {
  position: List<F64>,
  // In the position's units per second. It's zero at a restart.
  velocity: List<F64>,
  // The average age of the readings that make up the position, each counted by its share. In
  // steady movement, that's exactly how long ago the pointer was there. It's zero at a restart.
  lag_seconds: F64,
}

pub type Filter {
  // These may be changed at any time, and apply from the next sample.
  pub settings: Settings,
  pub readonly dimensions: Dimensions,
  track: Track?,
}
  claim if @track is some(track) { track.reading.size == @dimensions }

// What a filter remembers once it has accepted a sample.
type Track { time: Duration, reading: List<F64>, estimate: Estimate }
  claim @estimate.position.size == @reading.size and @estimate.velocity.size == @reading.size
  claim samples.is_in_range(@reading) and samples.is_in_range(@estimate.position)
  claim low_pass.is_bounded(@estimate.velocity)
  // No interval is long enough to change a number this large, so the lag can't grow past it.
  claim 0.0 <= @estimate.lag_seconds <= 1e30

pub fn Filter.new(dimensions: Dimensions, settings: Settings = Settings {}) -> Filter {
  claim result.dimensions == dimensions and identical(result.settings, settings)
  claim result.track is none and result.estimate() is none

  Filter { settings, dimensions, track: none }
}

// Takes the next sample, and returns the new estimate. `time` is when the device took the reading,
// counted from any fixed moment. A sample that's refused changes nothing.
pub fn Filter.update(edit self, time: Duration, reading: [F64]) -> Estimate fails Refusal {
  spec before = old @track
  spec advances = before is not some(last) or time > last.time
  spec restarts = before is not some(last)
    or time.micros() > last.time.micros() + (old @settings).max_gap.micros()
  spec fits = reading.size == old @dimensions
  spec is_usable = fits and samples.is_in_range(reading)

  claim never panics
  claim succeeds == (advances and is_usable)
  claim if not advances { fails :time_did_not_advance }
  claim if advances and not fits { fails :wrong_dimensions }
  claim if advances and fits and not is_usable { fails :bad_coordinate }
  claim if fails { identical(self, old self) }
  claim @dimensions == old @dimensions and identical(@settings, old @settings)
  claim if succeeds {
    @track is some(now)
      and now.time == time
      and identical(now.reading[..], reading)
      and identical(now.estimate, result)
  }

  claim if succeeds {
    result.position.size == @dimensions and result.velocity.size == @dimensions
  }

  claim if succeeds {
    every x in result.position { x.is_finite() }
  }

  claim if succeeds {
    every v in result.velocity { v.is_finite() }
  }

  claim if succeeds { result.lag_seconds.is_finite() and result.lag_seconds >= 0.0 }
  claim if succeeds { @estimate() is some(latest) and identical(latest, result) }

  claim if succeeds and restarts {
    identical(result.position[..], reading)
      and result.lag_seconds == 0.0
      and every v in result.velocity { v == 0.0 }
  }

  claim if succeeds and before is some(last) {
    every axis, x in result.position { is_between(x, last.estimate.position[axis], reading[axis]) }
  }

  claim if succeeds and not restarts {
    before is some(last) and follows(result, last, time, reading, @settings)
  }

  samples.check(time, reading, @track?.time, @dimensions)
  if edit @track is some(track) and not samples.is_gap(track.time, time, @settings.max_gap) {
    track.follow(time, reading, @settings)
    return track.estimate
  }

  track = Track.start(time, reading)
  @track = track
  track.estimate
}

// Whether `next` is what the method makes of a sample that comes within the gap limit of `last`.
spec fn follows(
  next: Estimate,
  last: Track,
  time: Duration,
  reading: [F64],
  settings: Settings,
) -> Bool {
  seconds = (time - last.time).float_seconds()
  speed = method.sum_of_squares(next.velocity).sqrt()
  share = method.share(seconds, method.cutoff(settings.rest_cutoff, settings.speed_gain, speed))
  velocity_share = method.share(seconds, settings.velocity_cutoff)

  reading.size == last.reading.size == next.position.size == next.velocity.size
    and identical(next.lag_seconds, (1.0 - share) * (last.estimate.lag_seconds + seconds))
    and (every axis, x in next.position {
      identical(x, method.toward(last.estimate.position[axis], reading[axis], share))
    })
    and every axis, v in next.velocity {
      identical(
        v,
        method.toward(
          last.estimate.velocity[axis],
          (reading[axis] - last.reading[axis]) / seconds,
          velocity_share,
        ),
      )
    }
}

// Returns the result of the last successful `update`, or none if there hasn't been one.
pub fn Filter.estimate(self) -> Estimate? { @track?.estimate }

// Forgets every sample, so that the next one may have any time and is output exactly. Call it when
// a new stroke begins, or when the device's clock has been set back.
pub fn Filter.reset(edit self) {
  claim identical(self, Filter.new(old @dimensions, old @settings))
  claim @estimate() is none

  @track = none
}

fn Track.start(time: Duration, reading: [F64]) -> Track {
  proved require samples.is_in_range(reading)

  estimate = Estimate {
    position: reading,
    velocity: List.filled(reading.size, 0.0),
    lag_seconds: 0.0,
  }

  Track { time, reading, estimate }
}

fn Track.follow(edit self, time: Duration, reading: [F64], settings: Settings) {
  proved require time > @time
  proved require reading.size == @reading.size and samples.is_in_range(reading)

  claim follows(@estimate, old self, time, reading, settings)

  seconds = (time - @time).float_seconds()
  low_pass.smooth_velocity(
    edit @estimate.velocity,
    @reading,
    reading,
    seconds,
    settings.velocity_cutoff,
  )

  // All the axes share one cutoff, so that a slanted line isn't bent.
  weight = low_pass.weight(seconds, settings.cutoff_at(low_pass.speed(@estimate.velocity)))
  low_pass.smooth(edit @estimate.position, reading, weight)

  // The old readings have aged by the interval, and the new one has no age.
  @estimate.lag_seconds = (1.0 - weight) * (@estimate.lag_seconds + seconds)
  @time = time
  @reading = reading
}
