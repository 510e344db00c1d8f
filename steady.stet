// Smooths the positions from a stylus, a touch screen or a hand controller, in any number of
// dimensions. It smooths heavily at rest, to remove jitter, and less as the speed rises, to keep
// up.

pub module

part recording, calibration
part calibration/rest, calibration/replay, calibration/trial
part calibration/search, calibration/survey, calibration/terms
part proofs/gain, proofs/replay, proofs/search

must only panic explicitly

import math { tau }
import ./low_pass { is_between, squared_distance }
import ./method
import ./samples { Sample }

// The furthest from zero that a coordinate may be.
pub const max_coordinate = samples.max_coordinate

// How many coordinates a position has, which is at least 1.
pub type Dimensions = samples.Dimensions

// Why a sample was refused: `:time_did_not_advance`, `:wrong_dimensions` or `:bad_coordinate`.
pub type Refusal = samples.Refusal

pub type Hertz = F64 where it > 0.0 and it.is_finite()
pub type Gain = F64 where it >= 0.0 and it.is_finite()
pub type Gap = Duration where it > 0s
pub type Distance = F64 where it > 0.0 and it.is_finite()

// The defaults suit positions in pixels.
pub data Settings {
  // The cutoff at rest. A lower one is steadier, and lags more in slow movement.
  rest_cutoff: Hertz = 1.0,
  // The hertz that are added to the cutoff for each unit per second of speed. A higher gain follows
  // fast movement more closely, and 0 turns that off.
  speed_gain: Gain = 0.02,
  // The cutoff for the velocity. A higher one notices starts and stops sooner, and is noisier.
  velocity_cutoff: Hertz = 3.0,
  // After a longer gap than this since the last followed reading, the output restarts at the new
  // one.
  max_gap: Gap = 250ms,
  // How far a reading may be from the last followed one, beyond what the pointer's speed explains.
  // One that's further is held, unless the one before it was too far as well. None follows them
  // all.
  max_jump: Distance? = none,
  // How far the position may be from a reading that's followed. If smoothing leaves it further,
  // it's pulled straight toward the reading. None never pulls it.
  max_trail: Distance? = none,
}

fn Settings.cutoff_at(self, speed: F64) -> F64 {
  proved require speed >= 0.0

  claim result >= @rest_cutoff

  if @speed_gain == 0.0 { @rest_cutoff } else { @rest_cutoff + @speed_gain * speed }
}

// What the filter makes of the samples so far.
pub data Estimate {
  position: List<F64>,
  // In the position's units per second. It's zero at a restart.
  velocity: List<F64>,
  // The average age of the readings that make up the position, each counted by its share. In
  // steady movement, that's exactly how long ago the pointer was there. It's zero at a restart.
  lag_seconds: F64,
  // Whether the reading was ignored because of `max_jump`, so that only the lag has changed.
  is_held: Bool = false,
}

pub type Filter {
  // These may be changed at any time, and apply from the next sample.
  pub settings: Settings,
  pub readonly dimensions: Dimensions,
  // The laws in proved.stet read these two.
  internal readonly track: Track?,
  internal readonly latest: Verdict,
}
  claim if @track is some(track) { track.reading.size == @dimensions }
  claim if @latest is :held(time) { @track is some(track) and track.time < time }

// What a filter made of an accepted sample.
internal type Verdict =
  | near            // It wasn't far, so it was followed. A filter with no samples says this too.
  | held(Duration)  // It was far. Only its time is kept.
  | far_again       // It was far, and so was the one before, so it was followed.

// The last reading that was followed, and the estimate that it gave.
internal type Track {
  internal readonly time: Duration,
  reading: List<F64>,
  internal readonly estimate: Estimate,
}
  claim not @estimate.is_held
  claim @estimate.position.size == @reading.size and @estimate.velocity.size == @reading.size
  claim samples.is_in_range(@reading) and samples.is_in_range(@estimate.position)
  claim low_pass.is_bounded(@estimate.velocity)
  // No interval is long enough to change a number this large, so the lag can't grow past it.
  claim 0.0 <= @estimate.lag_seconds <= 1e30

pub fn Filter.new(dimensions: Dimensions, settings: Settings = Settings {}) -> Filter {
  claim result.dimensions == dimensions and identical(result.settings, settings)
  claim result.track is none and result.latest is :near and result.estimate() is none

  Filter { settings, dimensions, track: none, latest: :near }
}

// Takes the next sample, and returns the new estimate. `time` is when the device took the reading,
// counted from any fixed moment. A sample that's refused changes nothing. One that's accepted is
// followed, unless `max_jump` has it held.
pub fn Filter.update(edit self, time: Duration, reading: [F64]) -> Estimate fails Refusal {
  spec before = old @track
  spec verdict = old @latest
  spec advances = (before is not some(last) or time > last.time)
    and (verdict is not :held(held_time) or time > held_time)
  spec restarts = before is not some(last)
    or time.micros() > last.time.micros() + (old @settings).max_gap.micros()
  spec fits = reading.size == old @dimensions
  spec is_usable = fits and samples.is_in_range(reading)
  spec is_far = not restarts and before is some(last) and jumps(last, time, reading, old @settings)

  claim never panics
  claim succeeds == (advances and is_usable)
  claim if not advances { fails :time_did_not_advance }
  claim if advances and not fits { fails :wrong_dimensions }
  claim if advances and fits and not is_usable { fails :bad_coordinate }
  claim if fails { identical(self, old self) }
  claim @dimensions == old @dimensions and identical(@settings, old @settings)

  claim if succeeds and @settings.max_jump is none { not result.is_held }
  claim if succeeds { result.is_held == (is_far and verdict is :near) }
  claim if succeeds {
    @latest == if result.is_held { :held(time) } else if is_far { :far_again } else { :near }
  }

  claim if succeeds and result.is_held {
    identical(@track, before)
      and before is some(last)
      and identical(result.position, last.estimate.position)
      and identical(result.velocity, last.estimate.velocity)
      and identical(
        result.lag_seconds,
        last.estimate.lag_seconds + (time - last.time).float_seconds(),
      )
  }

  claim if succeeds and not result.is_held {
    @track is some(now)
      and now.time == time
      and identical(now.reading[..], reading)
      and identical(now.estimate, result)
  }

  claim if succeeds {
    result.position.size == @dimensions and result.velocity.size == @dimensions
  }

  claim if succeeds {
    every x in result.position { x.is_finite() }
  }

  claim if succeeds {
    every v in result.velocity { v.is_finite() }
  }

  claim if succeeds { result.lag_seconds.is_finite() and result.lag_seconds >= 0.0 }
  claim if succeeds { @estimate() is some(latest) and identical(latest, result) }

  claim if succeeds and restarts {
    identical(result.position[..], reading)
      and result.lag_seconds == 0.0
      and every v in result.velocity { v == 0.0 }
  }

  claim if succeeds and before is some(last) {
    every axis, x in result.position { is_between(x, last.estimate.position[axis], reading[axis]) }
  }

  claim if succeeds and not restarts and not result.is_held {
    before is some(last) and follows(result, last, time, reading, @settings)
  }

  samples.check(time, reading, @latest_time(), @dimensions)
  if edit @track is some(track) and not samples.is_gap(track.time, time, @settings.max_gap) {
    if not track.is_far(time, reading, @settings.max_jump) {
      @latest = :near
    } else if @latest is :near {
      @latest = :held(time)
      return track.held_until(time)
    } else {
      @latest = :far_again
    }

    track.follow(time, reading, @settings)
    return track.estimate
  }

  track = Track.start(time, reading)
  @track = track
  @latest = :near
  track.estimate
}

// Whether a sample that comes within the gap limit of `last` is far from it.
spec fn jumps(last: Track, time: Duration, reading: [F64], settings: Settings) -> Bool {
  max_jump = settings.max_jump else return false
  speed = method.sum_of_squares(last.estimate.velocity).sqrt()
  method.squares_between(reading, last.reading).sqrt()
    > max_jump + 2.0 * speed * (time - last.time).float_seconds()
}

// Whether `next` is what the method makes of a sample that comes within the gap limit of `last`.
internal spec fn follows(
  next: Estimate,
  last: Track,
  time: Duration,
  reading: [F64],
  settings: Settings,
) -> Bool {
  seconds = (time - last.time).float_seconds()
  speed = method.sum_of_squares(next.velocity).sqrt()
  share = method.share(seconds, method.cutoff(settings.rest_cutoff, settings.speed_gain, speed))
  velocity_share = method.share(seconds, settings.velocity_cutoff)
  smoothed = method.each_toward(last.estimate.position, reading, share)
  lag_seconds = (1.0 - share) * (last.estimate.lag_seconds + seconds)

  reading.size == last.reading.size == next.position.size == next.velocity.size
    and is_limited(next, smoothed, lag_seconds, reading, settings.max_trail)
    and every axis, v in next.velocity {
      identical(
        v,
        method.toward(
          last.estimate.velocity[axis],
          (reading[axis] - last.reading[axis]) / seconds,
          velocity_share,
        ),
      )
    }
}

// Whether `next` has the position and the lag that `max_trail` makes of those that smoothing left.
spec fn is_limited(
  next: Estimate,
  smoothed: [F64],
  lag_seconds: F64,
  reading: [F64],
  max_trail: Distance?,
) -> Bool {
  trail = method.squares_between(smoothed, reading).sqrt()
  if max_trail is some(limit) and trail > limit {
    identical(next.position[..], method.each_toward(reading, smoothed, limit / trail))
      and identical(next.lag_seconds, lag_seconds * (limit / trail))
  } else {
    identical(next.position[..], smoothed) and identical(next.lag_seconds, lag_seconds)
  }
}

// Returns the result of the last successful `update`, or none if there hasn't been one.
pub fn Filter.estimate(self) -> Estimate? {
  track = try @track
  if @latest is :held(time) { track.held_until(time) } else { track.estimate }
}

// Returns the time of the last sample that was accepted.
fn Filter.latest_time(self) -> Duration? {
  if @latest is :held(time) { time } else { @track?.time }
}

// Forgets every sample, so that the next one may have any time and is output exactly. Call it when
// a new stroke begins, or when the device's clock has been set back.
pub fn Filter.reset(edit self) {
  claim identical(self, Filter.new(old @dimensions, old @settings))
  claim @estimate() is none

  @track = none
  @latest = :near
}

fn Track.start(time: Duration, reading: [F64]) -> Track {
  proved require samples.is_in_range(reading)

  estimate = Estimate {
    position: reading,
    velocity: List.filled(reading.size, 0.0),
    lag_seconds: 0.0,
  }

  Track { time, reading, estimate }
}

fn Track.is_far(self, time: Duration, reading: [F64], max_jump: Distance?) -> Bool {
  proved require reading.size == @reading.size

  jump = max_jump else return false

  // The pointer may have gone twice as far as its speed suggests.
  reach = jump + 2.0 * low_pass.speed(@estimate.velocity) * (time - @time).float_seconds()
  squared_distance(reading, @reading).sqrt() > reach
}

// Returns the estimate for a reading that's held at `time`. The readings in it have only aged.
fn Track.held_until(self, time: Duration) -> Estimate {
  lag_seconds = @estimate.lag_seconds + (time - @time).float_seconds()
  Estimate { ..@estimate, lag_seconds, is_held: true }
}

// Smooths the estimate toward a reading. `Recording.survey` and `Survey.replay_floor` have their
// own fast copy of the position's smoothing, which has to change with this.
fn Track.follow(edit self, time: Duration, reading: [F64], settings: Settings) {
  proved require time > @time
  proved require reading.size == @reading.size and samples.is_in_range(reading)

  claim follows(@estimate, old self, time, reading, settings)

  seconds = (time - @time).float_seconds()
  low_pass.smooth_velocity(
    edit @estimate.velocity,
    @reading,
    reading,
    seconds,
    settings.velocity_cutoff,
  )

  // All the axes share one cutoff, so that a slanted line isn't bent.
  weight = low_pass.weight(seconds, settings.cutoff_at(low_pass.speed(@estimate.velocity)))
  low_pass.smooth(edit @estimate.position, reading, weight)
  prove identical(
    @estimate.position[..],
    method.each_toward((old self).estimate.position, reading, weight),
  )

  // The old readings have aged by the interval, and the new one has no age.
  @estimate.lag_seconds = (1.0 - weight) * (@estimate.lag_seconds + seconds)
  if settings.max_trail is some(max_trail) { @estimate.pull_within(max_trail, reading) }
  @time = time
  @reading = reading
}

// If the position is more than `max_trail` from the reading, pulls it straight in to that distance.
// `Survey.replay_floor` has its own fast copy of the pull, which has to change with this.
fn Estimate.pull_within(edit self, max_trail: Distance, reading: [F64]) {
  proved require reading.size == @position.size
  proved require samples.is_in_range(reading) and samples.is_in_range(@position)
  proved require 0.0 <= @lag_seconds <= 1e30

  claim is_limited(self, old @position, old @lag_seconds, reading, max_trail)
  claim every axis, x in @position { is_between(x, (old @position)[axis], reading[axis]) }
  claim samples.is_in_range(@position)
  claim 0.0 <= @lag_seconds <= old @lag_seconds

  trail = squared_distance(@position, reading).sqrt()
  if trail > max_trail {
    kept = max_trail / trail
    low_pass.pull(edit @position, reading, kept)

    // The rest of the position is now the new reading, which has no age.
    @lag_seconds *= kept
  }
}
