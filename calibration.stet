// Suggests settings from a recording of a pointer at rest.
//
// The work is in calibration/. rest.stet measures the recording, trial.stet says how one cutoff
// would do on it, and search.stet chooses which cutoffs to try.

part of steady

// At most one reading in this many may be wild.
const readings_per_wild = 10

// A root mean square distance from the resting point, in the position's units.
pub type Jitter = F64 where it >= 0.0

pub data Calibration {
  settings: Settings,
  // The jitter to expect at rest with these settings.
  jitter: F64,
  // The lag to expect at rest. It falls as the speed rises.
  rest_lag_seconds: F64,
  // How many readings were more than `max_jump` from the median point. The resting point and the
  // noise leave those out.
  wild_readings: Size,
}

pub type CalibrationError =
  | too_few_samples
  | interrupted  // The recording has a gap that would restart the filter.
  | too_many_wild  // Over a tenth of the readings are more than `max_jump` from the median point.
  | out_of_reach(F64)  // Holds the least jitter that `calibrate` accepts for this recording.
  | trail_too_short(F64)  // The same, but the call would succeed without `max_trail`.

CalibrationError is Shown {
  fn text(self) -> Text {
    match self {
      :too_few_samples => "the recording needs at least two samples"
      :interrupted => "the recording has a gap that's longer than max_gap"
      :too_many_wild => "over a tenth of the readings are more than max_jump from the median point"
      :out_of_reach(least) => "the recording is too short or unsteady for a jitter below {least}"
      :trail_too_short(least) => "max_trail is too near the noise for a jitter below {least}"
    }
  }
}

// Suggests settings that keep the jitter at rest within `max_jitter`, with little lag. It chooses
// `rest_cutoff` and `speed_gain`, and takes the others from `base`.
pub fn Recording.calibrate(self, max_jitter: Jitter, base: Settings = Settings {}) -> Calibration
    fails CalibrationError {
  spec resting_point = @center(@find_wild(base.max_jump))
  spec wild_count = @wild_count(base.max_jump)
  spec without_trail = Settings { ..base, max_trail: none }
  spec is_interrupted = any i in 1..@samples.size {
    @samples[i].time.micros() > @samples[i - 1].time.micros() + base.max_gap.micros()
  }

  claim (fails :too_few_samples) == (@samples.size < 2)
  claim (fails :interrupted) == is_interrupted
  claim (fails :too_many_wild)
    == (@samples.size >= 2 and not is_interrupted and 10 * wild_count > @samples.size)
  claim if succeeds { result.wild_readings == wild_count }
  claim if fails :out_of_reach(least) { not (least <= max_jitter) }
  claim if fails :trail_too_short(least) { not (least <= max_jitter) }
  claim if @samples.size >= 2 and not is_interrupted and 10 * wild_count <= @samples.size {
    succeeds == (@search(max_jitter, @rest(base), base).jitter <= max_jitter)
      and (fails :trail_too_short(_))
        == (fails and @search(max_jitter, @rest(without_trail), without_trail).jitter <= max_jitter)
  }

  claim if succeeds {
    @replay(resting_point, result.settings).jitter <= result.jitter <= max_jitter
  }

  claim if succeeds {
    spans_ten(@duration().float_seconds(), result.settings.rest_cutoff)
  }

  // Nothing in the recording is taken for movement.
  claim if succeeds {
    every i in 0..@samples.size {
      at_most_doubles(result.settings, @replayed_speed(resting_point, result.settings, i))
    }
  } by {
    no_sample_doubles(
      self,
      resting_point,
      base,
      result.settings,
      @resting_speeds(resting_point, base),
    )
  }

  claim if succeeds {
    at_most_doubles(result.settings, @first_speed(resting_point, result.settings))
  } by {
    same_first_speed(self, resting_point, base, result.settings)
    slower_is_allowed(
      result.settings,
      @resting_speeds(resting_point, base),
      @first_speed(resting_point, base),
    )
  }

  claim if succeeds { suits(result.settings, @resting_speeds(resting_point, base)) }
  claim if succeeds { keeps_others(result.settings, base) }

  if @samples.size < 2 { fail CalibrationError.too_few_samples }
  if @has_gap(base.max_gap) { fail CalibrationError.interrupted }

  rest = @rest(base)
  if readings_per_wild * rest.wild_readings > @samples.size { fail CalibrationError.too_many_wild }

  best = @search(max_jitter, rest, base)
  if best.jitter <= max_jitter { return best }

  unlimited = Settings { ..base, max_trail: none }
  if base.max_trail is not none
      and @search(max_jitter, @rest(unlimited), unlimited).jitter <= max_jitter {
    fail CalibrationError.trail_too_short(best.jitter)
  }

  fail CalibrationError.out_of_reach(best.jitter)
}
