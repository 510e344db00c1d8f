// Works out the gain that goes with a cutoff, and the jitter to expect from the two.

part of steady

// Noise looks like slow movement. Its mean speed may raise the cutoff by at most this share.
const max_mean_rise = 0.25

// A rare flicker is far faster than that mean, and may raise the cutoff by at most this share.
const max_peak_rise = 1.0

// The cutoffs from `low` to `high`.
type Span { low: F64, high: F64 }

fn Span.only(cutoff: F64) -> Span { Span { low: cutoff, high: cutoff } }

// Chooses the gain that suits a cutoff, and works out how the two would do at rest.
fn Recording.try_cutoff(self, cutoff: F64, rest: Rest, base: Settings) -> Calibration {
  proved require @duration() > 0s and 1e-14 <= cutoff <= 1e8
  proved require spans_ten(@duration().float_seconds(), cutoff)
  proved require @is_point(rest.center)

  claim result.settings.rest_cutoff == cutoff and suits(result.settings, rest.speeds)
  claim keeps_others(result.settings, base)
  claim result.jitter.is_nan() or @replay(rest.center, result.settings).jitter <= result.jitter

  gain = rest.speeds.gain_for(cutoff)
  settings = Settings {
    ..base,
    rest_cutoff: Hertz.of(cutoff) else panic("a recording's duration is positive and finite"),
    speed_gain: Gain.of(gain) else panic("a square root is either zero or far from it"),
  }

  replayed = @replay(rest.center, settings).jitter
  jitter = @expected_jitter(replayed, Span.only(cutoff), rest)
  cutoff_at_rest = rest.speeds.at_rest(cutoff)
  prove jitter.is_nan() or replayed <= jitter by {
    hidden = @hidden_share(cutoff_at_rest)
    if not hidden.is_nan() and not replayed.is_nan() {
      prove cutoff_at_rest >= cutoff
      little_is_hidden(cutoff, cutoff_at_rest, @duration().float_seconds())
      correction_raises(replayed, hidden)
    }
  }

  Calibration {
    settings,
    jitter,
    rest_lag_seconds: low_pass.time_constant(cutoff_at_rest),
    wild_readings: rest.wild_readings,
  }
}

// Returns the largest gain with which neither speed raises the cutoff by more than it may.
fn Speeds.gain_for(self, cutoff: F64) -> F64 {
  if @mean > 0.0 {
    min(max_mean_rise * cutoff / @mean, max_peak_rise * cutoff / @peak)
  } else {
    0.0
  }
}

// Returns what the mean speed raises a cutoff to, with that gain.
fn Speeds.at_rest(self, cutoff: F64) -> F64 { cutoff + @gain_for(cutoff) * @mean }

// Returns the jitter to expect in use, for a cutoff whose replay had the jitter `replayed`. Given a
// span of cutoffs and a floor under their replays, it returns a floor under their jitters.
//
// Without `inline`, calibration does about 1% more work.
inline fn Recording.expected_jitter(self, replayed: F64, cutoffs: Span, rest: Rest) -> F64 {
  at_rest = Span { low: rest.speeds.at_rest(cutoffs.low), high: rest.speeds.at_rest(cutoffs.high) }

  // A replay catches slow noise, such as a hand's tremor. But a short one can be steady by luck, so
  // expect no better than on white noise of the same size.
  max(
    replayed / (1.0 - @hidden_share(at_rest.high)).sqrt(),
    rest.noise * @white_noise_left(at_rest),
  )
}

// A replay measures from a center that was fitted to the same readings, which hides about this
// share of the squared jitter.
fn Recording.hidden_share(self, cutoff: F64) -> F64 {
  2.0 * low_pass.time_constant(cutoff) / @duration().float_seconds()
}

// Returns the share of white noise that gets through a settled filter with a fixed cutoff, if the
// recording's intervals repeat. Uneven ones let more through, since a few readings weigh the most.
// For a span of more than one cutoff, it returns a floor under their shares.
fn Recording.white_noise_left(self, cutoffs: Span) -> F64 {
  // The output's variance is `added` by the readings so far, plus `kept` times what it began with.
  var added = 0.0, kept = 1.0, total_added = 0.0, total_kept = 0.0
  for i in 1..@samples.size {
    seconds = (@samples[i].time - @samples[i - 1].time).float_seconds()
    weight = low_pass.weight(seconds, cutoffs.low)
    left = 1.0 - low_pass.weight(seconds, cutoffs.high)
    decay = left * left
    added = decay * added + weight * weight
    kept *= decay
    total_added += added
    total_kept += kept
  }

  // A filter that has settled ends the recording with the variance that it began with.
  settled = added / (1.0 - kept)
  ((total_added + total_kept * settled) / F64(@samples.size - 1)).sqrt()
}
