// Looks between the cutoffs that calibration has tried.
//
// A pull or a restart can put a dip in the jitter that's too narrow for any fixed step to find. So
// this works out a floor under the jitter for a whole span of cutoffs, and only steps over a span
// that its floor rules out. It just proposes a cutoff, which a real filter then has to try.

part of steady

// A span is ruled out unless it may be steadier by this factor. That leaves some of the promised 1%
// for rounding.
const worth_finding = 1.009

// A span that's narrower than this share of its cutoffs differs only by rounding.
const least_stride = 1e-12

// What a replay does with a sample, which is the same in every trial.
type Move =
  | stay
  | restart
  | smooth(F64)  // Holds how many time constants have passed, for each hertz of `rest_cutoff`.

type Survey { recording: read Recording, rest: read Rest, max_trail: Distance?, moves: List<Move> }
  claim @moves.size == @recording.samples.size and @rest.center.size == @recording.dimensions

fn Recording.survey(self, rest: Rest, base: Settings) -> Survey {
  proved require @samples.size >= 2 and @is_point(rest.center)

  // Each trial's gain is in proportion to its cutoff.
  gain = rest.speeds.gain_for(1.0)
  var filter = @settled_filter(rest.center, base), followed = @samples[0].time
  var moves: List<Move> = [:stay]
  for sample in @samples[1..] {
    estimate = filter.feed(sample.time, sample.reading)
    moves.push(
      if estimate.is_held {
        :stay
      } else if samples.is_gap(followed, sample.time, base.max_gap) {
        :restart
      } else {
        time_constant = low_pass.time_constant(1.0 + gain * low_pass.speed(estimate.velocity))
        :smooth((sample.time - followed).float_seconds() / time_constant)
      }
    )

    if not estimate.is_held { followed = sample.time }
  }

  Survey { recording: self, rest, max_trail: base.max_trail, moves }
}

// Returns the steadiest cutoff to within 1%, or none if `to_beat` is already that near its jitter.
fn Survey.steadiest(self, allowed: Span, to_beat: F64) -> F64? {
  proved require 1e-14 <= allowed.low and 1e-14 <= allowed.high <= 1e8

  claim if result is some(cutoff) { allowed.low <= cutoff <= allowed.high }

  var found: F64? = none, left = allowed, least = to_beat
  while @first_under(left, least) is some(cutoff) {
    invariant left.low == allowed.low and 1e-14 <= left.high <= allowed.high

    found = cutoff
    left.high = cutoff
    least = @jitter_at(cutoff)
  }

  found
}

// Steps down through the span to a cutoff with less than this jitter. It passes over none that
// beats it by 1%.
fn Survey.first_under(self, allowed: Span, jitter: F64) -> F64? {
  proved require 1e-14 <= allowed.low and 1e-14 <= allowed.high <= 1e8

  claim if result is some(cutoff) { allowed.low <= cutoff <= allowed.high }

  var high = allowed.high, stride = 0.1
  while high > allowed.low {
    invariant high <= allowed.high and stride >= 0.0

    low = max(high / (1.0 + stride), allowed.low)
    may_hide_one = worth_finding * @floor(Span { low, high }) < jitter
    if not may_hide_one or stride < least_stride {
      high = low

      // Growing slowly keeps the stride near the longest that works, and wastes few tries.
      stride *= 1.1
    } else if @jitter_at(high) < jitter {
      return high
    } else {
      stride /= 2.0
    }
  }

  none
}

// This is the jitter that `try_cutoff` reports, give or take rounding, and is far quicker to find.
fn Survey.jitter_at(self, cutoff: F64) -> F64 { @floor(Span.only(cutoff)) }

// `try_cutoff` reports at least this jitter for every cutoff in the span, give or take rounding.
fn Survey.floor(self, span: Span) -> F64 {
  @recording.expected_jitter(@replay_floor(span), span, @rest)
}

// Returns a floor under the replay's jitter. It follows the position at the span's mean cutoff, and
// keeps a `leeway` that no other cutoff's position is further from it than.
//
// For speed, this has its own copy of `Track.follow`'s smoothing and `Estimate.pull_within`'s pull.
fn Survey.replay_floor(self, span: Span) -> F64 {
  max_trail = @max_trail else F64.infinity()
  mean = (span.low + span.high) / 2.0
  var position = copy @rest.center, leeway = 0.0, squares = 0.0
  for index, sample in @recording.samples {
    match @moves[index] {
      :stay => {}
      :restart => {
        position = sample.reading
        leeway = 0.0
      }
      :smooth(passed) => {
        // Smoothing leaves this share of the way to the reading. The lowest cutoff leaves the most,
        // and no other's share differs from the mean's by as much.
        left = 1.0 / (1.0 + mean * passed)
        most_left = 1.0 / (1.0 + span.low * passed)
        distance = squared_distance(position, sample.reading).sqrt()
        leeway = most_left * leeway + (most_left - left) * distance

        // Pulls never move two positions apart, and if they're all pulled, they close up.
        least_trail = left * distance - leeway
        if least_trail > max_trail { leeway *= max_trail / least_trail }

        kept = if left * distance > max_trail { max_trail / distance } else { left }
        for axis, x in sample.reading { position[axis] = x + kept * (position[axis] - x) }
      }
    }

    nearest = max(squared_distance(position, @rest.center).sqrt() - leeway, 0.0)
    squares += nearest * nearest
  }

  (squares / F64(@moves.size - 1)).sqrt()
}
