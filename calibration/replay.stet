// Gives a recording to a real filter that has already settled. The center stands in for the first
// reading, whose noise would otherwise be output unsmoothed.

part of steady

// Returns a filter that has had the center in place of the first sample, and is ready for the rest.
fn Recording.settled_filter(self, center: List<F64>, settings: Settings) -> Filter {
  proved require @samples.size >= 1 and @is_point(center)

  claim identical(result, @replayed(center, settings, 1))

  var filter = Filter.new(@dimensions, settings)
  _ = filter.feed(@samples[0].time, center)
  filter
}

// This is `update`, for a time and a reading that come from a recording.
fn Filter.feed(edit self, time: Duration, reading: [F64]) -> Estimate {
  @update(time, reading) catch _ { panic("`add` checked every sample") }
}

// A settled filter's jitter and speeds, over the samples after the first.
type Replay { jitter: F64, mean_speed: F64, peak_speed: F64 }

fn Recording.replay(self, center: List<F64>, settings: Settings) -> Replay {
  proved require @samples.size >= 1 and @is_point(center)

  claim never panics
  claim identical(
    result.jitter,
    (@replayed_squares(center, settings, @samples.size) / F64(@samples.size - 1)).sqrt(),
  )

  claim every i in 0..@samples.size {
    0.0 <= @replayed_speed(center, settings, i) <= result.peak_speed
  }

  proof starts_still(self, center, settings)
  var filter = @settled_filter(center, settings), squares = 0.0, speeds = 0.0, peak_speed = 0.0
  for index in 1..@samples.size {
    invariant identical(filter, @replayed(center, settings, index))
    invariant identical(squares, @replayed_squares(center, settings, index))
    invariant peak_speed >= 0.0
    invariant every i in 0..index { 0.0 <= @replayed_speed(center, settings, i) <= peak_speed }
    invariant filter.latest_time() == @samples[index - 1].time

    estimate = filter.feed(@samples[index].time, @samples[index].reading)
    squares += squared_distance(estimate.position, center)
    speed = low_pass.speed(estimate.velocity)
    prove identical(filter, @replayed(center, settings, index + 1))
    prove identical(speed, @replayed_speed(center, settings, index))
    speeds += speed
    peak_speed = max(peak_speed, speed)
  }

  count = F64(@samples.size - 1)
  Replay { jitter: (squares / count).sqrt(), mean_speed: speeds / count, peak_speed }
}
