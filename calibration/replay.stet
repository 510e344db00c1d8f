// Gives a recording to a real filter.

part of steady

// A filter's jitter and its speeds over a recording.
type Replay { jitter: F64, speeds: Speeds }

// Runs the recording through a filter that has already settled. The center stands in for the first
// reading, whose noise would otherwise be output unsmoothed.
fn Recording.replay(self, center: List<F64>, settings: Settings) -> Replay {
  proved require @is_point(center)

  claim never panics
  claim identical(
    result.jitter,
    (@replayed_squares(center, settings, @samples.size) / F64(@samples.size - 1)).sqrt(),
  )

  claim every i in 0..@samples.size {
    0.0 <= @replayed_speed(center, settings, i) <= result.speeds.peak
  }

  var filter = Filter.new(@dimensions, settings), squares = 0.0, speeds = 0.0, peak = 0.0
  for index, sample in @samples {
    invariant identical(filter, @replayed(center, settings, index))
    invariant identical(squares, @replayed_squares(center, settings, index))
    invariant peak >= 0.0
    invariant every i in 0..index { 0.0 <= @replayed_speed(center, settings, i) <= peak }
    invariant if filter.latest_time() is some(time) {
      index > 0 and time == @samples[index - 1].time
    }

    reading = if index == 0 { center } else { sample.reading }
    estimate = filter.update(sample.time, reading) catch _ { panic("`add` checked every sample") }
    squares += squared_distance(estimate.position, center)
    speed = low_pass.speed(estimate.velocity)
    prove identical(filter, @replayed(center, settings, index + 1))
    prove identical(speed, @replayed_speed(center, settings, index))
    speeds += speed
    peak = max(peak, speed)
  }

  count = F64(@samples.size - 1)
  Replay { jitter: (squares / count).sqrt(), speeds: Speeds { mean: speeds / count, peak } }
}
