// Calibrates 10,000 samples in two dimensions, and prints how long that took.
//
// Fast flicker on a slight drift is the slowest kind of recording that's known. With this
// `max_trail`, the jitter hardly changes over a wide range of cutoffs, so few are easily ruled out.

import steady { Jitter, Recording, Settings }

fn main() {
  var recording = Recording.new(2)
  for i in 0..10_000 {
    recording.add(i * 8ms, [500.0 + F64(i % 2) + F64(i) / 100_000.0, 300.0])
  }

  base = Settings { max_jump: 10.0, max_trail: 0.52 }
  start = Clock.monotonic()
  var least = 0.0
  _ = recording.calibrate(0.0, base) catch :out_of_reach(jitter) { least = jitter }
  refused = Clock.monotonic()
  calibration = recording.calibrate(Jitter.of(least) else panic("least isn't a jitter"), base)
  Console.print(
    "refused in {refused - start}, and reached {least} in {Clock.monotonic() - refused}"
  )
  if not 0.0 < calibration.jitter <= least { panic("the jitter isn't the one that was offered") }

  // Each call should take about a second at most. This leaves room for a slow or busy machine.
  if Clock.monotonic() - start > 20s { panic("calibration is far too slow") }
}
