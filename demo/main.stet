// Calibrates a simulated stylus at rest, and then smooths it through a flick to the right.

import random
import steady { Filter, Recording }

// Returns the true x: it's still, moves at 800 px/s from 3.1 s to 3.4 s, and is still again.
fn true_x(time: Duration) -> F64 {
  100.0 + 800.0 * (time.clamp(3.1s, 3.4s) - 3.1s).float_seconds()
}

// Waits 6 to 10 ms for the stylus, and returns its noisy reading.
fn read_stylus(edit time: Duration, edit rng: random.Rng) -> [F64; 2] {
  time += 6ms + rng.below(4000) * 1us
  [true_x(time) + rng.normal(), 50.0 + rng.normal()]
}

fn row(cells: [Text]) -> Text { cells.map(cell => cell.pad_start(10)).join("") }

fn main() {
  var rng = random.new(1), time = 0s

  var recording = Recording.new(2)
  while time < 2.5s {
    reading = read_stylus(edit time, edit rng)
    recording.add(time, reading)
  }

  calibration = recording.calibrate(0.35)
  noise = recording.noise() else panic("a recording that was calibrated has samples")
  Console.print(
    "Jitter at rest: {noise.to_fixed(2)} px raw, {calibration.jitter.to_fixed(2)} px smoothed"
  )
  Console.print(row(["ms", "true x", "raw x", "smooth x", "px/s", "lag ms"]))

  var filter = Filter.new(2, calibration.settings), next_row = 2.9s
  while time < 3.9s {
    reading = read_stylus(edit time, edit rng)

    // Real devices repeat a timestamp now and then. Skipping that sample is all that's needed.
    estimate = filter.update(time, reading) catch :time_did_not_advance { continue }
    if time < next_row { continue }
    next_row += 80ms
    numbers = [
      true_x(time),
      reading[0],
      estimate.position[0],
      estimate.velocity[0],
      1000.0 * estimate.lag_seconds,
    ]
    Console.print(row(["{time.ms()}"] + numbers.map(number => number.to_fixed(1))))
  }
}
