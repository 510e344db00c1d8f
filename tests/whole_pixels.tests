// Checks calibration on a screen that reports whole pixels, where a resting finger gives the same
// reading over and over, with a flicker to the next pixel now and then.

import steady { Filter, Settings }
import ./helpers { flickering, flickers_where, is_about, least_jitter, pixel, record, run }

test "one flicker is smoothed away" {
  calibration = record(flickers_where(i => i == 150)).calibrate(0.02)
  expect is_about(calibration.settings.rest_cutoff, 1.478)
  expect is_about(calibration.settings.speed_gain, 0.0902)
  expect is_about(calibration.rest_lag_seconds, 0.107)

  var filter = Filter.new(2, calibration.settings)
  for i in 0..300 {
    position = filter.update(i * 8ms, pixel(i == 150)).position
    expect position[0].is_near(500.0, 0.14) and position[1] == 300.0
  }
}

test "the least jitter on offer for one flicker is a quarter of the noise" {
  recording = record(flickers_where(i => i == 150))
  least = least_jitter(recording, 0.005)
  expect is_about(least, 0.01438)
  expect recording.calibrate(least).jitter <= least
}

test "frequent flickers don't cost lag that isn't needed" {
  calibration = record(flickers_where(i => i % 25 == 12)).calibrate(0.1)
  expect is_about(calibration.rest_lag_seconds, 0.02413)
  expect is_about(calibration.settings.rest_cutoff, 6.105)
  expect is_about(calibration.settings.speed_gain, 0.3744)
}

test "the mean speed decides the gain if every other sample flickers" {
  calibration = record(flickering()).calibrate(0.2)
  expect is_about(calibration.settings.rest_cutoff, 6.039)
  expect is_about(calibration.settings.speed_gain, 0.1723)
  expect is_about(calibration.rest_lag_seconds, 0.02108)
}

test "a flicker lowers the gain even if the pointer is already steady enough" {
  settings = record(flickers_where(i => i == 150)).calibrate(0.06).settings
  expect is_about(settings.rest_cutoff, 1989.0)
  expect is_about(settings.speed_gain, 121.5)
}

test "a flicker counts on any axis and in any unit" {
  depths = List.filled_by(300, i => if i == 150 { 201.0 } else { 200.0 })
  recording = record(depths.map(z => [500.0 / 4096.0, 300.0 / 4096.0, z / 4096.0]))
  settings = recording.calibrate(0.02 / 4096.0).settings
  expect is_about(settings.rest_cutoff, 1.478)
  expect is_about(settings.speed_gain, 369.6)
}

test "a flicker's speed is measured with the caller's velocity cutoff" {
  recording = record(flickers_where(i => i == 150))
  settings = recording.calibrate(0.02, Settings { velocity_cutoff: 10.0 }).settings
  expect settings.velocity_cutoff == 10.0
  expect is_about(settings.speed_gain, settings.rest_cutoff / 41.81)
}

test "a flicker in the first reading lowers the gain too" {
  calibration = record(flickers_where(i => i == 0)).calibrate(0.02)
  expect is_about(calibration.settings.speed_gain, 0.3323)
  expect is_about(calibration.settings.rest_cutoff, 5.425)
  expect is_about(calibration.rest_lag_seconds, 0.02933)

  var filter = Filter.new(2, calibration.settings)
  _ = filter.update(0ms, pixel(false))
  expect is_about(filter.update(8ms, pixel(true)).position[0] - 500.0, 0.3533)
}

// README.md gives this as a limit.
test "a new filter that starts on a flicker can show six times the desired jitter" {
  readings = flickers_where(i => i is 0 | 150)
  settings = record(readings).calibrate(0.02).settings
  expect is_about(settings.rest_cutoff, 1.522) and is_about(settings.speed_gain, 0.09293)

  mean = readings.sum(reading => reading[0]) / 300.0
  squares = run(readings, settings).sum(estimate => {
    (estimate.position[0] - mean).powi(2) + (estimate.position[1] - 300.0).powi(2)
  })

  expect is_about((squares / 300.0).sqrt(), 0.1256)
}

test "a stray first reading counts toward the gain, unless a filter would hold it" {
  (first, target, cutoff, gain, wild) =
    each(([503.0, 304.0], 0.1, 5.187, 0.06357, 0), ([500.0, 600.0], 0.02, 1.478, 0.09026, 1))
  var readings = flickers_where(i => i == 150)
  readings[0] = first
  calibration = record(readings).calibrate(target, Settings { max_jump: 10.0 })
  expect is_about(calibration.settings.speed_gain, gain)
  expect is_about(calibration.settings.rest_cutoff, cutoff) and calibration.wild_readings == wild
}

type Count = Int where 20 <= it <= 60

// This doesn't replay the recording, so it can't share a blind spot with calibration.
test "a flicker is smoothed in use, wherever it came in the recording" (count: Count, hertz: u8) {
  base = Settings { velocity_cutoff: F64(2).pow(F64(hertz) / 16.0 - 6.0) }
  for at in 0..count {
    recording = record(List.filled_by(count, i => pixel(i == at)))
    settings = recording.calibrate(0.8 / F64(count).sqrt(), base).settings

    // The flicker drew the resting point toward itself, so it's a little less than a pixel away.
    var filter = Filter.new(2, settings)
    _ = filter.update(0ms, [500.0 + 1.0 / F64(count), 300.0])
    speed = filter.update(8ms, pixel(true)).velocity[0]
    expect settings.speed_gain * speed <= settings.rest_cutoff * (1.0 + 1e-9)
  }
}
