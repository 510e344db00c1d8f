// Lemmas about what the suggested gain makes of the resting speeds.

part of steady

// The velocity doesn't depend on the two settings that calibration chooses.
proof fn same_velocity(recording: Recording, a: Settings, b: Settings, count: Int) {
  require a.velocity_cutoff == b.velocity_cutoff, a.max_gap == b.max_gap
  require 1 <= count <= recording.samples.size, recording.center() returns _

  claim identical(recording.replayed(a, count).settings, a)
  claim identical(recording.replayed(b, count).settings, b)
  claim recording.replayed(a, count).dimensions == recording.dimensions
  claim recording.replayed(b, count).dimensions == recording.dimensions
  claim recording.replayed(a, count).track is some(first)
    and recording.replayed(b, count).track is some(second)
    and first.time == second.time == recording.samples[count - 1].time
    and identical(first.reading, second.reading)
    and identical(first.estimate.velocity, second.estimate.velocity)

  if count > 1 { same_velocity(recording, a, b, count - 1) }
}

proof fn slower_is_allowed(settings: Settings, speeds: Speeds, speed: F64) {
  require suits(settings, speeds), 0.0 <= speed <= speeds.peak

  claim at_most_doubles(settings, speed)
}

// A gain that suits the speeds that were measured with `base` suits those that it will meet.
proof fn no_sample_doubles(
  recording: Recording,
  base: Settings,
  settings: Settings,
  speeds: Speeds,
) {
  require settings.velocity_cutoff == base.velocity_cutoff, settings.max_gap == base.max_gap
  require suits(settings, speeds), recording.center() returns _
  require every i in 0..recording.samples.size {
    0.0 <= recording.replayed_speed(base, i) <= speeds.peak
  }

  claim every i in 0..recording.samples.size {
    at_most_doubles(settings, recording.replayed_speed(settings, i))
  } by {
    same_velocity(recording, base, settings, i + 1)

    // This is why it's enough to measure the speeds once, before the gain is chosen.
    prove identical(recording.replayed_speed(base, i), recording.replayed_speed(settings, i))
    slower_is_allowed(settings, speeds, recording.replayed_speed(base, i))
  }
}
