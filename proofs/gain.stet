// Lemmas about what the suggested gain makes of the resting speeds.

part of steady

// Neither the velocity nor what's held depends on the two settings that calibration chooses.
proof fn same_velocity(
  recording: Recording,
  center: List<F64>,
  a: Settings,
  b: Settings,
  count: Int,
) {
  require a.velocity_cutoff == b.velocity_cutoff, a.max_gap == b.max_gap, a.max_jump == b.max_jump
  require 1 <= count <= recording.samples.size, recording.is_point(center)

  claim identical(recording.replayed(center, a, count).settings, a)
  claim identical(recording.replayed(center, b, count).settings, b)
  claim recording.replayed(center, a, count).dimensions == recording.dimensions
  claim recording.replayed(center, b, count).dimensions == recording.dimensions
  claim recording.replayed(center, a, count).latest == recording.replayed(center, b, count).latest
  claim recording.replayed(center, a, count).latest_time() == recording.samples[count - 1].time
  claim recording.replayed(center, a, count).track is some(first)
    and recording.replayed(center, b, count).track is some(second)
    and first.time == second.time
    and identical(first.reading, second.reading)
    and identical(first.estimate.velocity, second.estimate.velocity)

  if count > 1 { same_velocity(recording, center, a, b, count - 1) }
}

proof fn same_first_speed(recording: Recording, center: List<F64>, a: Settings, b: Settings) {
  require a.velocity_cutoff == b.velocity_cutoff, a.max_gap == b.max_gap, a.max_jump == b.max_jump
  require recording.samples.size >= 2, recording.is_point(center)

  claim identical(recording.first_speed(center, a), recording.first_speed(center, b))
}

proof fn slower_is_allowed(settings: Settings, speeds: Speeds, speed: F64) {
  require suits(settings, speeds), 0.0 <= speed <= speeds.peak

  claim at_most_doubles(settings, speed)
}

// A gain that suits the speeds that were measured with `base` suits those that it will meet.
proof fn no_sample_doubles(
  recording: Recording,
  center: List<F64>,
  base: Settings,
  settings: Settings,
  speeds: Speeds,
) {
  require settings.velocity_cutoff == base.velocity_cutoff, settings.max_gap == base.max_gap
  require settings.max_jump == base.max_jump
  require suits(settings, speeds), recording.is_point(center)
  require every i in 0..recording.samples.size {
    0.0 <= recording.replayed_speed(center, base, i) <= speeds.peak
  }

  claim every i in 0..recording.samples.size {
    at_most_doubles(settings, recording.replayed_speed(center, settings, i))
  } by {
    same_velocity(recording, center, base, settings, i + 1)

    // This is why it's enough to measure the speeds once, before the gain is chosen.
    prove identical(
      recording.replayed_speed(center, base, i),
      recording.replayed_speed(center, settings, i),
    )
    slower_is_allowed(settings, speeds, recording.replayed_speed(center, base, i))
  }
}
