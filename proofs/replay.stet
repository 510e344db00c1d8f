// Lemmas about the start of a replay.

part of steady

// The first sample adds nothing to a replay's jitter or its speeds, so a replay may skip it.
proof fn starts_still(recording: Recording, center: List<F64>, settings: Settings) {
  require recording.samples.size >= 1, recording.is_point(center)

  claim identical(recording.replayed_squares(center, settings, 1), 0.0)
  claim recording.replayed_speed(center, settings, 0) == 0.0

  no_distance(center)
  if recording.replayed(center, settings, 1).estimate() is some(estimate) {
    no_speed(estimate.velocity)
  }
}

internal proof fn no_distance(point: [F64]) {
  require samples.is_in_range(point)

  claim method.squares_between(point, point) == 0.0

  if point.size > 0 { no_distance(point[..point.size - 1]) }
}

proof fn no_speed(velocity: [F64]) {
  require every v in velocity { v == 0.0 }

  claim method.sum_of_squares(velocity) == 0.0

  if velocity.size > 0 { no_speed(velocity[..velocity.size - 1]) }
}
