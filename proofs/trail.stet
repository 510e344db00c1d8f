// Lemmas for `never_trails_further`, about the rounding in a pull. They bound the squared distance,
// one axis at a time.

part of proved

// The most that one axis's rounding adds to the squared distance.
spec fn axis_error(max_trail: F64, size: F64) -> F64 { 1e-13 * size * (max_trail + 1e-14 * size) }

// What's left of a squared distance, when the share `kept` of the distance is.
spec fn shrunk(squares: F64, kept: F64) -> F64 { kept * (kept * squares) }

// Smoothing either leaves the position near enough, or is followed by a pull.
proof fn following_ends_within(
  after: Estimate,
  last: steady.Track,
  sample: Sample,
  settings: Settings,
  max_trail: F64,
  size: F64,
) {
  require steady.follows(after, last, sample.time, sample.reading, settings),
    sample.time > last.time
  require settings.max_trail is some(limit) and identical(F64(limit), max_trail)
  require is_in_scale(max_trail, size), is_inside(sample.reading, size)
  require is_inside(last.estimate.position, 1e20), 1 <= sample.reading.size <= 1_000_000
  require method.sum_of_squares(after.velocity).sqrt() >= 0.0

  claim is_near_enough(after.position, sample.reading, max_trail, size)

  seconds = (sample.time - last.time).float_seconds()
  speed = method.sum_of_squares(after.velocity).sqrt()
  cutoff = method.cutoff(settings.rest_cutoff, settings.speed_gain, speed)
  share = method.share(seconds, cutoff)
  prove 1e-6 <= seconds <= 1e13 and cutoff > 0.0
  smoothed = method.each_toward(last.estimate.position, sample.reading, share)
  stays_inside(last.estimate.position, sample.reading, seconds, cutoff)
  squares_are_bounded(smoothed, sample.reading)
  if method.squares_between(smoothed, sample.reading).sqrt() > max_trail {
    pull_ends_within(smoothed, sample.reading, max_trail, size)
  }
}

proof fn stays_inside(from: [F64], to: [F64], seconds: F64, cutoff: F64) {
  spec share = method.share(seconds, cutoff)

  require from.size == to.size, is_inside(from, 1e20), is_inside(to, 1e20)
  require 1e-6 <= seconds <= 1e13, cutoff > 0.0

  claim is_inside(method.each_toward(from, to, share), 1e20)

  prove 0.0 <= share <= 1.0
  prove every axis in 0..from.size {
    is_between(method.toward(from[axis], to[axis], share), from[axis], to[axis])
  } by {
    stays_between(from[axis], to[axis], share)
  }
}

proof fn stays_between(from: F64, to: F64, share: F64) {
  require from.abs() <= 1e20, to.abs() <= 1e20, 0.0 <= share <= 1.0

  claim is_between(method.toward(from, to, share), from, to)
  claim (method.toward(from, to, share) - from).abs() <= (from + share * (to - from) - from).abs()
}

// A position that `max_trail` has pulled is no further away than that, give or take rounding.
proof fn pull_ends_within(smoothed: [F64], reading: [F64], max_trail: F64, size: F64) {
  spec trail = method.squares_between(smoothed, reading).sqrt()

  require is_in_scale(max_trail, size), is_inside(reading, size), is_inside(smoothed, 1e20)
  require smoothed.size == reading.size, 1 <= reading.size <= 1_000_000, trail > max_trail

  claim is_near_enough(
    method.each_toward(reading, smoothed, max_trail / trail),
    reading,
    max_trail,
    size,
  )

  kept = max_trail / trail
  pulled = method.each_toward(reading, smoothed, kept)
  squares_are_bounded(smoothed, reading)
  shrinks_to_limit(method.squares_between(smoothed, reading), max_trail)
  squares_shrink(pulled, smoothed, reading, kept, max_trail, size)
  root_is_within(
    method.squares_between(pulled, reading),
    shrunk(method.squares_between(smoothed, reading), kept),
    max_trail,
    size,
    reading.size,
  )
}

proof fn squares_are_bounded(a: [F64], b: [F64]) {
  require a.size == b.size <= 1_000_000, is_inside(a, 1e20), is_inside(b, 1e20)

  claim 0.0 <= method.squares_between(a, b) <= F64(a.size) * 1e41

  if a.size > 0 {
    last = a.size - 1
    squares_are_bounded(a[..last], b[..last])
    one_more_square(method.squares_between(a[..last], b[..last]), a[last], b[last], last)
  }
}

proof fn one_more_square(total: F64, a: F64, b: F64, count: Int) {
  require 0 <= count <= 1_000_000, 0.0 <= total <= F64(count) * 1e41
  require a.abs() <= 1e20, b.abs() <= 1e20

  claim 0.0 <= total + (a - b) * (a - b) <= F64(count + 1) * 1e41

  // The prover can't follow this sum's rounding with a constant so large, but it can with a range.
  prove every most: F64 {
    if 1e41 <= most <= 1e42 and total <= F64(count) * most {
      total + (a - b) * (a - b) <= F64(count + 1) * most
    }
  }
}

proof fn shrinks_to_limit(squares: F64, max_trail: F64) {
  require 1e-15 <= max_trail <= 1e20, 0.0 <= squares <= 1e48, squares.sqrt() > max_trail

  claim 0.0 <= max_trail / squares.sqrt() <= 1.0
  claim 0.0 <= shrunk(squares, max_trail / squares.sqrt()) <= max_trail * max_trail * (1.0 + 1e-14)

  trail = squares.sqrt()
  kept = max_trail / trail
  prove 1e-15 <= trail <= 2e24
  prove 1e-40 <= kept <= 1.0
  prove squares <= trail * trail * (1.0 + 1e-15)
  prove kept * trail <= max_trail * (1.0 + 1e-15)
  prove kept * squares <= max_trail * trail * (1.0 + 4e-15)
}

// A pull shrinks the squared distance as it would without rounding, but for one error on each axis.
proof fn squares_shrink(
  pulled: [F64],
  smoothed: [F64],
  reading: [F64],
  kept: F64,
  max_trail: F64,
  size: F64,
) {
  require is_in_scale(max_trail, size), is_inside(reading, size), is_inside(smoothed, 1e20)
  require pulled.size == smoothed.size == reading.size,
    reading.size <= 1_000_000,
    0.0 <= kept <= 1.0
  require every axis, x in pulled {
    identical(x, method.toward(reading[axis], smoothed[axis], kept))
  }

  require shrunk(method.squares_between(smoothed, reading), kept) <= 2.0 * max_trail * max_trail

  claim 0.0
    <= method.squares_between(pulled, reading)
    <= shrunk(method.squares_between(smoothed, reading), kept)
      + F64(reading.size) * axis_error(max_trail, size)

  if reading.size > 0 {
    last = reading.size - 1
    before = method.squares_between(smoothed[..last], reading[..last])
    offset = smoothed[last] - reading[last]
    squares_are_bounded(smoothed[..last], reading[..last])
    prove offset.abs() <= 2e20
    prove identical(method.squares_between(smoothed, reading), before + offset * offset)
    parts_shrink(before, offset * offset, kept, max_trail)
    squares_shrink(pulled[..last], smoothed[..last], reading[..last], kept, max_trail, size)
    axis_shrinks(smoothed[last], reading[last], kept, max_trail, size)
    errors_add_up(
      method.squares_between(pulled[..last], reading[..last]),
      (pulled[last] - reading[last]) * (pulled[last] - reading[last]),
      before,
      offset * offset,
      kept,
      max_trail,
      size,
      last,
    )
  }
}

proof fn parts_shrink(a: F64, b: F64, kept: F64, max_trail: F64) {
  require 1e-15 <= max_trail <= 1e20, 0.0 <= a <= 1e48, 0.0 <= b <= 1e41, 0.0 <= kept <= 1.0
  require shrunk(a + b, kept) <= 2.0 * max_trail * max_trail

  claim 0.0 <= shrunk(a, kept) <= 2.0 * max_trail * max_trail
  claim 0.0 <= shrunk(b, kept) <= 2.0 * max_trail * max_trail
  claim shrunk(a, kept) + shrunk(b, kept) <= shrunk(a + b, kept) + 1e-14 * max_trail * max_trail
}

// The pulled coordinate takes half of its axis's error.
proof fn axis_shrinks(from: F64, to: F64, kept: F64, max_trail: F64, size: F64) {
  spec left = method.toward(to, from, kept) - to

  require is_in_scale(max_trail, size), to.abs() <= size, from.abs() <= 1e20, 0.0 <= kept <= 1.0
  require shrunk((from - to) * (from - to), kept) <= 2.0 * max_trail * max_trail

  claim 0.0
    <= left * left
    <= shrunk((from - to) * (from - to), kept) + 0.5 * axis_error(max_trail, size)

  wanted = kept * (from - to)
  square_of_share(from - to, kept)
  prove wanted * wanted <= 3.0 * max_trail * max_trail
  root_is_small(wanted, max_trail)
  stays_between(to, from, kept)
  sum_rounds(to, wanted, size)
  square_rounds(left, wanted, max_trail, size)
  error_is_enough(max_trail, size)
  fits_in_half(
    left * left,
    wanted * wanted,
    shrunk((from - to) * (from - to), kept),
    axis_error(max_trail, size),
  )
}

proof fn error_is_enough(max_trail: F64, size: F64) {
  require is_in_scale(max_trail, size)

  claim 1e-45 <= axis_error(max_trail, size) <= 1e30
  claim 2.0 * max_trail * max_trail <= 3e13 * axis_error(max_trail, size)
  claim 1e-14 * max_trail * max_trail <= 0.2 * axis_error(max_trail, size)
}

proof fn fits_in_half(square: F64, wanted: F64, ideal: F64, error: F64) {
  require 1e-45 <= error <= 1e30, 0.0 <= ideal <= 3e13 * error
  require 0.0 <= wanted <= ideal * (1.0 + 2e-15) + 1e-50, square <= wanted + 0.2 * error

  claim square <= ideal + 0.5 * error
}

proof fn square_of_share(offset: F64, kept: F64) {
  require offset.abs() <= 2e20, 0.0 <= kept <= 1.0

  claim (kept * offset) * (kept * offset) <= shrunk(offset * offset, kept) * (1.0 + 2e-15) + 1e-50
}

proof fn squares_rise(low: F64, high: F64) {
  require 0.0 <= low <= high <= 1e25

  claim low * low <= high * high
}

proof fn root_is_small(x: F64, max_trail: F64) {
  require 1e-15 <= max_trail <= 1e20, x.abs() <= 2e20, x * x <= 3.0 * max_trail * max_trail

  claim x.abs() <= 2.0 * max_trail

  if x.abs() > 2.0 * max_trail { squares_rise(2.0 * max_trail, x.abs()) }
}

proof fn sum_rounds(x: F64, step: F64, size: F64) {
  require 1e-15 <= size <= 1e20, x.abs() <= size, step.abs() <= 2.0 * size

  claim (x + step - x).abs() <= step.abs() + 2e-15 * size
}

proof fn square_rounds(left: F64, wanted: F64, max_trail: F64, size: F64) {
  require is_in_scale(max_trail, size), wanted.abs() <= 2.0 * max_trail
  require left.abs() <= wanted.abs() + 2e-15 * size

  claim left * left <= wanted * wanted + 0.2 * axis_error(max_trail, size)
}

// Adding its square to the total takes the other half.
proof fn errors_add_up(
  total: F64,
  square: F64,
  a: F64,
  b: F64,
  kept: F64,
  max_trail: F64,
  size: F64,
  count: Int,
) {
  spec error = axis_error(max_trail, size)

  require is_in_scale(max_trail, size), 0 <= count <= 1_000_000
  require 0.0 <= a <= 1e48, 0.0 <= b <= 1e41, 0.0 <= kept <= 1.0
  require shrunk(a + b, kept) <= 2.0 * max_trail * max_trail
  require 0.0 <= total <= shrunk(a, kept) + F64(count) * error
  require 0.0 <= square <= shrunk(b, kept) + 0.5 * error

  claim 0.0 <= total + square <= shrunk(a + b, kept) + F64(count + 1) * error

  parts_shrink(a, b, kept, max_trail)
}

proof fn root_is_within(squares: F64, ideal: F64, max_trail: F64, size: F64, count: Int) {
  require is_in_scale(max_trail, size), 1 <= count <= 1_000_000
  require 0.0 <= ideal <= max_trail * max_trail * (1.0 + 1e-14)
  require 0.0 <= squares <= ideal + F64(count) * axis_error(max_trail, size)

  claim squares.sqrt() <= max_trail + F64(count) * 1e-13 * size

  prove squares <= max_trail * max_trail * (1.0 + 1e-14) + F64(count) * axis_error(max_trail, size)
}
