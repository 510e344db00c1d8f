// Checks which readings a filter with `max_jump` holds, and what it reports for them.

import steady { Estimate, Filter, Settings }
import ./helpers { at_origin, guarded, is_about, is_at, run }

fn held_indexes(estimates: [Estimate]) -> List<Int> {
  List.filled_by(estimates.size, i => i).filter(i => estimates[i].is_held)
}

test "a glitch is held, and the next reading is smoothed over the whole interval" {
  var filter = Filter.new(2, guarded)
  _ = filter.update(0ms, [100.0, 100.0])
  _ = filter.update(8ms, [100.0, 100.0])
  held = filter.update(16ms, [150.0, 100.0])
  expect held.is_held and held.position == [100.0, 100.0] and held.velocity == [0.0, 0.0]
  expect is_about(held.lag_seconds, 0.01562)
  expect filter.estimate() == held
  expect filter.update(16ms, [100.0, 100.0]) fails :time_did_not_advance

  next = filter.update(24ms, [101.0, 100.0])
  expect not next.is_held and is_at(next, [100.115, 100.0])
  expect is_about(next.velocity[0], 14.48) and next.velocity[1] == 0.0
  expect is_about(next.lag_seconds, 0.02091)
}

test "without max_jump, a glitch is followed" {
  estimates = run([[100.0, 100.0], [100.0, 100.0], [150.0, 100.0]], Settings {})
  expect held_indexes(estimates).is_empty() and is_at(estimates[2], [123.313, 100.0])
}

test "a reading is only far if it's more than max_jump away, counting every axis" {
  followed = at_origin(guarded).update(8ms, [6.0, 8.0])
  expect not followed.is_held and is_at(followed, [1.061, 1.415])
  held = at_origin(guarded).update(8ms, [6.0, 8.1])
  expect held.is_held and held.lag_seconds == 0.008

  var filter = Filter.new(3, guarded)
  _ = filter.update(0ms, [0.0, 0.0, 0.0])
  expect filter.update(8ms, [0.0, 0.0, 11.0]).is_held
}

// Moves at 5000 px/s from the start. Sample 60 is off the line by `stray`.
fn sweep(stray: F64) -> List<Estimate> {
  run(List.filled_by(100, i => [40.0 * F64(i), if i == 60 { stray } else { 0.0 }]), guarded)
}

test "a fast start costs one sample, and is then followed" {
  estimates = sweep(0.0)
  expect held_indexes(estimates) == [1]
  expect is_at(estimates[2], [56.676, 0.0])
  expect is_about(estimates[99].velocity[0], 5000.0) and estimates[99].velocity[1] == 0.0
  expect is_about(estimates[99].lag_seconds, 0.001576)
}

test "a reading may be further off in fast movement" {
  expect held_indexes(sweep(85.0)) == [1, 60] and is_at(sweep(85.0)[61], [2432.119, 0.0])
  expect held_indexes(sweep(75.0)) == [1]
}

test "of several far readings in a row, only the first is held" {
  estimates = run([0.0, 50.0, 50.0, 0.0, 0.0, 50.0].map(x => [x, 0.0]), guarded)
  expect held_indexes(estimates) == [1, 5]
  for i, x in [0.0, 0.0, 30.441, 24.529, 20.171, 20.171] { expect is_at(estimates[i], [x, 0.0]) }
}

// README.md gives this as a limit.
test "a glitch at a stroke's first sample is output twice" {
  estimates = run([300.0, 0.0, 0.0, 0.0].map(y => [0.0, y]), guarded)
  expect held_indexes(estimates) == [1]
  for i, y in [300.0, 300.0, 30.50, 6.295] { expect is_about(estimates[i].position[1], y) }
}

test "a gap counts from the last followed reading" {
  var filter = at_origin(guarded)
  expect filter.update(200ms, [50.0, 0.0]).is_held

  var sooner = copy filter
  expect is_at(sooner.update(250ms, [3.0, 0.0]), [1.959, 0.0])
  expect filter.update(251ms, [3.0, 0.0])
    == Estimate { position: [3.0, 0.0], velocity: [0.0, 0.0], lag_seconds: 0.0, is_held: false }
  expect filter.update(259ms, [60.0, 0.0]).is_held
}

test "a reading that restarts the output is never far" {
  var filter = at_origin(guarded)
  if each(false, true) { expect filter.update(8ms, [50.0, 0.0]).is_held }
  if each(false, true) { filter.reset() }
  restart = filter.update(1s, [900.0, 0.0])
  expect not restart.is_held and restart.position == [900.0, 0.0]
  expect filter.update(1008ms, [0.0, 0.0]).is_held
}

test "a reset forgets a held reading's time" {
  var filter = at_origin(guarded)
  expect filter.update(8ms, [50.0, 0.0]).is_held
  filter.reset()
  expect filter == Filter.new(2, guarded)
  expect filter.update(4ms, [7.0, 0.0]).position == [7.0, 0.0]
}

test "a far sample that's wrong is refused, and doesn't count as far" {
  var filter = at_origin(guarded)
  if each(false, true) { expect filter.update(8ms, [50.0, 0.0]).is_held }
  before = filter
  expect filter.update(0ms, [50.0, 0.0]) fails :time_did_not_advance
  expect filter.update(16ms, [50.0]) fails :wrong_dimensions
  expect filter.update(16ms, [F64.infinity(), 0.0]) fails :bad_coordinate
  expect filter == before
}

test "a change to max_jump applies from the next sample" {
  var filter = at_origin(guarded)
  held = filter.update(8ms, [50.0, 0.0])
  filter.settings.max_jump = none
  expect held.is_held and filter.estimate() == held
  expect not filter.update(16ms, [500.0, 0.0]).is_held

  // That reading wasn't far when it came, so the next far one is the first in a row.
  filter.settings.max_jump = 10.0
  expect filter.update(24ms, [5000.0, 0.0]).is_held
}

// README.md gives this as a limit.
test "fast movement keeps restarting unless max_gap is at least two intervals" {
  (max_gap, velocity) = each((399ms, 0.0), (400ms, 250.0))
  var filter = Filter.new(1, Settings { ..guarded, max_gap })
  for i in 0..20 { _ = filter.update(i * 200ms, [50.0 * F64(i)]) }
  expect filter.update(4s, [1000.0]).velocity[0].is_near(velocity, 1e-6)
}

type Step = sample(u8, i8, i8) | limit(u8) | reset

test "held readings leave no trace and never come two in a row, as max_jump changes" (
  settings: Settings,
  first_limit: u8,
  steps: List<Step>,
) {
  var plain = Filter.new(2, Settings { ..settings, max_gap: 200ms, max_jump: none })
  var filter = copy plain, time = 0s
  filter.settings.max_jump = steady.Distance.of(F64(first_limit))
  for step in steps {
    match step {
      :sample(ms, x, y) => {
        time += (Int(ms) + 1) * 1ms
        before = filter.estimate()
        estimate = filter.update(time, [F64(x), F64(y)])
        if estimate.is_held {
          expect filter.settings.max_jump is not none
          expect before is some(last)
            and not last.is_held
            and estimate.position == last.position
            and estimate.velocity == last.velocity
        } else {
          expect estimate == plain.update(time, [F64(x), F64(y)])
        }
      }
      :limit(pixels) => filter.settings.max_jump = steady.Distance.of(F64(pixels))
      :reset => {
        filter.reset()
        plain.reset()
      }
    }
  }
}

test "in steady movement the lag is the true delay, for held readings too" {
  var filter = Filter.new(1, guarded), time = 0s
  for i in 0..300 {
    is_glitch = i % 10 == 9
    x = 4000.0 * time.float_seconds()
    estimate = filter.update(time, [if is_glitch { x + 5000.0 } else { x }])
    delay = time.float_seconds() - estimate.position[0] / 4000.0
    expect estimate.lag_seconds.is_near(delay, 1e-12)
    if i >= 250 { expect estimate.velocity[0].is_near(4000.0, 1e-6) }

    // The start costs two samples here. Sample 3 comes too soon to be far, so 4 begins a new row.
    expect estimate.is_held == (is_glitch or i == 1 or i == 4)
    time += [3ms, 20ms, 1us, 8ms][i % 4]
  }
}

// README.md gives this as a limit.
test "one start can cost several samples, even at even intervals" {
  var tight = Filter.new(2, Settings { max_jump: 2.0 })
  var loose = Filter.new(2, Settings { max_jump: 3.0 })
  for i in 0..100 {
    reading = [(2.5 * F64(i)).ceil(), 0.0]
    expect tight.update(i * 1ms, reading).is_held == (i is 1 | 5 | 9 | 13)
    expect not loose.update(i * 1ms, reading).is_held
  }
}

// README.md gives this as the way to avoid that.
test "nothing is held if no step is longer than max_jump, at any intervals" (
  settings: Settings,
  steps: List<(u16, i8, i8)>,
) {
  longest = steps.map(((_, x, y)) => (F64(x).powi(2) + F64(y).powi(2)).sqrt()).max() else 0.0
  var filter =
    Filter.new(2, Settings { ..settings, max_gap: 60ms, max_jump: steady.Distance.of(longest) })
  var time = 0s, reading = [0.0, 0.0]
  for (micros, x, y) in steps {
    time += (Int(micros) + 1) * 1us
    reading = [reading[0] + F64(x), reading[1] + F64(y)]
    expect not filter.update(time, reading).is_held
  }
}

// Moves at 3000 px/s from the start. One sample is off the line by `stray`.
fn start_with_glitch(at: Int, stray: F64) -> List<Estimate> {
  run(List.filled_by(30, i => [24.0 * F64(i), if i == at { stray } else { 0.0 }]), guarded)
}

// README.md gives this as a limit.
test "a lone glitch soon after a fast start gets through, however far it is" {
  position = start_with_glitch(3, 300.0)[3].position
  expect is_about(position[0], 64.91) and is_about(position[1], 250.7)

  (at, stray) = (each(1..30), each(300.0, 1e40))
  expect start_with_glitch(at, stray)[at].is_held == (at is not 2..=4)
}
