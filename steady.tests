import math { tau }

// With this cutoff, the time constant is 100 ms.
const tenth_of_a_second = Settings { rest_cutoff: 10.0 / tau }

test "the first output is the first reading" {
  var filter = Filter.new(3)
  expect filter.estimate() is none
  expect filter.update(-5s, [0.1, -2.0, 3e9]).position == [0.1, -2.0, 3e9]
  expect filter.estimate()?.position == [0.1, -2.0, 3e9]
}

test "a reading counts for more after a longer interval" {
  (interval, expected) = each((25ms, 2.0), (100ms, 5.0), (150ms, 6.0))
  var filter = Filter.new(1, tenth_of_a_second)
  _ = filter.update(0s, [0.0])
  expect filter.update(interval, [10.0]).position[0].is_near(expected, 1e-12)
}

test "rounding doesn't carry the output past the reading" {
  var filter = Filter.new(1, Settings { rest_cutoff: F64.max_value() })
  _ = filter.update(0s, [-1e16])
  expect filter.update(1ms, [1.5]).position == [1.5]
}

test "a sample whose time doesn't advance is refused and changes nothing" {
  var filter = Filter.new(1)
  _ = filter.update(10ms, [1.0])
  before = filter
  expect filter.update(each(10ms, 9999us, -1h), [2.0]) fails :time_did_not_advance
  expect filter == before
  expect filter.update(10001us, [2.0]).position[0] > 1.0
}

test "a reading that can't be used is refused and changes nothing" {
  var filter = Filter.new(2)
  if each(false, true) { _ = filter.update(0s, [1.0, 2.0]) }
  before = filter
  expect filter.update(1ms, []) fails :wrong_dimensions
  expect filter.update(1ms, [1.0]) fails :wrong_dimensions
  expect filter.update(1ms, [1.0, 2.0, 3.0]) fails :wrong_dimensions
  expect filter.update(1ms, [5.0, each(F64.nan(), F64.infinity(), -1.1e40)]) fails :bad_coordinate
  expect filter == before
}

test "an estimate that's kept isn't changed by later samples" {
  var filter = Filter.new(1)
  first = filter.update(0s, [1.0])
  second = filter.update(8ms, [2.0])
  expect first.position == [1.0] and second.position[0] > 1.0
}
