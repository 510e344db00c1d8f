import steady { Recording }

// Records the readings 10 ms apart.
fn record(readings: [[F64; 2]]) -> Recording {
  var recording = Recording.new(2)
  for index, reading in readings { recording.add(1h + index * 10ms, reading) }
  recording
}

test "the noise is the readings' spread around their mean" {
  recording = record([[97.0, 46.0], [100.0, 50.0], [103.0, 54.0]])
  expect recording.noise() is some(noise) and noise.is_near(5.0, 1e-12)
  expect recording.duration() == 20ms
}

test "a pointer that's perfectly still has no noise" {
  expect record([[0.1, -1e40]; 50]).noise() == 0.0
}

test "it takes two samples to measure noise" {
  expect record([]).noise() is none and record([]).duration() == 0s
  expect record([[1.0, 2.0]]).noise() is none
}

test "a recording refuses the same samples as a filter, and is left as it was" {
  var recording = record([[0.0, 0.0], [0.0, 2.0]])
  before = recording
  expect recording.add(1h + 10ms, [9.0, 9.0]) fails :time_did_not_advance
  expect recording.add(2h, [9.0]) fails :wrong_dimensions
  expect recording.add(2h, [9.0, F64.nan()]) fails :bad_coordinate
  expect recording.noise() == before.noise() and recording.duration() == 10ms
}
