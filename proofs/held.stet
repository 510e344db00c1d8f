// Laws about held readings. They make real calls of `Filter.update`, and nothing calls them.

part of steady

// The pointer never freezes: of two accepted samples in a row, at least one is followed. That's so
// even if the settings change between them, and a refused sample changes nothing.
fn never_freezes(filter: Filter, first: Sample, settings: Settings, second: Sample) -> Bool {
  claim if succeeds { result }

  var running = copy filter
  before = running.update(first.time, first.reading)
  running.settings = settings
  after = running.update(second.time, second.reading)
  not (before.is_held and after.is_held)
}

// A held reading leaves no trace. A filter without `max_jump` that's fed only the followed readings
// accepts each one, and gives exactly the same estimate. Each sample may have settings of its own.
fn leaves_no_trace(dimensions: Dimensions, steps: [(Settings, Sample)]) -> ProofOnly<Bool> {
  claim succeeds and result

  var filter = Filter.new(dimensions), plain = Filter.new(dimensions)
  spec var agrees = true
  for (settings, sample) in steps {
    invariant agrees and filter.dimensions == plain.dimensions
    invariant identical(filter.track, plain.track) and plain.latest is :near

    filter.settings = settings
    plain.settings = Settings { ..settings, max_jump: none }
    estimate = filter.update(sample.time, sample.reading) catch _ { continue }
    if estimate.is_held { continue }
    expected = plain.update(sample.time, sample.reading)
    spec agrees = agrees and identical(estimate, expected)
  }

  proof_only(agrees)
}
