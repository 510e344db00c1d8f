import system { FakeLog, FakeStdout }

test "the demo steadies the stylus, and lags less during the flick" {
  var stdout = FakeStdout.new()
  code = with Console = edit stdout, Log = FakeLog.new() { main() }
  expect code == 0

  output = stdout.out.utf8_lossy()
  lines = output.lines()
  expect lines[0] == "Jitter at rest: 1.34 px raw, 0.35 px smoothed"
  expect lines[2] == "      2902     100.0      99.6     100.0      -7.3      63.8"
  expect lines[7] == "      3303     262.7     263.4     257.2     787.1       7.6"
}
