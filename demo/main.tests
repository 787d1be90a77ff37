import system { FakeLog, FakeStdout }

test "the fit converges on a fiftieth of the bytes" {
  set_time_limit(120s)
  var stdout = FakeStdout.new()
  code = with Console = edit stdout, Log = FakeLog.new() { main() }
  lines = stdout.out.utf8_lossy()
  expect code == 0 and lines.starts_with("round 0: error 36.674\n")
  expect lines.contains("round 400: error 1.849\nsent 2,464,896 bytes")
}
