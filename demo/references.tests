import system { FakeLog, FakeStdout }

test "the demo settles its ranges" {
  var stdout = FakeStdout.new()
  code = with Console = edit stdout, Log = FakeLog.new() { main() }
  expect code == 0
  expect stdout.out.utf8_lossy().lines() == ["175000", "8000", "8000 and 175000"]
}
