import system { FakeLog, FakeStdout }

test "the demo clears its zones" {
  var stdout = FakeStdout.new()
  code = with Console = edit stdout, Log = FakeLog.new() { main() }
  expect code == 0
  expect stdout.out.utf8_lossy().lines()
    == ["100/3, or about 33: [-300, 200]", "60, or about 60: [-300, 400]", "[100]"]
}
