import system { FakeLog, FakeStdout }

test "the demo clears its zones" {
  var stdout = FakeStdout.new()
  code = with Console = edit stdout, Log = FakeLog.new() { main() }
  expect code == 0
  expect stdout.out.utf8_lossy().lines() == [
    "100/3 and [100]",
    "zone 0: price 100/3 (about 33), bought 200, sold 300, awards [-300, 200]",
    "zone 1: price 60 (about 60), bought 400, sold 300, awards [-300, 400]",
    "line 0: flow 100",
  ]
}
