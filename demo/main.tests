import system { FakeLog, FakeStdout }

test "the demo clears its market" {
  var stdout = FakeStdout.new()
  code = with Console = edit stdout, Log = FakeLog.new() { main() }
  expect code == 0
  expect stdout.out.utf8_lossy().lines() == [
    "885 MW trade at 6426 cents",
    "The exact price is 7833000/1219",
    "  City buys 793",
    "  Smelter buys 92",
    "  Battery sells 26",
    "  Wind sells 450",
    "  Hydro sells 409",
    "  Gas stays out",
  ]
}
