import system { FakeLog, FakeStdout }

test "one pattern finds the offers on both pages" {
  var stdout = FakeStdout.new()
  code = with Console = edit stdout, Log = FakeLog.new() { main() }
  expect code == 0
  expect stdout.out.utf8_lossy().lines() == [
    "The plain page",
    "  Kettle: was $30, now $24",
    "  Toaster: was $45, now $39",
    "The redesigned page",
    "  Kettle: was $30, now $22",
    "  Toaster: was $45, now $35",
  ]
}
