import system { FakeLog, FakeStdout }

test "the demo prints three exact results and an approximate one" {
  var stdout = FakeStdout.new()
  code = with Console = edit stdout, Log = FakeLog.new() { main() }
  expect code == 0
  expect stdout.out.utf8_lossy().lines().filter(line => line.contains("p = ")) == [
    "New blend against old: p = 0.0131 (exact)",
    "After the course against before: p = 0.0195 (exact)",
    "Waits at three counters: p = 0.0815 (exact)",
    "This year's stars against last year's: p = 5.72e-7 (approximate)",
  ]

  expect stdout.out.utf8_lossy().lines().filter(line => line.contains("adjusted")) == [
    "  door against window: adjusted to 0.333 (exact)",
    "  door against terrace: adjusted to 0.333 (exact)",
    "  window against terrace: adjusted to 0.171 (exact)",
  ]
}
