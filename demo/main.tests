import system { FakeLog, FakeStdout }

test "the demo deals puzzles, and shrinks the calculator's bug to its core" {
  var stdout = FakeStdout.new()
  code = with Console = edit stdout, Log = FakeLog.new() { main() }
  expect code == 0

  printed = stdout.out.utf8_lossy()
  expect printed.starts_with("9 expressions have size 5.\n")
  expect printed.contains("  #286715: (2 × 2 × (1) + 3) × 1 × 3 = 21\n")
  expect printed.ends_with("It shrinks to:\n  2 × (1 + 1)\n")
}
