import system { FakeLog, FakeStdout }

test "the demo finds the gains that it made up, and the two bad dishes" {
  var stdout = FakeStdout.new()
  code = with Console = edit stdout, Log = FakeLog.new() { main() }
  expect code == 0

  printed = stdout.out.utf8_lossy()
  expect printed.contains("dish 3: gain 1.30, phase 60 degrees")
  expect printed.contains("dish 5: faulty")
  expect printed.contains("dish 7: unsolved, with no chain")
  expect printed.contains("15 of 28 measurements were corrected")
}
