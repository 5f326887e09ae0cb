import system { FakeLog, FakeStdout }

test "the cup is pulled along its axis, and the spool across it" {
  var stdout = FakeStdout.new()
  code = with Console = edit stdout, Log = FakeLog.new() { main() }
  expect code == 0

  printed = stdout.out.utf8_lossy()
  expect printed.contains("of draft:\n  (0, 0, 1) passes.\n")
  expect printed.contains("flanges:\n  (1, 0, 0) fails, with 0 mm² trapped and 4595 mm² short")
}
