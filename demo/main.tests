import system { FakeLog, FakeStdout }

test "the demo shows fine, rough, missing and out-of-range readings" {
  var stdout = FakeStdout.new()
  code = with Console = edit stdout, Log = FakeLog.new() { main() }
  expect code == 0
  printed = stdout.out.utf8_lossy()
  expect printed.lines().size == 18
  expect printed.contains("95.00  94.75 to 95.17\n")
  expect printed.contains("110.78  missing\n")
  expect printed.contains("125.29  124.99 to 126.21 (rough)\n")
  expect printed.contains("151.00  above 150.00\n")
}
