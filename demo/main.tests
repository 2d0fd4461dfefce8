import system { FakeLog, FakeStdout }

test "the message gets through, once there's enough parity" {
  var stdout = FakeStdout.new()
  code = with Console = edit stdout, Log = FakeLog.new() { main() }
  expect code == 0
  printed = stdout.out.utf8_lossy()
  expect printed.contains("checks fail.") and printed.ends_with("Decoded: {message}\n")
}
