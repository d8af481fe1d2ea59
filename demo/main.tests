import system { FakeLog, FakeStdout }

test "the service reaches its three views, and not the pew" {
  var stdout = FakeStdout.new()
  code = with Console = edit stdout, Log = FakeLog.new() { main() }
  expect code == 0
  printed = stdout.out.utf8_lossy()
  expect printed.count(": arrived in") == 3
  expect printed.contains("Pew: that view shows a private area")
}
