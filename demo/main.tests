import system { FakeLog, FakeStdout }

const readme: Str = embed "../README.md"

test "the service reaches its three views and not the pew, and prints what README.md shows" {
  var stdout = FakeStdout.new()
  code = with Console = edit stdout, Log = FakeLog.new() { main() }
  expect code == 0
  printed = stdout.out.utf8_lossy()
  expect printed.count(": arrived in") == 3
  expect printed.contains("Pew: that view shows a private area")
  expect readme.contains("```text\n{printed}```")
}
