import system { FakeLog, FakeStdout }

test "it speaks each message once" {
  var stdout = FakeStdout.new()
  code = with Console = edit stdout, Log = FakeLog.new() { main() }
  expect code == 0
  expect stdout.out.utf8_lossy().lines() == ["Speaking: ab", "Speaking: ab"]
}
