import system { FakeLog, FakeStdout }

test "it writes banana, and then takes it back a letter at a time" {
  var stdout = FakeStdout.new()
  code = with Console = edit stdout, Log = FakeLog.new() { main() }
  expect code == 0
  expect stdout.out.utf8_lossy().lines().join(" ")
    == "[b] [ba] [ban] [bana] [banan] [banana] [banan] [bana] [ban] [ba] [b] []"
}
