import system { FakeLog, FakeStdout }

test "the children's downloads free what the table said was theirs alone" {
  var stdout = FakeStdout.new()
  code = with Console = edit stdout, Log = FakeLog.new() { main() }
  lines = stdout.out.utf8_lossy()
  expect code == 0
  expect lines.contains("Children     6000 MB    3600 MB")
  expect lines.contains("would free 3600 MB.\nDoing that freed 3600 MB.")
}
