import system { FakeLog, FakeStdout }

test "the demo sends the commands that its comments describe" {
  var stdout = FakeStdout.new()
  code = with Console = edit stdout, Log = FakeLog.new() { main() }
  output = stdout.out.utf8_lossy()
  lines = output.lines().filter(line => line.starts_with("  -> "))
  expect code == 0
  expect lines.filter_map(line => line.words().get(1)).join(" ")
    == "pause seek(304s) seek(125.85s) resume seek(156.85s) seek(240s) seek(490s) seek(37.3s)"
}
