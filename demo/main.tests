import system { FakeLog, FakeStdout }

test "the match ends with every goal shown and sounded" {
  var stdout = FakeStdout.new()
  code = with Console = edit stdout, Log = FakeLog.new() { main() }
  expect code == 0
  expect stdout.out.utf8_lossy().lines().last_items(3)
    == ["After 3 crashes (driver healthy, horn blasts 3)", "  |ROVERS     2|", "  |UNITED     1|"]
}
