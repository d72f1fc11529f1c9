import system { FakeLog, FakeStdout }

test "only the port is portable" {
  var stdout = FakeStdout.new()
  code = with Console = edit stdout, Log = FakeLog.new() { main() }
  expect code == 0
  expect stdout.out.utf8_lossy().ends_with("\nportable: PORT\n")
}
