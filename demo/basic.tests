import system { FakeLog, FakeStdout }

test "the half-written report isn't sent" {
  var stdout = FakeStdout.new()
  code = with Console = edit stdout, Log = FakeLog.new() { main() }
  expect code == 0
  expect stdout.out.utf8_lossy() == "the power failed\nsending Daisy 12.4 l\nsending Clover 9.8 l\n"
}
