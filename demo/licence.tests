import system { FakeLog, FakeStdout }

test "the example prints what README.md says" {
  var stdout = FakeStdout.new()
  code = with Console = edit stdout, Log = FakeLog.new() { main() }
  expect code == 0
  expect stdout.out.utf8_lossy() == """
    the Leq so far is at least 986, and below 1007
    the rest can be at 983

    """
}
