import system { FakeLog, FakeStdout }

test "the example prints what README.md says" {
  var stdout = FakeStdout.new()
  code = with Console = edit stdout, Log = FakeLog.new() { main() }
  expect code == 0
  expect stdout.out.utf8_lossy() == """
    from 900 by 50: [270, 230]
    from 850 by 50: [20, 310, 230]

    """
}
