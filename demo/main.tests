import system { FakeLog, FakeStdout }

test "the gauge keeps up with the cloudburst" {
  var stdout = FakeStdout.new()
  code = with Console = edit stdout, Log = FakeLog.new() { main() }
  expect code == 0
  expect stdout.out.utf8_lossy() == """
    8192 pages were refused, but 7366 work
    A write copies up to 10 pages, and takes up to 2.45ms
    The slowest of 50000 writes took 2.45ms, and the mean was 0.886ms

    """
}
