import system { FakeLog, FakeStdout }

const expected_output: [u8] = embed "output.txt"

test "the gauge keeps up with the cloudburst, and lives through a power cut" {
  var stdout = FakeStdout.new()
  code = with Console = edit stdout, Log = FakeLog.new() { main() }
  expect code == 0
  expect stdout.out.utf8_lossy() == expected_output.utf8_lossy()
}
