import system { FakeLog, FakeStdout }

test "the request that hung is listed, and doesn't widen the bins" {
  var stdout = FakeStdout.new()
  code = with Console = edit stdout, Log = FakeLog.new() { main() }
  printed = stdout.out.utf8_lossy()
  expect code == 0
  expect printed.starts_with("Near server: 2001 values in bins of 2 ms\n")
  expect printed.contains("Both: 4001 values in bins of 4 ms\n")
  expect printed.ends_with("  strays: [74, 30000]\n\n")
}
