import system { FakeLog, FakeStdout }

test "the demo gets its coal back, and blames the gap for the jam" {
  var stdout = FakeStdout.new()
  code = with Console = edit stdout, Log = FakeLog.new() { main() }
  expect code == 0
  expect stdout.out.contains("which held coal:")
  expect stdout.out.contains("18 held up by the dead_end at 9,2")
}
