import system { FakeStdout }

test "the demo reports the recording before and after it's edited" {
  var stdout = FakeStdout.new()
  with Console = edit stdout { main() }
  printed = stdout.out.utf8_lossy()
  expect printed.contains("Recorded: 2,880,000 samples, with a peak of 30000\n")
  expect printed.contains("at half the volume: 48,000 samples, with a peak of 15000\n")
  expect printed.contains("to two: 96,000 samples, with a peak of 20000\n")
}
