import system { FakeLog, FakeStdout }

test "the cutscene doesn't fit at first, and does once textures have moved" {
  var stdout = FakeStdout.new()
  code = with Console = edit stdout, Log = FakeLog.new() { main() }
  expect code == 0
  printed = stdout.out.utf8_lossy()
  expect printed.contains("copied 8 MiB, gap 16 MiB") and printed.contains("The cutscene fits.")
}
