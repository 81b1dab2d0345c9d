import system { FakeLog, FakeStdout }

test "a word of padding removes the pipeline's stalls" {
  var stdout = FakeStdout.new()
  code = with Console = edit stdout, Log = FakeLog.new() { main() }
  expect code == 0
  expect stdout.out.utf8_lossy() == """
    With up to 0 words of padding:
      raw: start 0, padding 0, 8192 bytes, 7936 stalls
      dark: start 2049, padding 0, 8192 bytes, 0 stalls
      block: start 0, padding 0, 256 bytes, 3584 stalls
    With up to 4 words of padding:
      raw: start 0, padding 1, 8444 bytes, 0 stalls
      dark: start 2111, padding 1, 8444 bytes, 0 stalls
      block: start 0, padding 1, 284 bytes, 0 stalls

    """
}
