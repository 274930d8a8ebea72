import system { FakeLog, FakeStdout }

test "the directions start where the courier confirmed the pickup" {
  var stdout = FakeStdout.new()
  code = with Console = edit stdout, Log = FakeLog.new() { main() }
  expect code == 0
  expect stdout.out.utf8_lossy() == """
    the scan says Wok
    the pickup says Tea, within 3000 cm
    from Tea, the next order is 48000 ms away

    """
}
