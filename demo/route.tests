import system { FakeLog, FakeStdout }

test "the courier collects both orders by the stairs" {
  var stdout = FakeStdout.new()
  code = with Console = edit stdout, Log = FakeLog.new() { main() }
  expect code == 0
  expect stdout.out.utf8_lossy() == """
    walk from Door to Tacos: 16000 ms
    stairs from Tacos to Noodles: 19000 ms
    stairs from Noodles to Tacos: 19000 ms
    walk from Tacos to Door: 16000 ms
    at Tacos after 16000 ms
    at Noodles after 35000 ms

    """
}
