import system { FakeLog, FakeStdout }

test "the courier reaches the noodles by the escalator" {
  var stdout = FakeStdout.new()
  code = with Console = edit stdout, Log = FakeLog.new() { main() }
  expect code == 0
  expect stdout.out.utf8_lossy() == """
    0 s: unknown (too_few_beacons)
    5 s: floor 0, near Door, within 600 cm of (0, 0)
    10 s: floor 0, near Door, within 1292 cm of (508, 0)
    11 s: unknown (out_of_reach)
    25 s: floor 0, near Lobby, within 600 cm of (2400, 0)
    55 s: floor 1, near Noodles, within 1549 cm of (4149, 0), by the escalator from Lobby
    58 s: floor 1, near Noodles, within 600 cm of (4400, 0)
    61 s: floor 1, near Noodles, within 600 cm of (4400, 0)
    64 s: floor 1, near Noodles, within 600 cm of (4400, 0), and juice seems to have moved

    """
}
