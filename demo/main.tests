import system { FakeLog, FakeStdout }

test "the listener locks, mends a header, loses the lock and finds it again" {
  var stdout = FakeStdout.new()
  code = with Console = edit stdout, Log = FakeLog.new() { main() }
  expect code == 0
  expect stdout.out.utf8_lossy() == """
    locked by bit 513
      floor 4: 248 kWh
      floor 5: 285 kWh (header mended)
      floor 6: 322 kWh
    lost the lock by bit 994
    locked by bit 1475
      floor 10: 470 kWh
      floor 11: 507 kWh
      floor 12: 544 kWh

    """
}
