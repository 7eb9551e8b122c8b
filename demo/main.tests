import system { FakeLog, FakeStdout }

test "the demo prints its report" {
  var stdout = FakeStdout.new()
  code = with Console = edit stdout, Log = FakeLog.new() { main() }
  expect code == 0
  expect stdout.out.utf8_lossy() == """
    At most 1,000 a square meter: no homes
    At most 2,000 a square meter: 126 homes, mean rent 1354, highest 2400
    At most 3,000 a square meter: 17103 homes, mean rent 1704, highest 2639
    Trend: 25200 below, 126 on, 24674 above
    Polygon: 10628 homes, mean rent 1317, highest 1950
    It took 42 groups whole, and tested 2971 points

    """
}
