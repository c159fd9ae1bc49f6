import system { FakeLog, FakeStdout }

test "the demo prints the averages that the README shows" {
  var stdout = FakeStdout.new()
  code = with Console = edit stdout, Log = FakeLog.new() { main() }
  expect code == 0
  expect stdout.out.utf8_lossy() == """
    Player 13: 316 runs at 35.11, highest 94*
    Player 3: 441 runs at 31.50, highest 107
    Player 4: 346 runs at 26.61, highest 47
    Player 10: 12 wickets at 12.58, best 5/46
    Player 1: 13 wickets at 20.23, best 3/48
    Player 6: 14 wickets at 20.28, best 4/18
    Player 3 reached 1,000 runs off delivery 120 of innings 58.

    """
}
