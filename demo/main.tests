import system { FakeLog, FakeStdout }

test "the demo prints the cards that a scorer would write" {
  var stdout = FakeStdout.new()
  code = with Console = edit stdout, Log = FakeLog.new() { main() }
  expect code == 0
  expect stdout.out.utf8_lossy() == """
    6/1 (1.0), with extras of 1
      Ann    5 (3)  not out
      Bo     0 (2)  bowled (Kit)
      Cy     0 (1)  not out
      Kit  1.0-0-6-1
      Wicket 1: 6 by Ann and Bo
      Wicket 2: 0 by Ann and Cy
    21/1 (2.0), with extras of 3
      Ann   15 (7)  not out
      Bo     0 (2)  bowled (Kit)
      Cy     3 (4)  not out
      Kit  1.0-0-6-1
      Lee  1.0-0-14-0
      Wicket 1: 6 by Ann and Bo
      Wicket 2: 15 by Ann and Cy
    Ann passed 10 off delivery 8.

    """
}
