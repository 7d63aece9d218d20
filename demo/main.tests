import system { FakeLog, FakeStdout }

test "the cabinet comes apart, except for the pin in its ring" {
  var stdout = FakeStdout.new()
  code = with Console = edit stdout, Log = FakeLog.new() { main() }
  expect code == 0
  expect stdout.out.utf8_lossy() == """
    To take it apart:
      slide drawer + key up, away from case + ring + pin
      slide ring + pin up, away from case
      slide key right, away from drawer
    To put it together:
      slide key left, to join drawer
      slide ring + pin down, to join case
      slide drawer + key down, to join case + ring + pin
    Locked: ring + pin
      going up, ring strikes pin
      going up, pin strikes ring
      going right, ring strikes pin
      going right, pin strikes ring
    To explode it:
      shift drawer + key by (0, 9)
      shift ring + pin by (0, 8)
      shift key by (5, 0)
    Exploded, from (0, 0) to (12, 16):
      . D D D D D D . . . . .
      . D D . . . . . K K K K
      . D D D D D D . . . . .
      . . . . . . . . . . . .
      . R R R R R R . . . . .
      . R R P P R R . . . . .
      . R R R R R R . . . . .
      . . . . . . . . . . . .
      C . . . . . . C . . . .
      C . . . . . . C . . . .
      C . . . . . . C . . . .
      C . . . . . . C . . . .
      C . . . . . . C . . . .
      C . . . . . . C . . . .
      C . . . . . . C . . . .
      C C C C C C C C . . . .

    """
}
