import system { FakeLog, FakeStdout }

test "the cabinet comes apart, except for the pin in its ring" {
  var stdout = FakeStdout.new()
  code = with Console = edit stdout, Log = FakeLog.new() { main() }
  expect code == 0
  expect stdout.out.utf8_lossy() == """
    To take it apart:
      slide drawer + key up, away from case + ring + pin
      slide ring + pin up, away from case
      slide key right, away from drawer
    To put it together:
      slide key left, to join drawer
      slide ring + pin down, to join case
      slide drawer + key down, to join case + ring + pin
    Locked: ring + pin
      going up, ring strikes pin
      going up, pin strikes ring
      going right, ring strikes pin
      going right, pin strikes ring

    """
}
