import system { FakeLog, FakeStdout }

test "the demo tells its story" {
  var stdout = FakeStdout.new()
  code = with Console = edit stdout, Log = FakeLog.new() { main() }
  expect code == 0
  expect stdout.out.utf8_lossy().trim_end() == """
    It lies on a table.
       0.00 s  screen: portrait
    You pick it up.
       2.38 s  gesture: lift
    You walk along.
    You turn it sideways, with a thumb on the screen.
    You lift your thumb.
       6.30 s  screen: landscape_left
    You shake it.
       8.04 s  gesture: shake
    You lock rotation, and turn it upright.
       9.90 s  suggest: portrait
    You accept the suggestion.
      10.50 s  screen: portrait
    You make this the neutral pose, and dip the right edge.
      13.50 s  tilt: 16° right
    You put it face down.
      14.32 s  gesture: flip
    """
}
