import system { FakeStdout }

test "the robot keeps its bearing past the magnet and the shove" {
  var stdout = FakeStdout.new()
  with Console = edit stdout { main() }
  expect stdout.out.utf8_lossy() == """
    0s: gravity used, compass learning_field, bearing 0 (really 29), acceleration 0.0
    1s: gravity used, compass used, bearing 30 (really 30), acceleration 0.0
    100s: gravity used, compass wrong_strength, bearing 143 (really 143), acceleration 0.0
    130s: gravity used, compass used, bearing 178 (really 178), acceleration 0.0
    150s: gravity too_strong, compass used, bearing 201 (really 201), acceleration 6.0
    152s: gravity used, compass used, bearing 203 (really 203), acceleration 0.0
    170s: rejected, since the gyroscope reading isn't a number, or is over a billion
    learned bias: 0.004 -0.002 0.010
    17999 accepted, 1 rejected

    """
}
