import system { FakeLog, FakeStdout }

test "the demo prints the plan before and after the late interview" {
  var stdout = FakeStdout.new()
  code = with Console = edit stdout, Log = FakeLog.new() { main() }
  expect code == 0
  expect stdout.out.utf8_lossy() == """
    Round 0: Ann-Design, Bo-Sales, Di-Support
    Round 1: Ann-Legal, Cy-Design, Bo-Support

    Cy-Sales goes in round 1
    Ann-Design moves from round 0 to 1
    Ann-Legal moves from round 1 to 0
    Cy-Design moves from round 1 to 0

    Round 0: Bo-Sales, Ann-Legal, Cy-Design, Di-Support
    Round 1: Ann-Design, Bo-Support, Cy-Sales

    """
}
