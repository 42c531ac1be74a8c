import system { FakeLog, FakeStdout }

test "the lists stay in step through a repeat, a conflict and a restart" {
  var stdout = FakeStdout.new()
  code = with Console = edit stdout, Log = FakeLog.new() { main() }
  expect code == 0
  expect stdout.out.utf8_lossy() == """
    Ann and Bo join.
      Ann has 6 eggs. Bo has 6 eggs.
    Both add something. Ann's message arrives twice, and no answer gets back.
      Ann has 6 eggs, 2 lemons, 4 pears. Bo has 6 eggs, 2 lemons, 4 pears.
    Both change the eggs.
      Bo's change to eggs came too late
      Ann has 12 eggs, 2 lemons, 4 pears. Bo has 12 eggs, 2 lemons, 4 pears.
    The server restarts, and loses its shadows. Bo crosses off the lemons.
      Bo is out of step, and asks for the whole list
      Ann is out of step, and asks for the whole list
      Ann has 12 eggs, 4 pears. Bo has 12 eggs, 4 pears.

    """
}
