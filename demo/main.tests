import system { FakeLog, FakeStdout }

const expected = """
  @@ old line 1, new line 1 @@
   Pancakes
  -2 eggs
  +3 eggs
   200 g flour
  @@ old line 8, new line 8 @@
   Fry both sides.
  +Serve with lemon.

  remove row 0: Shop
  redraw row 1: Feast
  insert row 2: Nap
  """

test "the demo prints a review and a list's updates" {
  var stdout = FakeStdout.new()
  with Console = edit stdout, Log = FakeLog.new() { main() }
  expect stdout.out.utf8_lossy() == "{expected}\n"
}
