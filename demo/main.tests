import system { FakeLog, FakeStdout }

const expected = """
  viewer 101
    film 2, with chance 400/450
    film 4, with chance 40/50
  viewer 102
    film 5, with chance 10/10
    short by 1
  viewer 103
    film 1, with chance 900/1600
    film 2, with chance 400/700
  """

test "the demo prints its samples" {
  var stdout = FakeStdout.new()
  code = with Console = edit stdout, Log = FakeLog.new() { main() }
  expect code == 0
  expect stdout.out.utf8_lossy() == "{expected}\n"
}

test "a mistyped date is refused, and doesn't make its item always available" {
  text = each("2027-06-31", "01/06/2027", "")
  expect date(text) fails BadDate { text }
}
