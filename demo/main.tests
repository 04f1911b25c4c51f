import system { FakeLog, FakeStdout }

test "the demo reports on its trips" {
  var stdout = FakeStdout.new()
  code = with Console = edit stdout, Log = FakeLog.new() { main() }
  expect code == 0
  expect stdout.out.utf8_lossy() == """
    1000000 hours of 5 bits take 800256 bytes
    250019 rush-hour trips carried 3880899 adults
    31075 trips had as many children as adults
    22899105 riders had a seat, and 54747 trips were full
    With a trip of 31 adults, their lanes are 5 bits wide
    With a trip of 90 adults, their lanes are 7 bits wide

    """
}
