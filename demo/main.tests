import system { FakeLog, FakeStdout }

test "north's total is trusted only while its statement stands" {
  var stdout = FakeStdout.new()
  code = with Console = edit stdout, Log = FakeLog.new() { main() }
  expect code == 0
  expect stdout.out.utf8_lossy() == """
    The first orders are in, but which products are drinks?
      north: incomplete
      south: incomplete
      west: incomplete
      waiting for catalog: kind = drink
      waiting for orders: region != north and month = 3
    The list of drinks has arrived.
      north: complete
      south: incomplete
      west: incomplete
      waiting for orders: region != north and month = 3
    North's upload turns out to have been cut short.
      north: incomplete
      south: incomplete
      west: incomplete
      waiting for orders: month = 3
    The rest has arrived, so a total of zero now means no sales.
      north: complete
      south: complete
      west: complete

    """
}
