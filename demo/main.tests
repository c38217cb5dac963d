import system { FakeLog, FakeStdout }

// The answers are the ones that it gave when these same requests came in order.
test "the dashboard shows each window, and marks only the week as incomplete" {
  var stdout = FakeStdout.new()
  code = with Console = edit stdout, Log = FakeLog.new() { main() }
  expect code == 0
  expect stdout.out.utf8_lossy().trim_end() == """
    Request 102811 took 5491ms, the slowest in 13h
    Request 104101 took 5525ms, the slowest in 13h
    Last minute
      slowest: 203ms on /cart, 31s ago, expires in 23h
      fastest: 29ms on /cart, 16s ago, expires in 23h
    Last hour
      slowest: 4823ms on /checkout, 7m ago, expires in 23h
      fastest: 26ms on /search, 53m ago, expires in 23h
    Last day
      slowest: 6035ms on /cart, 9h ago, expires in 14h
      fastest: 26ms on /search, 10h ago, expires in 13h
    Last week
      slowest: 6035ms on /cart, 9h ago, expires in 14h (incomplete)
      fastest: 26ms on /search, 10h ago, expires in 13h (incomplete)
    Holding 27 entries for 172800 requests
    47803 reports came late, and all were counted
    """
}
