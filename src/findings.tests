import ./report { decider }

test "the news is what the longest log gained, or all that differs when a fork overtakes it" {
  var findings = Findings.new(Scenario {}), news = List<List<Size>>()
  for (first, second) in [("ab", "a"), ("abc", "ax"), ("abc", "axy"), ("abc", "axyz")] {
    round = Round { seats: [decider(first), decider(second)] }
    news.push(findings.take_new_bookings(round).map(booking => booking.night))
  }

  expect news == [['a', 'b'], ['c'], [], ['x', 'y', 'z']]
}
