import ./helpers { log_of }

test "a log extends its prefixes, and nothing else" {
  expect log_of("abc").extends(log_of(each("", "a", "ab", "abc")))
  expect not log_of("abc").extends(log_of(each("b", "ac", "abcd")))
  expect log_of("abc").prefix(2) == log_of("ab")
}

test "logs conflict where they differ, and not where one is behind" {
  expect log_of("ab").conflicts_with(log_of(each("b", "ac", "acd")))
  expect not log_of("ab").conflicts_with(log_of(each("", "a", "ab", "abc")))
}

test "a night goes to whoever booked it first" {
  var log = BookingLog.empty()
  log.book(Booking { member: 1, night: 7 })
  log.book(Booking { member: 2, night: 7 })
  expect log.bookings.value == [Booking { member: 1, night: 7 }]
}

test "two logs share what comes before their first difference" {
  expect log_of("abc").shared_size(log_of(each("ab", "abd", "abdc"))) == 2
  expect log_of("abc").shared_size(log_of(each("", "xbc"))) == 0
  expect log_of("abcdefgh").shared_size(log_of("abcdexgh"), each(0, 2, 5)) == 5
}
