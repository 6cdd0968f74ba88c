import ./bookings { Booking, BookingLog }

// Spells a log with a letter for each night, so that "ab" extends "a" and conflicts with "ac".
pub fn log_of(nights: Str) -> BookingLog {
  var log = BookingLog.empty()
  for letter in nights.bytes { log.book(Booking { member: 0, night: letter }) }
  log
}
