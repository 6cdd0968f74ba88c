import ./bookings { Booking, BookingLog, Member }
import ./scenario { Count, Drawn, Percent, VillageKind }
import ./tally { Tally }
import ./timetable { Tick }

// Spells a log with a letter for each night, so that "ab" extends "a" and conflicts with "ac".
pub fn log_of(nights: Str) -> BookingLog {
  var log = BookingLog.empty()
  for letter in nights.bytes { log.book(Booking { member: 0, night: letter }) }
  log
}

// The tally of a village of nine after it hears these votes, each as (voter, log, tick).
pub fn tally_of(votes: [(Member, Str, Tick)]) -> Tally {
  var tally = Tally.new(9)
  for (voter, nights, tick) in votes { _ = tally.hear(voter, log_of(nights), tick) }
  tally
}

const usual = Drawn {}

// A drawn village that's the usual one, apart from what's given.
pub fn drawn(
  members: Count = usual.members,
  liars: Size = usual.liars,
  awake: Percent = usual.awake,
  stay: Count = usual.stay,
) -> VillageKind {
  :drawn(Drawn { members, liars, awake, stay })
}
