// Judges a round from outside, knowing what no node can: who lies, and how long each packet took.
import ./bookings { Member }
import ./round { Round }
import ./timetable { delay_bound }

// An assumption that a round broke.
pub type Breach = too_few_honest | late_message

pub fn breaches(round: Round, slowest_delay: Int) -> List<Breach> {
  claim result.has(:too_few_honest) == not round.has_honest_share()
  claim result.has(:late_message) == (slowest_delay > delay_bound)

  var found = List<Breach>()
  if not round.has_honest_share() { found.push(:too_few_honest) }
  if slowest_delay > delay_bound { found.push(:late_message) }
  found
}

// Two members whose decided logs conflict.
pub data Conflict { first: Member, second: Member }

pub fn find_conflict(round: Round) -> Conflict? {
  spec seats = round.seats
  claim if result is some(found) {
    seats[found.first].standing.decided.conflicts_with(seats[found.second].standing.decided)
  } else {
    every a in seats {
      every b in seats { not a.standing.decided.conflicts_with(b.standing.decided) }
    }
  }

  // Logs that all agree with the longest agree with each other.
  first = try round.seats.find_max_by(seat => seat.standing.decided.size())
  longest = round.seats[first].standing.decided
  second = try round.seats.find_where(seat => not longest.extends(seat.standing.decided))
  Conflict { first, second }
}
