// The proof in safety.stet only matters if its conditions can be met, and if they tell good rounds
// from bad ones.
import ./bookings { Member }
import ./helpers { log_of, tally_of }
import ./timetable { Tick }

// Members 0 and 1 vote for "a" and listen, 2 is a liar, and the rest sleep. Each listener hears the
// honest votes, and then its own list of others.
fn round_hearing(first: [(Member, Str, Tick)], second: [(Member, Str, Tick)]) -> Round {
  honest: List<(Member, Str, Tick)> = [(0, "a", 20), (1, "a", 11)]
  var seats = List.filled(9, Seat {})
  seats[0] = Seat { vote: log_of("a"), tally: tally_of(honest + first) }
  seats[1] = Seat { vote: log_of("a"), tally: tally_of(honest + second) }
  seats[2] = Seat { is_liar: true }
  Round { seats }
}

test "a round is timely if what a liar told one listener reached the other within the bound" {
  expect round_hearing([(2, "b", 30)], [(2, "b", 40)]).is_timely()
  expect round_hearing([(2, "b", 51)], []).is_timely()
  expect round_hearing([(2, "b", 30), (2, "c", 40)], [(2, "c", 30), (2, "b", 40)]).is_timely()

  expect not round_hearing([(2, "b", 30)], [(2, "b", 41)]).is_timely()
  expect not round_hearing([(2, "b", 50)], []).is_timely()
  expect not round_hearing([(2, "b", 30)], [(2, "c", 30)]).is_timely()
  expect not round_hearing([(2, "b", 30), (2, "c", 50)], [(2, "b", 30)]).is_timely()
}

test "a forged vote is outside the assumptions" {
  forged = each(0, 5)
  expect not round_hearing([(forged, "b", 55)], []).is_timely()
}

test "honest voters have to outnumber the liars, and a tie isn't enough" {
  var round = round_hearing([], [])
  expect round.has_honest_share()
  round.seats[1].vote = none
  expect not round.has_honest_share()
}

test "a vote breaks the rules unless its voter listened through the round before" {
  var round = round_hearing([], [])
  for edit seat in round.seats {
    if seat.tally is some(heard) { seat.standing = seat.standing.after(heard) }
  }

  expect round.follows(round_hearing([], []))
  expect not round.follows(Round { seats: List.filled(9, Seat {}) })
}
