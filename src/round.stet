// The record of one round: what each member did in it, and whether that kept the rules and the
// protocol's assumptions.
import ./bookings { BookingLog }
import ./standing { Standing }
import ./tally { Ballot, Tally, is_caught_by, is_heard_by }
import ./timetable { delay_bound, last_tick, vote_tick }

// What one member did in one round. A liar's votes appear only in the tallies that they reached.
pub data Seat {
  is_liar: Bool = false,
  vote: BookingLog? = none,
  tally: Tally? = none,  // It's there if the member listened through the whole round.
  standing: Standing = Standing.new(),  // As the round ended.
}

// It has a seat for each member.
pub data Round { seats: List<Seat> }

pub fn Round.honest_votes(self) -> Size { @seats.count(seat => is_honest_voter(seat)) }

pub fn is_honest_voter(seat: Seat) -> Bool { not seat.is_liar and seat.vote is not none }

pub fn Round.liars(self) -> Size { @seats.count(seat => seat.is_liar) }

// The first assumption.
pub fn Round.has_honest_share(self) -> Bool { @honest_votes() > @liars() }

// The second assumption: votes and their echoes reached every listener within the delay bound.
pub fn Round.is_timely(self) -> Bool {
  @seats.all(seat => {
    heard = seat.tally else return true
    has_honest_votes(heard, @seats) and @seats.all(other => if other.tally is some(source) {
      has_echoes(heard, source)
    } else {
      true
    })
  })
}

// Each honest vote arrived in time, and none was forged.
pub fn has_honest_votes(heard: Tally, seats: [Seat]) -> Bool {
  heard.ballots.size == seats.size and every member in 0..seats.size {
    seats[member].is_liar or is_faithful(heard.ballots[member], seats[member].vote)
  }
}

pub fn is_faithful(ballot: Ballot?, vote: BookingLog?) -> Bool {
  heard = ballot else return vote is none
  vote == heard.log and heard.heard_at <= vote_tick + delay_bound and heard.caught_at is none
}

pub fn has_echoes(heard: Tally, source: Tally) -> Bool {
  heard.ballots.size == source.ballots.size and every member in 0..heard.ballots.size {
    is_echoed(heard.ballots[member], source.ballots[member])
  }
}

// What one listener knew of a voter, another knew one delay later, unless the round was over.
pub fn is_echoed(ballot: Ballot?, source: Ballot?) -> Bool {
  first = source else return true
  due = first.heard_at + delay_bound
  has_vote = due > last_tick
    or (is_heard_by(ballot, due) and (ballot?.log == first.log or is_caught_by(ballot, due)))
  caught_at = first.caught_at else return has_vote
  has_vote
    and (caught_at + delay_bound > last_tick or is_caught_by(ballot, caught_at + delay_bound))
}

// Every member kept the rules. `Computer.seat` claims that of a real node.
pub fn Round.follows(self, previous: Round) -> Bool {
  @seats.size == previous.seats.size
    and every member in 0..@seats.size { keeps_rules(previous.seats[member], @seats[member]) }
}

pub fn keeps_rules(before: Seat, seat: Seat) -> Bool {
  votes_safely = if seat.vote is some(log) {
    before.tally is not none and log.extends(before.standing.lock)
  } else {
    true
  }

  standing = if seat.tally is some(heard) { before.standing.after(heard) } else { before.standing }
  votes_safely and seat.standing == standing
}

// No log that was held as decided in one round conflicts with any in the other.
pub spec fn Round.agrees_with(self, other: Round) -> Bool {
  every a in @seats {
    every b in other.seats { not a.standing.decided.conflicts_with(b.standing.decided) }
  }
}
