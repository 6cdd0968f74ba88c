// Why decided logs never conflict. This module says what a run looks like when the protocol's
// assumptions hold, and proves that in every such run, all decided logs agree.
part proofs/safety

import ./bookings { BookingLog }
import ./standing { Standing }
import ./tally { Ballot, Tally, is_caught_by, is_heard_by, supports }
import ./timetable { Grade, delay_bound, last_tick, vote_tick }

// What one member did in one round. A liar's votes appear only in the tallies that they reached.
pub data Seat {
  is_liar: Bool = false,
  vote: BookingLog? = none,
  tally: Tally? = none,  // It's there if the member listened through the whole round.
  standing: Standing = Standing.new(),  // As the round ended.
}

// It has a seat for each member.
pub data Round { seats: List<Seat> }

pub fn Round.honest_votes(self) -> Size { @seats.count(seat => is_honest_voter(seat)) }

fn is_honest_voter(seat: Seat) -> Bool { not seat.is_liar and seat.vote is not none }

pub fn Round.liars(self) -> Size { @seats.count(seat => seat.is_liar) }

// The first assumption.
pub fn Round.has_honest_share(self) -> Bool { @honest_votes() > @liars() }

// The second assumption: votes and their echoes reached every listener within the delay bound.
pub fn Round.is_timely(self) -> Bool {
  @seats.all(seat => {
    heard = seat.tally else return true
    has_honest_votes(heard, @seats) and @seats.all(other => if other.tally is some(source) {
      has_echoes(heard, source)
    } else {
      true
    })
  })
}

// Each honest vote arrived in time, and none was forged.
fn has_honest_votes(heard: Tally, seats: [Seat]) -> Bool {
  heard.ballots.size == seats.size and every member in 0..seats.size {
    seats[member].is_liar or is_faithful(heard.ballots[member], seats[member].vote)
  }
}

pub fn is_faithful(ballot: Ballot?, vote: BookingLog?) -> Bool {
  heard = ballot else return vote is none
  vote == heard.log and heard.heard_at <= vote_tick + delay_bound and heard.caught_at is none
}

fn has_echoes(heard: Tally, source: Tally) -> Bool {
  heard.ballots.size == source.ballots.size and every member in 0..heard.ballots.size {
    is_echoed(heard.ballots[member], source.ballots[member])
  }
}

// What one listener knew of a voter, another knew one delay later, unless the round was over.
pub fn is_echoed(ballot: Ballot?, source: Ballot?) -> Bool {
  first = source else return true
  due = first.heard_at + delay_bound
  has_vote = due > last_tick
    or (is_heard_by(ballot, due) and (ballot?.log == first.log or is_caught_by(ballot, due)))
  caught_at = first.caught_at else return has_vote
  has_vote
    and (caught_at + delay_bound > last_tick or is_caught_by(ballot, caught_at + delay_bound))
}

// Every member kept the rules. `Computer.seat` claims that of a real node.
pub fn Round.follows(self, previous: Round) -> Bool {
  @seats.size == previous.seats.size
    and every member in 0..@seats.size { keeps_rules(previous.seats[member], @seats[member]) }
}

pub fn keeps_rules(before: Seat, seat: Seat) -> Bool {
  votes_safely = if seat.vote is some(log) {
    before.tally is not none and log.extends(before.standing.lock)
  } else {
    true
  }

  standing = if seat.tally is some(heard) { before.standing.after(heard) } else { before.standing }
  votes_safely and seat.standing == standing
}

// No log that was held as decided in one round conflicts with any in the other.
pub spec fn Round.agrees_with(self, other: Round) -> Bool {
  every a in @seats {
    every b in other.seats { not a.standing.decided.conflicts_with(b.standing.decided) }
  }
}

// No two logs conflict, whoever decided them and in whichever rounds. That holds for any number of
// members and rounds, however they sleep and whatever the liars send.
pub proof fn decided_logs_never_conflict(run: [Round], a_round: Size, b_round: Size) {
  require a_round <= b_round < run.size
  require every seat in run[0].seats { seat.standing.decided.size() == 0 }
  require every at in 1..run.size {
    run[at].follows(run[at - 1]) and run[at].has_honest_share() and run[at].is_timely()
  }

  claim every a in run[a_round].seats {
    every b in run[b_round].seats { not a.standing.decided.conflicts_with(b.standing.decided) }
  }

  stays_safe(run, b_round)
  decisions_grow(run, a_round, b_round)
}

// While the assumptions hold, nobody is unheeded, so only those who want a night propose.
pub proof fn everyone_is_heeded(run: [Round], at: Size) {
  require at < run.size
  require every seat in run[0].seats { seat.standing.decided.size() == 0 }
  require every it in 1..run.size {
    run[it].follows(run[it - 1]) and run[it].has_honest_share() and run[it].is_timely()
  }

  claim every seat in run[at].seats { not seat.standing.is_unheeded }

  if at > 0 {
    everyone_is_heeded(run, at - 1)
    stays_safe(run, at - 1)
    prove every member in 0..run[at].seats.size {
      not run[at].seats[member].standing.is_unheeded
    } by {
      decision_has_majority(run[at - 1], run[at], member, member)
    }
  }
}

// Whoever is awake can decide, however few they are. In a round that keeps the assumptions, every
// listener decides a log that all the honest votes extend, unless it has already decided against
// it.
pub proof fn listeners_decide(previous: Round, round: Round, member: Size, log: BookingLog) {
  require round.follows(previous), round.has_honest_share(), round.is_timely()
  require member < round.seats.size, round.seats[member].tally is not none
  require every seat in round.seats {
    if seat.vote is some(vote) { vote.extends(log) }
  }

  require not log.conflicts_with(previous.seats[member].standing.decided)

  claim round.seats[member].standing.decided.extends(log)

  if round.seats[member].tally is some(heard) { honest_votes_win(round, heard, :decided, log) }
}

// A listener that's ahead of another knows it, after a timely round with no liars, whatever came
// before. So if their logs agree and yet differ, the longer one is going to be proposed.
pub proof fn ahead_is_unheeded(previous: Round, round: Round, ahead: Size, behind: Size) {
  require round.follows(previous), round.is_timely()
  require every seat in round.seats { not seat.is_liar }
  require ahead < round.seats.size, round.seats[ahead].tally is not none
  require behind < round.seats.size, round.seats[behind].tally is not none

  spec longer = round.seats[ahead].standing.decided
  spec shorter = round.seats[behind].standing.decided

  require longer.extends(shorter), longer.size() > shorter.size()

  claim round.seats[ahead].standing.is_unheeded

  if round.seats[ahead].tally is some(own) and round.seats[behind].tally is some(other) {
    lock_is_decided(round, own, other, longer)
  }
}
