// Why decided logs never conflict. This module says what a run looks like when the protocol's
// assumptions hold, and proves that in every such run, all decided logs agree.
part proofs/safety

import ./bookings { BookingLog }
import ./round { Round, has_echoes, has_honest_votes, is_honest_voter }
import ./tally { Tally, is_heard_by, supports }
import ./timetable { Grade }

// No two logs conflict, whoever decided them and in whichever rounds. That holds for any number of
// members and rounds, however they sleep and whatever the liars send.
pub proof fn decided_logs_never_conflict(run: [Round], a_round: Size, b_round: Size) {
  require a_round <= b_round < run.size
  require every seat in run[0].seats { seat.standing.decided.size() == 0 }
  require every at in 1..run.size {
    run[at].follows(run[at - 1]) and run[at].has_honest_share() and run[at].is_timely()
  }

  claim every a in run[a_round].seats {
    every b in run[b_round].seats { not a.standing.decided.conflicts_with(b.standing.decided) }
  }

  stays_safe(run, b_round)
  decisions_grow(run, a_round, b_round)
}

// While the assumptions hold, nobody is unheeded, so only those who want a night propose.
pub proof fn everyone_is_heeded(run: [Round], at: Size) {
  require at < run.size
  require every seat in run[0].seats { seat.standing.decided.size() == 0 }
  require every it in 1..run.size {
    run[it].follows(run[it - 1]) and run[it].has_honest_share() and run[it].is_timely()
  }

  claim every seat in run[at].seats { not seat.standing.is_unheeded }

  if at > 0 {
    everyone_is_heeded(run, at - 1)
    stays_safe(run, at - 1)
    prove every member in 0..run[at].seats.size {
      not run[at].seats[member].standing.is_unheeded
    } by {
      decision_has_majority(run[at - 1], run[at], member, member)
    }
  }
}

// Whoever is awake can decide, however few they are. In a round that keeps the assumptions, every
// listener decides a log that all the honest votes extend, unless it has already decided against
// it.
pub proof fn listeners_decide(previous: Round, round: Round, member: Size, log: BookingLog) {
  require round.follows(previous), round.has_honest_share(), round.is_timely()
  require member < round.seats.size, round.seats[member].tally is not none
  require every seat in round.seats {
    if seat.vote is some(vote) { vote.extends(log) }
  }

  require not log.conflicts_with(previous.seats[member].standing.decided)

  claim round.seats[member].standing.decided.extends(log)

  if round.seats[member].tally is some(heard) { honest_votes_win(round, heard, :decided, log) }
}

// A listener that's ahead of another knows it, after a timely round with no liars, whatever came
// before. So if their logs agree and yet differ, the longer one is going to be proposed.
pub proof fn ahead_is_unheeded(previous: Round, round: Round, ahead: Size, behind: Size) {
  require round.follows(previous), round.is_timely()
  require every seat in round.seats { not seat.is_liar }
  require ahead < round.seats.size, round.seats[ahead].tally is not none
  require behind < round.seats.size, round.seats[behind].tally is not none

  spec longer = round.seats[ahead].standing.decided
  spec shorter = round.seats[behind].standing.decided

  require longer.extends(shorter), longer.size() > shorter.size()

  claim round.seats[ahead].standing.is_unheeded

  if round.seats[ahead].tally is some(own) and round.seats[behind].tally is some(other) {
    lock_is_decided(round, own, other, longer)
  }
}
