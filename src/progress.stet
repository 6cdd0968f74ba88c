// What's proved about a village getting on: who proposes, and what listeners decide. That anything
// new is ever decided depends on the lottery, and isn't proved.
import ./bookings { BookingLog }
import ./proofs/majorities { honest_votes_win, lock_is_decided }
import ./round { Round }
import ./safety { decision_has_majority, is_sound, stays_safe }

// While the assumptions hold, nobody is unheeded, so only those who want a night propose.
pub proof fn everyone_is_heeded(run: [Round], at: Size) {
  require at < run.size
  require every seat in run[0].seats { seat.standing.decided.size() == 0 }
  require is_sound(run)
  claim every seat in run[at].seats { not seat.standing.is_unheeded }

  if at > 0 {
    everyone_is_heeded(run, at - 1)
    stays_safe(run, at - 1)
    prove every member in 0..run[at].seats.size {
      not run[at].seats[member].standing.is_unheeded
    } by {
      decision_has_majority(run[at - 1], run[at], member, member)
    }
  }
}

// Whoever is awake can decide, however few they are. In a round that keeps the assumptions, every
// listener decides a log that all the honest votes extend, unless it has already decided against
// it.
pub proof fn listeners_decide(previous: Round, round: Round, member: Size, log: BookingLog) {
  require round.follows(previous), round.has_honest_share(), round.is_timely()
  require member < round.seats.size, round.seats[member].tally is not none
  require every seat in round.seats {
    if seat.vote is some(vote) { vote.extends(log) }
  }

  require not log.conflicts_with(previous.seats[member].standing.decided)

  claim round.seats[member].standing.decided.extends(log)

  if round.seats[member].tally is some(heard) { honest_votes_win(round, heard, :decided, log) }
}

// A listener that's ahead of another knows it, after a timely round with no liars, whatever came
// before. So if their logs agree and yet differ, the longer one is going to be proposed.
pub proof fn ahead_is_unheeded(previous: Round, round: Round, ahead: Size, behind: Size) {
  require round.follows(previous), round.is_timely()
  require every seat in round.seats { not seat.is_liar }
  require ahead < round.seats.size, round.seats[ahead].tally is not none
  require behind < round.seats.size, round.seats[behind].tally is not none

  spec longer = round.seats[ahead].standing.decided
  spec shorter = round.seats[behind].standing.decided

  require longer.extends(shorter), longer.size() > shorter.size()

  claim round.seats[ahead].standing.is_unheeded

  if round.seats[ahead].tally is some(own) and round.seats[behind].tally is some(other) {
    lock_is_decided(round, own, other, longer)
  }
}
