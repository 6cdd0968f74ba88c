// Lemmas on when a log has a majority in a listener's tally, for safety.stet and progress.stet.
import ../bookings { BookingLog }
import ../round { Round, has_echoes, has_honest_votes, is_honest_voter }
import ../tally { Tally, is_heard_by, supports }
import ../timetable { Grade }

proof fn count_at_most<A: Exact, B: Exact>(xs: [A], f: fn(A) -> Bool, ys: [B], g: fn(B) -> Bool) {
  require xs.size == ys.size,
    every at in 0..xs.size {
      if f(xs[at]) { g(ys[at]) }
    }

  claim xs.count(f) <= ys.count(g)

  if xs.size > 0 { count_at_most(xs[..xs.size - 1], f, ys[..ys.size - 1], g) }
}

// What one listener can decide, another can lock. It has at least the same supporters, out of at
// most the same turnout.
pub proof fn decision_is_locked(decider: Tally, other: Tally, log: BookingLog) {
  require has_echoes(decider, other), has_echoes(other, decider)
  require decider.has_majority(:decided, log)
  claim other.has_majority(:locked, log)

  count_at_most(
    decider.ballots,
    ballot => supports(ballot, :decided, log),
    other.ballots,
    ballot => supports(ballot, :locked, log),
  )
  count_at_most(
    other.ballots,
    ballot => is_heard_by(ballot, Grade.locked.taken_at),
    decider.ballots,
    ballot => is_heard_by(ballot, Grade.decided.taken_at),
  )
}

// With no liars, every vote comes in time for every grade. So the reverse holds too.
pub proof fn lock_is_decided(round: Round, locker: Tally, other: Tally, log: BookingLog) {
  require every seat in round.seats { not seat.is_liar }
  require has_honest_votes(locker, round.seats), has_honest_votes(other, round.seats)
  claim if locker.has_majority(:locked, log) { other.has_majority(:decided, log) }

  count_at_most(
    locker.ballots,
    ballot => supports(ballot, :locked, log),
    other.ballots,
    ballot => supports(ballot, :decided, log),
  )
  count_at_most(
    other.ballots,
    ballot => is_heard_by(ballot, Grade.decided.taken_at),
    locker.ballots,
    ballot => is_heard_by(ballot, Grade.locked.taken_at),
  )
}

// A log that all honest votes extend earns every grade, since the liars are too few to block it.
pub proof fn honest_votes_win(round: Round, heard: Tally, grade: Grade, log: BookingLog) {
  require round.has_honest_share(), has_honest_votes(heard, round.seats)
  require every seat in round.seats {
    if seat.vote is some(vote) { vote.extends(log) }
  }

  claim heard.has_majority(grade, log)

  count_at_most(
    round.seats,
    seat => is_honest_voter(seat),
    heard.ballots,
    ballot => supports(ballot, grade, log),
  )
  count_at_most(
    heard.ballots,
    ballot => is_heard_by(ballot, grade.taken_at),
    round.seats,
    seat => is_honest_voter(seat) or seat.is_liar,
  )
  prove round.seats.count(seat => is_honest_voter(seat) or seat.is_liar)
    <= round.honest_votes() + round.liars()
}
