part of safety

proof fn count_at_most<A: Exact, B: Exact>(xs: [A], f: fn(A) -> Bool, ys: [B], g: fn(B) -> Bool) {
  require xs.size == ys.size,
    every at in 0..xs.size {
      if f(xs[at]) { g(ys[at]) }
    }

  claim xs.count(f) <= ys.count(g)

  if xs.size > 0 { count_at_most(xs[..xs.size - 1], f, ys[..ys.size - 1], g) }
}

// What one listener can decide, another can lock. It has at least the same supporters, out of at
// most the same turnout.
proof fn decision_is_locked(decider: Tally, other: Tally, log: BookingLog) {
  require has_echoes(decider, other), has_echoes(other, decider)
  require decider.has_majority(:decided, log)
  claim other.has_majority(:locked, log)

  count_at_most(
    decider.ballots,
    ballot => supports(ballot, :decided, log),
    other.ballots,
    ballot => supports(ballot, :locked, log),
  )
  count_at_most(
    other.ballots,
    ballot => is_heard_by(ballot, Grade.locked.taken_at),
    decider.ballots,
    ballot => is_heard_by(ballot, Grade.decided.taken_at),
  )
}

// With no liars, every vote comes in time for every grade. So the reverse holds too.
proof fn lock_is_decided(round: Round, locker: Tally, other: Tally, log: BookingLog) {
  require every seat in round.seats { not seat.is_liar }
  require has_honest_votes(locker, round.seats), has_honest_votes(other, round.seats)
  claim if locker.has_majority(:locked, log) { other.has_majority(:decided, log) }

  count_at_most(
    locker.ballots,
    ballot => supports(ballot, :locked, log),
    other.ballots,
    ballot => supports(ballot, :decided, log),
  )
  count_at_most(
    other.ballots,
    ballot => is_heard_by(ballot, Grade.decided.taken_at),
    locker.ballots,
    ballot => is_heard_by(ballot, Grade.locked.taken_at),
  )
}

// A log that all honest votes extend earns every grade, since the liars are too few to block it.
proof fn honest_votes_win(round: Round, heard: Tally, grade: Grade, log: BookingLog) {
  require round.has_honest_share(), has_honest_votes(heard, round.seats)
  require every seat in round.seats {
    if seat.vote is some(vote) { vote.extends(log) }
  }

  claim heard.has_majority(grade, log)

  count_at_most(
    round.seats,
    seat => is_honest_voter(seat),
    heard.ballots,
    ballot => supports(ballot, grade, log),
  )
  count_at_most(
    heard.ballots,
    ballot => is_heard_by(ballot, grade.taken_at),
    round.seats,
    seat => is_honest_voter(seat) or seat.is_liar,
  )
  prove round.seats.count(seat => is_honest_voter(seat) or seat.is_liar)
    <= round.honest_votes() + round.liars()
}

// Everyone who may vote in the next round holds a lock that extends this log.
spec fn is_protected(round: Round, log: BookingLog) -> Bool {
  every seat in round.seats {
    if seat.tally is not none { seat.standing.lock.extends(log) }
  }
}

// The invariant that each round hands to the next.
spec fn is_safe(round: Round) -> Bool {
  every a in round.seats {
    is_protected(round, a.standing.decided)
      and every b in round.seats { not a.standing.decided.conflicts_with(b.standing.decided) }
  }
}

// Every decided log, old or new, has a majority for a lock in each listener's tally.
proof fn decision_has_majority(previous: Round, round: Round, member: Size, listener: Size) {
  require is_safe(previous), round.follows(previous), round.has_honest_share(), round.is_timely()
  require member < round.seats.size, listener < round.seats.size
  claim if round.seats[listener].tally is some(heard) {
    heard.has_majority(:locked, round.seats[member].standing.decided)
  }

  was = previous.seats[member].standing.decided
  decided = round.seats[member].standing.decided
  if round.seats[listener].tally is some(heard) {
    if decided == was {
      // Every honest voter listened in the last round, so its lock and its vote extend this log.
      prove is_protected(previous, was)
      honest_votes_win(round, heard, :locked, was)
    } else if round.seats[member].tally is some(own) {
      decision_is_locked(own, heard, decided)
    }
  }
}

proof fn round_stays_safe(previous: Round, round: Round) {
  require is_safe(previous), round.follows(previous), round.has_honest_share(), round.is_timely()
  claim is_safe(round)

  // A listener's own decided log has a majority too, so it adopts the winner as its lock.
  seats = round.seats
  prove every member in 0..seats.size {
    every listener in 0..seats.size {
      if seats[listener].tally is not none {
        seats[listener].standing.lock.extends(seats[member].standing.decided)
      }
    }
  } by {
    decision_has_majority(previous, round, member, listener)
    decision_has_majority(previous, round, listener, listener)
  }

  // If either of two members listened, its lock extends both logs. If neither did, neither changed.
  prove every a in 0..seats.size {
    every b in 0..seats.size {
      not seats[a].standing.decided.conflicts_with(seats[b].standing.decided)
    }
  }
}

spec fn is_sound(run: [Round]) -> Bool {
  every at in 1..run.size {
    run[at].follows(run[at - 1]) and run[at].has_honest_share() and run[at].is_timely()
  }
}

proof fn stays_safe(run: [Round], at: Size) {
  require at < run.size, is_sound(run)
  require every seat in run[0].seats { seat.standing.decided.size() == 0 }
  claim is_safe(run[at])

  if at > 0 {
    stays_safe(run, at - 1)
    round_stays_safe(run[at - 1], run[at])
  }
}

proof fn decisions_grow(run: [Round], from: Size, to: Size) {
  require from <= to < run.size, is_sound(run)
  claim run[to].seats.size == run[from].seats.size
  claim every member in 0..run[from].seats.size {
    run[to].seats[member].standing.decided.extends(run[from].seats[member].standing.decided)
  }

  if from < to {
    decisions_grow(run, from, to - 1)
    prove run[to].follows(run[to - 1])
  }
}
