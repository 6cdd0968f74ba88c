part of safety

// Everyone who may vote in the next round holds a lock that extends this log.
spec fn is_protected(round: Round, log: BookingLog) -> Bool {
  every seat in round.seats {
    if seat.tally is not none { seat.standing.lock.extends(log) }
  }
}

// The invariant that each round hands to the next.
pub spec fn is_safe(round: Round) -> Bool {
  every a in round.seats {
    is_protected(round, a.standing.decided)
      and every b in round.seats { not a.standing.decided.conflicts_with(b.standing.decided) }
  }
}

// Every decided log, old or new, has a majority for a lock in each listener's tally.
pub proof fn decision_has_majority(previous: Round, round: Round, member: Size, listener: Size) {
  require is_safe(previous), round.follows(previous), round.has_honest_share(), round.is_timely()
  require member < round.seats.size, listener < round.seats.size
  claim if round.seats[listener].tally is some(heard) {
    heard.has_majority(:locked, round.seats[member].standing.decided)
  }

  was = previous.seats[member].standing.decided
  decided = round.seats[member].standing.decided
  if round.seats[listener].tally is some(heard) {
    if decided == was {
      // Every honest voter listened in the last round, so its lock and its vote extend this log.
      prove is_protected(previous, was)
      honest_votes_win(round, heard, :locked, was)
    } else if round.seats[member].tally is some(own) {
      decision_is_locked(own, heard, decided)
    }
  }
}

proof fn round_stays_safe(previous: Round, round: Round) {
  require is_safe(previous), round.follows(previous), round.has_honest_share(), round.is_timely()
  claim is_safe(round)

  // A listener's own decided log has a majority too, so it adopts the winner as its lock.
  seats = round.seats
  prove every member in 0..seats.size {
    every listener in 0..seats.size {
      if seats[listener].tally is not none {
        seats[listener].standing.lock.extends(seats[member].standing.decided)
      }
    }
  } by {
    decision_has_majority(previous, round, member, listener)
    decision_has_majority(previous, round, listener, listener)
  }

  // If either of two members listened, its lock extends both logs. If neither did, neither changed.
  prove every a in 0..seats.size {
    every b in 0..seats.size {
      not seats[a].standing.decided.conflicts_with(seats[b].standing.decided)
    }
  }
}

pub proof fn stays_safe(run: [Round], at: Size) {
  require at < run.size, is_sound(run)
  require every seat in run[0].seats { seat.standing.decided.size() == 0 }
  claim is_safe(run[at])

  if at > 0 {
    stays_safe(run, at - 1)
    round_stays_safe(run[at - 1], run[at])
  }
}

proof fn decisions_grow(run: [Round], from: Size, to: Size) {
  require from <= to < run.size, is_sound(run)
  claim run[to].seats.size == run[from].seats.size
  claim every member in 0..run[from].seats.size {
    run[to].seats[member].standing.decided.extends(run[from].seats[member].standing.decided)
  }

  if from < to {
    decisions_grow(run, from, to - 1)
    prove run[to].follows(run[to - 1])
  }
}
