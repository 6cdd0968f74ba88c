part of tally

// Two majorities of one turnout share a voter, whose vote extends both logs.
proof fn majorities_agree(tally: Tally, grade: Grade, a: BookingLog, b: BookingLog) {
  require tally.has_majority(grade, a), tally.has_majority(grade, b)
  claim not a.conflicts_with(b)

  heard = tally.ballots.filter(ballot => is_heard_by(ballot, grade.taken_at))
  prove heard.count(ballot => supports(ballot, grade, a)) == tally.support(grade, a)
  prove heard.count(ballot => supports(ballot, grade, b)) == tally.support(grade, b)
  counts_overlap(heard, ballot => supports(ballot, grade, a), ballot => supports(ballot, grade, b))
}

// How many of these votes support the log.
spec fn backing(votes: [BookingLog], log: BookingLog) -> Int { votes.count(it => it.extends(log)) }

// These votes are among the tally's, and include all those of any majority past `size` bookings.
spec fn Tally.is_down_to(self, votes: [BookingLog], grade: Grade, size: Int) -> Bool {
  every log: BookingLog {
    if log.size() > size and @has_majority(grade, log) {
      backing(votes, log) == @support(grade, log)
    } else {
      backing(votes, log) <= @support(grade, log)
    }
  }
}

proof fn last_fork_wins(tally: Tally, grade: Grade, votes: [BookingLog], stem: BookingLog) {
  require tally.is_down_to(votes, grade, stem.size()), 2 * votes.size > tally.turnout(grade)
  require every log in votes { log.extends(stem) }
  require every log in votes {
    2 * votes_like(log, stem.size(), votes) <= tally.turnout(grade)
  }

  claim tally.has_majority(grade, stem)
  claim every other: BookingLog {
    if tally.has_majority(grade, other) { stem.extends(other) }
  }

  prove backing(votes, stem) == votes.size
  prove every other: BookingLog {
    if tally.has_majority(grade, other) { stem.extends(other) }
  } by {
    majorities_agree(tally, grade, stem, other)
  }
}

proof fn majority_is_followed(
  tally: Tally,
  grade: Grade,
  votes: [BookingLog],
  size: Size,
  next: Booking,
) {
  spec rest = votes.filter(log => log.has_at(size, next))

  require tally.is_down_to(votes, grade, size)
  require votes.size <= tally.turnout(grade) < 2 * rest.size

  claim tally.is_down_to(rest, grade, size)

  prove every log: BookingLog {
    if log.size() > size and tally.has_majority(grade, log) {
      backing(rest, log) == backing(votes, log)
    }
  } by {
    counts_overlap(votes, it => it.extends(log), it => it.has_at(size, next))
    prove log.bookings[size] == next
  }
}
