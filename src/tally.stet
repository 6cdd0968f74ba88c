// The votes that one node heard in one round, and the grades that they earn a log.
part proofs/tally

import ./bookings { Booking, BookingLog, Member }
import ./timetable { Grade, Tick }

// The first vote that was heard from a voter, and when a different one was, if ever.
pub data Ballot { log: BookingLog, heard_at: Tick, caught_at: Tick? = none }

// It has a place for each member.
pub type Tally { pub readonly ballots: List<Ballot?> }

pub fn Tally.new(members: Size) -> Tally { Tally { ballots: List.filled_by(members, _ => none) } }

pub spec fn Tally.holds(self, booking: Booking) -> Bool {
  any ballot in @ballots { ballot is some(heard) and heard.log.holds(booking) }
}

// Records a vote, and returns true if it's news that has to be echoed. Two votes are enough to
// convict a voter, so a third isn't news.
pub fn Tally.hear(edit self, voter: Member, log: BookingLog, tick: Tick) -> Bool {
  require voter < @ballots.size
  spec before = (old @ballots)[voter]
  claim @ballots == (old @ballots).with_item_at(voter, @ballots[voter])
  claim result == (@ballots[voter] != before)
  claim if before is none { @ballots[voter] == Ballot { log, heard_at: tick } }

  // A voter is caught as soon as two of its votes differ, only then, and for good.
  claim if before is some(first) {
    is_caught_now = first.caught_at is none and first.log != log
    @ballots[voter] == if is_caught_now { Ballot { ..first, caught_at: tick } } else { first }
  }

  edit ballot = @ballots[voter] else {
    @ballots[voter] = Ballot { log, heard_at: tick }
    return true
  }

  if ballot.caught_at is not none or ballot.log == log { return false }
  ballot.caught_at = tick
  true
}

pub fn is_heard_by(ballot: Ballot?, tick: Int) -> Bool {
  ballot is some(heard) and heard.heard_at <= tick
}

pub fn is_caught_by(ballot: Ballot?, tick: Int) -> Bool {
  ballot is some(heard) and heard.caught_at is some(caught_at) and caught_at <= tick
}

// Whether a vote for `log` had been taken into account by `tick`: either it's the voter's first, or
// the voter had been caught.
pub spec fn accounts_for(ballot: Ballot?, log: BookingLog, tick: Int) -> Bool {
  is_heard_by(ballot, tick) and (ballot?.log == log or is_caught_by(ballot, tick))
}

// A vote for a log is also a vote for each of its prefixes.
pub fn supports(ballot: Ballot?, grade: Grade, log: BookingLog) -> Bool {
  // A voter caught backing two proposals supports neither, nor any other.
  claim if ballot?.caught_at is some(caught_at) and caught_at <= grade.taken_at { not result }

  ballot is some(heard)
    and is_heard_by(ballot, grade.votes_by)
    and not is_caught_by(ballot, grade.taken_at)
    and heard.log.extends(log)
}

pub fn Tally.support(self, grade: Grade, log: BookingLog) -> Size {
  @ballots.count(ballot => supports(ballot, grade, log))
}

// Caught voters still count here. If they didn't, a liar could lower the bar for one node alone.
pub fn Tally.turnout(self, grade: Grade) -> Size {
  @ballots.count(ballot => is_heard_by(ballot, grade.taken_at))
}

pub fn Tally.has_majority(self, grade: Grade, log: BookingLog) -> Bool {
  2 * @support(grade, log) > @turnout(grade)
}

// The longest log that earns this grade. It's none if even the empty log doesn't.
pub fn Tally.winner(self, grade: Grade) -> BookingLog? {
  claim if result is some(log) { @has_majority(grade, log) }
  claim if result is some(log) {
    every booking in log.bookings { @holds(booking) }
  }

  claim every other: BookingLog {
    if @has_majority(grade, other) { result is some(log) and log.extends(other) }
  }

  var longest = BookingLog.empty()
  if not @has_majority(grade, longest) { return none }

  for at, ballot in @ballots {
    invariant every other: BookingLog {
      every done in 0..at {
        if @has_majority(grade, other) and supports(@ballots[done], grade, other) {
          other.size() <= longest.size()
        }
      }
    }

    if ballot is some(heard) { longest = @lengthen(grade, longest, heard.log) }
  }

  prove every other: BookingLog {
    if @has_majority(grade, other) { longest.extends(other) }
  } by {
    majorities_agree(self, grade, longest, other)
  }

  longest
}

// The longest prefix of `log` that has a majority, or `known` if none is longer than that.
fn Tally.lengthen(self, grade: Grade, known: BookingLog, log: BookingLog) -> BookingLog {
  proved require @has_majority(grade, known)
  claim @has_majority(grade, result) and result.size() >= known.size()
  claim every other: BookingLog {
    if @has_majority(grade, other) and log.extends(other) { other.size() <= result.size() }
  }

  // How often it counts the votes depends on the bookings in dispute, and not on those before them.
  claim Tally.has_majority.calls.size <= 2 * max(log.size() - result.size(), 0) + 1

  var longest = known, limit = log.size()
  while longest.size() < limit {
    // No prefix that's longer than `limit` has a majority.
    invariant every other: BookingLog {
      if @has_majority(grade, other) and log.extends(other) { other.size() <= limit }
    }

    // Each miss rules out a booking, and the first hit leaves no more open than were ruled out.
    invariant Tally.has_majority.calls.size <= log.size() - limit
      or Tally.has_majority.calls.size + limit - longest.size() <= 2 * (log.size() - limit) + 1

    // Voters seldom dispute more than the last few bookings. So it tries the whole log, then steps
    // back twice as far each time, and only halves the range once that's the shorter step.
    ruled_out = log.size() - limit
    trial = log.prefix(max(limit - ruled_out, (longest.size() + limit + 1) / 2))
    if @has_majority(grade, trial) {
      longest = trial
    } else {
      // A longer log has no more supporters, which is why a binary search works.
      prove every other: BookingLog {
        if other.extends(trial) { not @has_majority(grade, other) }
      }

      limit = trial.size() - 1
    }
  }

  longest
}
