// The votes that one node heard in one round, and the grades that they earn a log.
part proofs/tally

import ./bookings { Booking, BookingLog, Member }
import ./timetable { Grade, Tick }

// The first vote that was heard from a voter, and when a different one was, if ever.
pub data Ballot { log: BookingLog, heard_at: Tick, caught_at: Tick? = none }

// It has a place for each member.
pub type Tally { pub readonly ballots: List<Ballot?> }

pub fn Tally.new(members: Size) -> Tally { Tally { ballots: List.filled_by(members, _ => none) } }

pub spec fn Tally.holds(self, booking: Booking) -> Bool {
  any ballot in @ballots { ballot is some(heard) and heard.log.holds(booking) }
}

// Records a vote, and returns true if it's news that has to be echoed. Two votes are enough to
// convict a voter, so a third isn't news.
pub fn Tally.hear(edit self, voter: Member, log: BookingLog, tick: Tick) -> Bool {
  require voter < @ballots.size
  spec before = (old @ballots)[voter]
  claim @ballots == (old @ballots).with_item_at(voter, @ballots[voter])
  claim result == (@ballots[voter] != before)
  claim if before is none { @ballots[voter] == Ballot { log, heard_at: tick } }

  // A voter is caught as soon as two of its votes differ, only then, and for good.
  claim if before is some(first) {
    is_caught_now = first.caught_at is none and first.log != log
    @ballots[voter] == if is_caught_now { Ballot { ..first, caught_at: tick } } else { first }
  }

  edit ballot = @ballots[voter] else {
    @ballots[voter] = Ballot { log, heard_at: tick }
    return true
  }

  if ballot.caught_at is not none or ballot.log == log { return false }
  ballot.caught_at = tick
  true
}

pub fn is_heard_by(ballot: Ballot?, tick: Int) -> Bool {
  ballot is some(heard) and heard.heard_at <= tick
}

pub fn is_caught_by(ballot: Ballot?, tick: Int) -> Bool {
  ballot is some(heard) and heard.caught_at is some(caught_at) and caught_at <= tick
}

// Whether a vote for `log` had been taken into account by `tick`: either it's the voter's first, or
// the voter had been caught.
pub spec fn accounts_for(ballot: Ballot?, log: BookingLog, tick: Int) -> Bool {
  is_heard_by(ballot, tick) and (ballot?.log == log or is_caught_by(ballot, tick))
}

// A vote for a log is also a vote for each of its prefixes.
pub fn supports(ballot: Ballot?, grade: Grade, log: BookingLog) -> Bool {
  // A voter caught backing two proposals supports neither, nor any other.
  claim if ballot?.caught_at is some(caught_at) and caught_at <= grade.taken_at { not result }

  ballot is some(heard)
    and is_heard_by(ballot, grade.votes_by)
    and not is_caught_by(ballot, grade.taken_at)
    and heard.log.extends(log)
}

pub fn Tally.support(self, grade: Grade, log: BookingLog) -> Size {
  @ballots.count(ballot => supports(ballot, grade, log))
}

// Caught voters still count here. If they didn't, a liar could lower the bar for one node alone.
pub fn Tally.turnout(self, grade: Grade) -> Size {
  @ballots.count(ballot => is_heard_by(ballot, grade.taken_at))
}

pub fn Tally.has_majority(self, grade: Grade, log: BookingLog) -> Bool {
  2 * @support(grade, log) > @turnout(grade)
}

// The longest log that earns this grade. It's none if even the empty log doesn't.
pub fn Tally.winner(self, grade: Grade) -> BookingLog? {
  claim if result is some(log) { @has_majority(grade, log) }
  claim if result is some(log) {
    every booking in log.bookings { @holds(booking) }
  }

  claim every other: BookingLog {
    if @has_majority(grade, other) { result is some(log) and log.extends(other) }
  }

  // How often it compares the logs depends on the voters, and not on the bookings.
  claim next_fork.calls.size <= @ballots.size

  turnout = @turnout(grade)
  var votes = @votes(grade)
  prove votes.size == backing(votes, BookingLog.empty())
  prove @support(grade, BookingLog.empty()) <= turnout
  if 2 * votes.size <= turnout { return none }

  // It follows the majority from one fork to the next, until no branch has one. That reads each
  // rival log about once, however many voted for it and however long ago it forked.
  var rivals = without_repeats(votes), lead = votes[0], size: Size = 0
  loop {
    invariant size <= lead.size()
    invariant votes.size <= turnout < 2 * votes.size
    invariant every log: BookingLog { rivals.has(log) == votes.has(log) }
    invariant rivals.has(lead) and every log in rivals { lead.shares(log, size) }
    invariant @is_down_to(votes, grade, size)
    invariant next_fork.calls.size + rivals.size <= @ballots.size
    invariant every log in votes {
      every booking in log.bookings { @holds(booking) }
    }

    // Each pass moves on by a booking or more, and no log is longer than this.
    decreases (1 << 56) - size

    fork = next_fork(lead, rivals, size)
    lead = rivals.first_where(log => 2 * votes_like(log, fork, votes) > turnout) else {
      proof last_fork_wins(self, grade, votes, lead.prefix(fork))
      return lead.prefix(fork)
    }

    next = lead.bookings[fork]
    proof majority_is_followed(self, grade, votes, fork, next)
    votes.retain(log => log.has_at(fork, next))
    rivals.retain(log => log.has_at(fork, next))
    size = fork + 1
  }
}

// The log of each voter that counts for this grade.
fn Tally.votes(self, grade: Grade) -> List<BookingLog> {
  claim every log: BookingLog { backing(result, log) == @support(grade, log) }
  claim result.size <= @ballots.size
  claim every log in result {
    every booking in log.bookings { @holds(booking) }
  }

  @ballots.filter_map(ballot => {
    heard = try ballot
    if supports(ballot, grade, heard.log) { heard.log } else { none }
  })
}

// Even a split village votes for only a few different logs.
fn without_repeats(logs: [BookingLog]) -> List<BookingLog> {
  claim result.size <= logs.size
  claim every log: BookingLog { result.has(log) == logs.has(log) }

  var kept = List<BookingLog>()
  for log in logs {
    if not kept.any(it => it.is_same_as(log)) { kept.push(log) }
  }

  kept
}

// How many bookings all the rivals share with `lead`, given that they share the first `known`.
fn next_fork(lead: BookingLog, rivals: [BookingLog], known: Size) -> Size {
  proved require known <= lead.size()
  proved require every log in rivals { lead.shares(log, known) }
  claim known <= result <= lead.size()
  claim every log in rivals { lead.shares(log, result) }
  claim result == lead.size() or any log in rivals { not lead.shares(log, result + 1) }

  var size = lead.size()
  for log in rivals { size = min(size, lead.shared_size(log, known)) }
  size
}

// How many of the votes have the same booking as `log` at that place. It's 0 if `log` has none.
fn votes_like(log: BookingLog, at: Size, votes: [BookingLog]) -> Size {
  booking = log.bookings.get(at) else return 0
  votes.count(vote => vote.has_at(at, booking))
}
