// The three logs that a node carries from one round to the next, and through its sleep.
import ./bookings { Booking, BookingLog }
import ./tally { Tally }
import ./timetable { Grade }

pub type Standing {
  pub readonly candidate: BookingLog,  // The node builds its proposals on this.
  pub readonly lock: BookingLog,       // It only votes for logs that extend this.
  pub readonly decided: BookingLog,    // This is final.
  // Whether it has decided bookings that the voters of the last round that it heard didn't back.
  // That takes a marked round, after which others may have missed them.
  pub readonly is_unheeded: Bool = false,
}
  claim @candidate.extends(@lock) and @lock.extends(@decided)
  claim if @is_unheeded { @decided.size() > 0 }

pub fn Standing.new() -> Standing {
  empty = BookingLog.empty()
  Standing { candidate: empty, lock: empty, decided: empty }
}

pub fn Standing.log_at(self, grade: Grade) -> BookingLog {
  match grade {
    :candidate => @candidate
    :locked => @lock
    :decided => @decided
  }
}

// Where a node stands once it has listened through the whole round that `tally` is from.
pub fn Standing.after(self, tally: Tally) -> Standing {
  // No round takes back a decided booking, whatever was heard in it.
  claim result.decided.extends(@decided)

  // Nothing is decided without a majority of the voters heard.
  claim result.decided == @decided or tally.has_majority(:decided, result.decided)

  // Nor does the lock or the candidate go past the grade above it without one.
  claim result.lock == result.decided or tally.has_majority(:locked, result.lock)
  claim result.candidate == result.lock or tally.has_majority(:candidate, result.candidate)

  claim result.is_unheeded
    == (result.decided.size() > 0 and not tally.has_majority(:locked, result.decided))

  // Every booking comes from an earlier decision, or from a vote that was heard.
  claim every booking: Booking {
    if result.candidate.holds(booking) { @decided.holds(booking) or tally.holds(booking) }
  }

  decided = adopt(tally.winner(:decided), @decided)
  backed = tally.winner(:locked)
  lock = adopt(backed, decided)
  is_unheeded = decided.size() > 0 and not (backed is some(log) and log.extends(decided))
  Standing { candidate: adopt(tally.winner(:candidate), lock), lock, decided, is_unheeded }
}

// While the assumptions hold, there's always a winner and it extends `surer`. When they don't, the
// node holds on to what it's surer of, so that the village can recover.
fn adopt(winner: BookingLog?, surer: BookingLog) -> BookingLog {
  if winner is some(log) and log.extends(surer) { log } else { surer }
}
