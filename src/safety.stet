// Why decided logs never conflict. This module says what a run looks like when the protocol's
// assumptions hold, and proves that in every such run, all decided logs agree.
part proofs/safety

import ./bookings { BookingLog }
import ./proofs/majorities { decision_is_locked, honest_votes_win }
import ./round { Round }

// In every round of voting, each member kept the rules and both assumptions held.
pub spec fn is_sound(run: [Round]) -> Bool {
  every at in 1..run.size {
    run[at].follows(run[at - 1]) and run[at].has_honest_share() and run[at].is_timely()
  }
}

// No two logs conflict, whoever decided them and in whichever rounds. That holds for any number of
// members and rounds, however they sleep and whatever the liars send.
pub proof fn decided_logs_never_conflict(run: [Round], a_round: Size, b_round: Size) {
  require a_round <= b_round < run.size
  require every seat in run[0].seats { seat.standing.decided.size() == 0 }
  require is_sound(run)
  claim every a in run[a_round].seats {
    every b in run[b_round].seats { not a.standing.decided.conflicts_with(b.standing.decided) }
  }

  stays_safe(run, b_round)
  decisions_grow(run, a_round, b_round)
}
