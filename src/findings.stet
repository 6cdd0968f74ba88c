// What the rounds of a run add up to. Nothing here is in words, which are left to the report.
import ./audit { Conflict }
import ./bookings { Booking, BookingLog }
import ./requests { Requests }
import ./round { Round }
import ./scenario { Scenario }
import ./village { Outcome }

pub type Findings {
  pub readonly requests: Requests?,  // It's there if the run has a plan.
  pub readonly longest: BookingLog = BookingLog.empty(),  // The longest that anyone has decided.
  pub readonly thin_rounds: Int = 0,  // Those in which at most half of the members could vote.
  pub readonly broken_rounds: Int = 0,
  pub readonly first_broken: Size? = none,
  pub readonly first_conflict: Size? = none,
}

// What one round brought that the earlier ones hadn't.
pub data News { bookings: List<Booking>, conflict: Conflict? }

pub fn Findings.new(scenario: Scenario) -> Findings {
  match scenario.village {
    :drawn(_) => Findings { requests: none }
    :planned(plan) => Findings { requests: Requests.new(plan.asks, plan.withdrawals) }
  }
}

// This is `before` with one more round. The round is counted if it broke an assumption, and
// remembered if it's the first to do so or the first with a conflict. The asks are answered from
// it.
pub spec fn Findings.is_next_after(self, before: Findings, outcome: Outcome) -> Bool {
  is_broken = not outcome.keeps_assumptions()
  is_split = not outcome.round.agrees_with(outcome.round)
  @broken_rounds == before.broken_rounds + (if is_broken { 1 } else { 0 })
    and @first_broken
      == (if is_broken { before.first_broken else outcome.number } else { before.first_broken })
    and @first_conflict
      == (if is_split { before.first_conflict else outcome.number } else { before.first_conflict })
    and if before.requests is some(earlier) {
      @requests is some(later) and later.seen == earlier.seen + [outcome]
    } else {
      true
    }
}

// Takes the rounds in order.
pub fn Findings.add(edit self, outcome: Outcome) -> News {
  claim @is_next_after(old self, outcome)
  claim result.conflict
    == if old @first_conflict is none { audit.find_conflict(outcome.round) } else { none }

  if edit @requests is some(requests) { requests.add(outcome) }
  @count(outcome)
  News { bookings: @take_new_bookings(outcome.round), conflict: @take_first_conflict(outcome) }
}

fn Findings.count(edit self, outcome: Outcome) {
  round = outcome.round
  if 2 * (round.honest_votes() + round.liars()) <= round.seats.size { @thin_rounds += 1 }
  if not outcome.breaches().is_empty() {
    @broken_rounds += 1
    @first_broken = @first_broken else outcome.number
  }
}

// The bookings that the longest decided log has gained, or that differ if a fork has overtaken it.
fn Findings.take_new_bookings(edit self, round: Round) -> List<Booking> {
  seat = round.seats.max_by(seat => seat.standing.decided.size()) else panic("there are members")
  decided = seat.standing.decided
  if decided.size() <= @longest.size() { return [] }
  known = replace(edit @longest, decided)
  decided.bookings[decided.shared_size(known)..]
}

// Decided logs only grow, so a conflict never goes away, and is only news once.
fn Findings.take_first_conflict(edit self, outcome: Outcome) -> Conflict? {
  if @first_conflict is not none { return none }
  conflict = try audit.find_conflict(outcome.round)
  @first_conflict = outcome.number
  conflict
}
