// What became of each ask in a plan. A person is only answered by what their own computer has
// decided, though the report warns them of what others have.
import ./bookings { Booking, BookingLog, Member }
import ./plan { Ask, Withdrawal }
import ./round_index { Entry, RoundIndex }
import ./village { Outcome, Village, agrees_until_marked }

// All that an ask's line can say, each with the endings that it can have.
pub type Status =
  | waiting
  | booked(round: Size, is_too_late_to_withdraw: Bool, is_disputed: Bool)
  | lost(holder: Member, round: Size, is_disputed: Bool)
  | withdrawn(round: Size, is_still_held: Bool)

// Who has the night, and the round at whose end the asker could be told so.
pub data Answer { holder: Member, round: Size }

pub data Request { ask: Ask, answer: Answer? = none }

pub type Requests {
  pub readonly all: List<Request>,  // In the file's order.
  withdrawals: RoundIndex,
  // The asks from the plan's earliest withdrawal on. No other can ask for a withdrawn night again.
  later_asks: RoundIndex,
  latest: Outcome? = none,
  pub readonly seen: ProofOnly<List<Outcome>> = proof_only([]),  // Every round that was added.
}
  claim @latest == @seen.last()
  claim every request in @all { is_told_right(request, @seen) }

// An answer is a booking in the asker's own decided log, from the first round that settled the ask.
// Only an ask that no round has settled goes without.
spec fn is_told_right(request: Request, seen: [Outcome]) -> Bool {
  ask = request.ask
  answer = request.answer else return every outcome in seen { not settles(outcome, ask) }
  any at in 0..seen.size {
    gives(seen[at], ask, answer) and every earlier in 0..at { not settles(seen[earlier], ask) }
  }
}

spec fn settles(outcome: Outcome, ask: Ask) -> Bool {
  seats = outcome.round.seats
  ask.round <= outcome.number
    and ask.member < seats.size
    and seats[ask.member].standing.decided.is_booked(ask.night)
}

spec fn gives(outcome: Outcome, ask: Ask, answer: Answer) -> Bool {
  booking = Booking { member: answer.holder, night: ask.night }
  settles(outcome, ask)
    and answer.round == outcome.number
    and outcome.round.seats[ask.member].standing.decided.bookings.has(booking)
}

// Nothing is disputed until a round is marked, in any village that the simulator can run.
pub proof fn undisputed_until_marked(village: Village, requests: Requests) {
  require village.history.size >= 1, requests.seen == village.history[1..]
  require every at in 1..village.history.size { village.history[at].keeps_assumptions() }
  claim every status in requests.statuses() {
    status is not :booked(_, _, true) | :lost(_, _, true)
  }

  agrees_until_marked(village, village.history.size - 1, village.history.size - 1)
}

pub fn Requests.new(asks: [Ask], withdrawals: [Withdrawal]) -> Requests {
  claim result.all.map(request => request.ask) == asks
  claim every it: Withdrawal {
    result.withdrawals.has(it.member, it.night, it.round) == withdrawals.has(it)
  }

  claim every it: Ask {
    result.later_asks.has(it.member, it.night, it.round)
      == (asks.has(it) and any withdrawal in withdrawals { withdrawal.round <= it.round })
  }

  earliest = withdrawals.map(it => it.round).min()
  later_asks = asks
    .filter(ask => earliest is some(round) and ask.round >= round)
    .map(ask => Entry { member: ask.member, night: ask.night, round: ask.round })
  entries = withdrawals.map(it => Entry { member: it.member, night: it.night, round: it.round })
  Requests {
    all: asks.map(ask => Request { ask }),
    withdrawals: RoundIndex.new(entries),
    later_asks: RoundIndex.new(later_asks),
  }
}

// Takes the rounds in order.
pub fn Requests.add(edit self, outcome: Outcome) {
  claim @seen == old @seen + [outcome]
  claim @all.size == old @all.size
    and every at, request in @all { request.ask == (old @all)[at].ask }

  is_unchanged = List.filled_by(outcome.round.seats.size, member => {
    @latest is some(latest) and decided_by(member, latest) == decided_by(member, outcome)
  })

  for edit request in @all {
    // An ask can wait for thousands of rounds, so it's only looked up once in each version of a
    // log.
    ask = request.ask
    was_tried = @latest is some(latest) and ask.round <= latest.number and is_unchanged[ask.member]
    if request.answer is none and not was_tried { request.answer = answer_in(outcome, ask) }
  }

  @latest = outcome
  @seen = proof_only(@seen + [outcome])
}

fn decided_by(member: Member, outcome: Outcome) -> read BookingLog {
  outcome.round.seats[member].standing.decided
}

fn answer_in(outcome: Outcome, ask: Ask) -> Answer? {
  claim if result is some(answer) { gives(outcome, ask, answer) } else { not settles(outcome, ask) }

  if outcome.number < ask.round { return none }
  booking = try decided_by(ask.member, outcome).bookings.first_where(it => it.night == ask.night)
  Answer { holder: booking.member, round: outcome.number }
}

// What each ask's line says after the rounds so far, in the file's order.
pub fn Requests.statuses(self) -> List<Status> {
  claim result.size == @all.size
    and every at, status in result { @is_right_status(@all[at], status) }

  still_held = @still_held()
  @all.map(request => @status_of(request, still_held))
}

fn Requests.status_of(self, request: Request, still_held: Set<Booking>) -> Status {
  ask = request.ask
  if @withdrawn_in(request) is some(round) {
    return :withdrawn(round, still_held.has(ask.booking()))
  }

  Answer { holder, round } = request.answer else return :waiting
  if holder != ask.member { return :lost(holder, round, @is_disputed(ask)) }
  :booked(round, @first_withdrawal(ask) is not none, @is_disputed(ask))
}

// Whether the status is the right one for the ask, with the endings that are due. It leaves
// DISPUTED to `undisputed_until_marked` and the tests.
spec fn Requests.is_right_status(self, request: Request, status: Status) -> Bool {
  ask = request.ask
  booking = Booking { member: ask.member, night: ask.night }
  stands = @withdrawn_in(request) is none
  match status {
    :waiting => stands and request.answer is none
    :booked(round, is_too_late, _) => stands
      and request.answer == Answer { holder: ask.member, round }
      and is_too_late == any withdrawal: Size { @covers(ask, withdrawal) }
    :lost(holder, round, _) =>
      stands and request.answer == Answer { holder, round } and holder != ask.member
    :withdrawn(round, is_still_held) => @withdrawn_in(request) == round
      and is_still_held == (@is_held(booking) and not @stands_for(booking, @all))
  }
}

// Whether the run has reached a withdrawal in this round that covers the ask.
spec fn Requests.covers(self, ask: Ask, round: Size) -> Bool {
  @latest is some(last)
    and ask.round < round <= last.number
    and @withdrawals.has(ask.member, ask.night, round)
}

// The round of the earliest withdrawal that covers the ask, whether or not it came in time.
fn Requests.first_withdrawal(self, ask: Ask) -> Size? {
  claim if result is some(round) { @covers(ask, round) }
  claim every round: Size {
    if @covers(ask, round) { result is some(first) and first <= round }
  }

  round = try @withdrawals.first_round(ask.member, ask.night, ask.round + 1)
  if round <= (try @latest).number { round } else { none }
}

// The round of the withdrawal that the asker is told of, in place of any answer.
fn Requests.withdrawn_in(self, request: Request) -> Size? {
  // It's the earliest withdrawal that covers the ask, and no earlier answer is taken back.
  claim if result is some(round) {
    @covers(request.ask, round)
      and (request.answer?.round else round) >= round
      and every earlier in 0..round { not @covers(request.ask, earlier) }
  }

  // A covered ask only keeps an answer that came before the withdrawal, or that gives it the night.
  claim every round: Size {
    if @covers(request.ask, round) and result is none {
      request.answer is some(answer)
        and (answer.round < round or answer.holder == request.ask.member)
    }
  }

  // Nor is a booking hidden, unless its holder had asked again by the time that it was decided.
  claim if result is some(round) and request.answer is some(answer) {
    answer.holder != request.ask.member or any again in round..=answer.round {
      @later_asks.has(request.ask.member, request.ask.night, again)
    }
  }

  Ask { member, night, .. } = request.ask
  round = try @first_withdrawal(request.ask)
  answer = request.answer else return round
  if answer.round < round { return none }
  if answer.holder != member { return round }

  // A night that was already proposed can be decided after it's withdrawn, and is never taken back.
  // Its holder has to be told so, either here or by a newer ask.
  is_asked_again =
    @later_asks.first_round(member, night, round) is some(again) and again <= answer.round
  if is_asked_again { round } else { none }
}

// Whether one of these asks is for the booking, falls within the run and doesn't read `withdrawn`.
spec fn Requests.stands_for(self, booking: Booking, requests: [Request]) -> Bool {
  @latest is some(last) and any request in requests {
    request.ask.member == booking.member
      and request.ask.night == booking.night
      and request.ask.round <= last.number
      and @withdrawn_in(request) is none
  }
}

spec fn Requests.is_held(self, booking: Booking) -> Bool {
  @latest is some(last) and any seat in last.round.seats { seat.standing.decided.holds(booking) }
}

// The bookings that are in someone's decided log, though no ask of their holder's stands for them.
fn Requests.still_held(self) -> Set<Booking> {
  claim every booking: Booking {
    result.has(booking) == (@is_held(booking) and not @stands_for(booking, @all))
  }

  last = @latest else return Set()
  var held = Set<Booking>()
  for at, seat in last.round.seats {
    invariant every booking: Booking {
      held.has(booking)
        == any done in last.round.seats[..at] { done.standing.decided.holds(booking) }
    }

    held.extend(seat.standing.decided.bookings)
  }

  for at, request in @all {
    invariant every booking: Booking {
      held.has(booking) == (@is_held(booking) and not @stands_for(booking, @all[..at]))
    }

    if request.ask.round <= last.number and @withdrawn_in(request) is none {
      _ = held.swap_remove(request.ask.booking())
    }
  }

  held
}

// Whether an answered asker's decided log, up to and including that night, conflicts with anyone's.
// A log only grows, so that part of it is the same as when they were answered.
fn Requests.is_disputed(self, ask: Ask) -> Bool {
  last = @latest else panic("an answer comes from a round")
  log = decided_by(ask.member, last)
  at = log.bookings.find_where(it => it.night == ask.night)
    else panic("a decided booking is never taken back")
  told = log.prefix(at + 1)
  last.round.seats.any(seat => told.conflicts_with(seat.standing.decided))
}
