// What became of each ask in a plan. A person is only told what their own computer has decided.
import ./bookings { BookingLog, Member }
import ./plan { Ask }
import ./village { Outcome }

// Who has the night, and the round at whose end the asker could be told so.
pub data Answer { holder: Member, round: Size }

pub data Request { ask: Ask, answer: Answer? = none }

pub type Requests {
  pub readonly all: List<Request>,  // In the file's order.
  latest: Outcome? = none,
}

pub fn Requests.new(asks: [Ask]) -> Requests { Requests { all: asks.map(ask => Request { ask }) } }

// Takes the rounds in order.
pub fn Requests.add(edit self, outcome: Outcome) {
  is_unchanged = List.filled_by(outcome.round.seats.size, member => {
    @latest is some(latest) and decided_by(member, latest) == decided_by(member, outcome)
  })

  for edit request in @all {
    // An ask can wait for thousands of rounds, so it's only looked up once in each version of a
    // log.
    ask = request.ask
    was_tried = @latest is some(latest) and ask.round <= latest.number and is_unchanged[ask.member]
    if request.answer is none and not was_tried { request.answer = answer_in(outcome, ask) }
  }

  @latest = outcome
}

fn decided_by(member: Member, outcome: Outcome) -> read BookingLog {
  outcome.round.seats[member].standing.decided
}

fn answer_in(outcome: Outcome, ask: Ask) -> Answer? {
  if outcome.number < ask.round { return none }
  booking = try decided_by(ask.member, outcome).bookings.first_where(it => it.night == ask.night)
  Answer { holder: booking.member, round: outcome.number }
}

// Whether the asker's decided log, up to and including that night, conflicts with anyone's. A log
// only grows, so that part of it is the same as when they were answered.
pub fn Requests.is_disputed(self, request: Request) -> Bool {
  if request.answer is none { return false }
  last = @latest else panic("an answer comes from a round")
  log = decided_by(request.ask.member, last)
  at = log.bookings.find_where(it => it.night == request.ask.night)
    else panic("a decided booking is never taken back")
  told = log.prefix(at + 1)
  last.round.seats.any(seat => told.conflicts_with(seat.standing.decided))
}
