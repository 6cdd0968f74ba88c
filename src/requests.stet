// What became of each ask in a plan. A person is only told what their own computer has decided.
import ./bookings { BookingLog, Member }
import ./plan { Ask }
import ./safety { Round }
import ./village { Outcome }

// Who has the night, and the round at whose end the asker could be told so.
pub data Answer { holder: Member, round: Size }

pub data Request { ask: Ask, answer: Answer? = none }

pub type Requests {
  pub readonly all: List<Request>,  // In the file's order.
  pub readonly latest: Round = Round { seats: [] },
}

pub fn Requests.new(asks: [Ask]) -> Requests { Requests { all: asks.map(ask => Request { ask }) } }

// Takes the rounds in order.
pub fn Requests.add(edit self, outcome: Outcome) {
  for edit request in @all {
    if request.answer is none { request.answer = answer_in(outcome, request.ask) }
  }

  @latest = outcome.round
}

fn own_log(ask: Ask, round: Round) -> read BookingLog { round.seats[ask.member].standing.decided }

fn answer_in(outcome: Outcome, ask: Ask) -> Answer? {
  if outcome.number < ask.round { return none }
  booking = try own_log(ask, outcome.round).bookings.first_where(it => it.night == ask.night)
  Answer { holder: booking.member, round: outcome.number }
}

// Whether the asker's decided log, up to and including that night, conflicts with anyone's. A log
// only grows, so that part of it is the same as when they were answered.
pub fn is_disputed(request: Request, last: Round) -> Bool {
  if request.answer is none { return false }
  log = own_log(request.ask, last)
  at = log.bookings.find_where(it => it.night == request.ask.night)
    else panic("a decided booking is never taken back")
  told = log.prefix(at + 1)
  last.seats.any(seat => told.conflicts_with(seat.standing.decided))
}
