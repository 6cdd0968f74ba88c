import random
import ./audit
import ./bookings { Booking }
import ./plan
import ./scenario { Scenario }
import ./village { Village }

const names: List<Text> = ["A", "B", "C", "D", "E"]
const rounds = 10

// A small village whose members often want the same nights.
fn draw_scenario(seed: u64) -> Scenario {
  var rng = random.new(seed), text = ""
  if rng.chance(0.5) { text.add("liar Y\n") }
  if rng.chance(0.2) { text.add("liar Z\n") }
  honest = names[..rng.between(1, names.size)]
  for name in honest {
    text.add("member {name} 0-{rng.below(rounds)}")
    for _ in 0..rng.below(3) {
      from = rng.below(rounds)
      text.add(" {from}:{rng.below(61)}-{from + rng.below(4)}")
    }

    text.add(if rng.chance(0.5) { " every {rng.between(1, 8)}\n" } else { "\n" })
  }

  for _ in 0..rng.below(15) {
    text.add("ask {honest[rng.below(honest.size)]} {rng.between(1, 8)} {rng.below(rounds + 2)}\n")
  }

  storms = if rng.chance(0.3) { 40 } else { 0 }
  Scenario { rounds, storms, seed }.with_plan(plan.parse(text))
}

// The answer in the ticket's words, worked out from the whole run, and whether it's disputed.
fn expected_for(ask: Ask, run: [Outcome]) -> (Answer?, Bool) {
  for round in min(ask.round, run.size)..run.size {
    bookings = run[round].round.seats[ask.member].standing.decided.bookings
    for at, booking in bookings {
      if booking.night != ask.night { continue }
      differs = run[rounds].round.seats.any(seat => {
        other = seat.standing.decided.bookings
        any place in 0..min(at + 1, other.size) { other[place] != bookings[place] }
      })

      return (Answer { holder: booking.member, round }, differs)
    }
  }

  (none, false)
}

// Runs a drawn plan, checks all that must hold, and returns the kinds of answer that were given.
fn check_plan(seed: u64) -> List<Text> {
  scenario = draw_scenario(seed)
  asks = scenario.plan?.asks else panic("it has a plan")
  var village = Village.new(scenario), requests = Requests.new(asks, []), kinds = List<Text>()
  run = List.filled_by(rounds + 1, _ => village.play_round())
  for outcome in run[1..] { requests.add(outcome) }

  for outcome in run {
    for seat in outcome.round.seats {
      for booking in seat.standing.candidate.bookings {
        expect booking.member >= scenario.honest() or asks.any(ask => {
          booking == Booking { member: ask.member, night: ask.night }
            and ask.round <= outcome.number
        })
      }
    }
  }

  is_marked = run[1..].any(outcome => outcome.breaches() != [])
  expect is_marked or audit.find_conflict(run[rounds].round) is none
  expect requests.all.map(request => request.ask) == asks
  for request in requests.all {
    has_dispute = requests.is_disputed(request)
    expect (request.answer, has_dispute) == expected_for(request.ask, run)
    expect is_marked or not has_dispute

    kinds.push(if has_dispute { "disputed" } else if is_marked { "marked" } else { "unmarked" })
    kinds.push(match request.answer {
      none => "waiting"
      some(answer) => if answer.holder == request.ask.member { "booked" } else { "lost" }
    })
  }

  kinds
}

test "under any plan, people are told just what their own computers decided" (seed: u64) {
  _ = check_plan(seed)
}

test "the drawn plans reach every kind of answer" {
  kinds = List.filled_by(300, seed => check_plan(u64(seed))).flat_map(it => it)
  for kind in ["booked", "lost", "waiting", "disputed", "marked", "unmarked"] {
    expect kinds.count(it => it == kind) >= 50
  }
}
