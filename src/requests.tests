import random
import ./audit
import ./bookings { Booking }
import ./findings { Findings }
import ./lists { plan_lists }
import ./plan
import ./scenario { Scenario }
import ./village { Village }

const names: List<Text> = ["A", "B", "C", "D", "E"]
const rounds = 10

// A small village whose members often want the same nights.
fn draw_scenario(seed: u64, has_withdrawals: Bool, has_dozer: Bool = false) -> Scenario {
  var rng = random.new(seed), text = ""
  if rng.chance(0.5) { text.add("liar Y\n") }
  if rng.chance(0.2) { text.add("liar Z\n") }
  honest = names[..rng.between(1, names.size)]
  for name in honest {
    text.add("member {name} 0-{rng.below(rounds)}")
    for _ in 0..rng.below(3) {
      from = rng.below(rounds)
      text.add(" {from}:{rng.below(61)}-{from + rng.below(4)}")
    }

    text.add(if rng.chance(0.5) { " every {rng.between(1, 8)}\n" } else { "\n" })
  }

  for _ in 0..rng.below(15) {
    text.add("ask {honest[rng.below(honest.size)]} {rng.between(1, 8)} {rng.below(rounds + 2)}\n")
  }

  storms = if rng.chance(0.3) { 40 } else { 0 }
  if has_withdrawals {
    // Most fall close to an ask, and some are followed by a new one.
    for ask in plan.parse(text).asks {
      words = "{names[ask.member]} {ask.night}"
      while rng.chance(0.5) {
        round = max(ask.round + rng.between(-1, 3), 0)
        text.add("withdraw {words} {round}\n")
        if rng.chance(0.3) { text.add("ask {words} {round + rng.below(3)}\n") }
      }
    }
  }

  // This one proposes a night, and is off before it's decided.
  if has_dozer {
    last = rng.between(1, 4)
    text.add("member Dozer 0-{last}:20 {last + rng.between(2, 20)}-\nask Dozer 9 {last}\n")
    for _ in 0..rng.between(1, 3) {
      text.add("withdraw Dozer 9 {last + rng.between(1, rounds)}\n")
      if rng.chance(0.3) { text.add("ask Dozer 9 {last + rng.below(rounds)}\n") }
    }
  }

  Scenario { village: :planned(plan.parse(text)), rounds, storms, seed }
}

// The answer in the ticket's words, worked out from the whole run, and whether it's disputed.
fn expected_for(ask: Ask, run: [Outcome]) -> (Answer?, Bool) {
  for round in min(ask.round, run.size)..run.size {
    bookings = run[round].round.seats[ask.member].standing.decided.bookings
    for at, booking in bookings {
      if booking.night != ask.night { continue }
      differs = run[rounds].round.seats.any(seat => {
        other = seat.standing.decided.bookings
        any place in 0..min(at + 1, other.size) { other[place] != bookings[place] }
      })

      return (Answer { holder: booking.member, round }, differs)
    }
  }

  (none, false)
}

// The earliest withdrawal that covers the ask and falls within the run.
fn first_covering(ask: Ask, withdrawals: [Withdrawal]) -> Size? {
  withdrawals
    .filter(it => it.member == ask.member and it.night == ask.night)
    .map(it => it.round)
    .filter(round => ask.round < round <= rounds)
    .min()
}

// Whether an ask that was withdrawn in `round` keeps its answer, by the ticket and NOTES.md.
fn keeps_answer(request: Request, round: Size, asks: [Ask]) -> Bool {
  ask = request.ask
  answer = request.answer else return false
  if answer.holder != ask.member { return answer.round < round }
  not asks.any(it => {
    it.member == ask.member and it.night == ask.night and round <= it.round <= answer.round
  })
}

// Runs a drawn plan, checks all that must hold, and returns the kinds of answer that were given.
fn check_plan(seed: u64, has_withdrawals: Bool = false) -> List<Text> {
  scenario = draw_scenario(seed, has_withdrawals)
  :planned(plan.Plan { asks, withdrawals, .. }) = scenario.village else panic("it has a plan")
  var village = Village.new(scenario)
  var requests = Requests.new(asks, withdrawals)
  var kinds = List<Text>()
  run = List.filled_by(rounds + 1, _ => village.play_round())
  for outcome in run[1..] { requests.add(outcome) }

  for outcome in run {
    for seat in outcome.round.seats {
      for booking in seat.standing.candidate.bookings {
        expect booking.member >= scenario.honest() or asks.any(ask => {
          booking == Booking { member: ask.member, night: ask.night }
            and ask.round <= outcome.number
        })
      }
    }
  }

  is_marked = run[1..].any(outcome => outcome.breaches() != [])
  expect is_marked or audit.find_conflict(run[rounds].round) is none
  expect requests.all.map(request => request.ask) == asks

  // Whatever was withdrawn, anyone whose computer has decided that they have the hall is told so.
  for member, seat in run[rounds].round.seats {
    for booking in seat.standing.decided.bookings.filter(it => it.member == member) {
      expect requests.all.any(request => {
        booking == Booking { member: request.ask.member, night: request.ask.night }
          and request.answer?.holder == member
          and requests.withdrawn_in(request) is none
      })
    }
  }

  statuses = requests.statuses()
  for at, request in requests.all {
    has_dispute = statuses[at] is :booked(_, _, true) | :lost(_, _, true)
    (answer, differs) = expected_for(request.ask, run)
    expect request.answer == answer
    if first_covering(request.ask, withdrawals) is some(round) {
      if not keeps_answer(request, round, asks) {
        expect requests.withdrawn_in(request) == round and not has_dispute
        kinds.push(if answer?.holder == request.ask.member { "asked again" } else { "withdrawn" })
        continue
      }

      kinds.push(if answer is some(it) and it.round < round { "too late" } else { "in flight" })
    }

    expect requests.withdrawn_in(request) is none and has_dispute == differs
    expect is_marked or not has_dispute

    kinds.push(if has_dispute { "disputed" } else if is_marked { "marked" } else { "unmarked" })
    kinds.push(match answer {
      none => "waiting"
      some(it) => if it.holder == request.ask.member { "booked" } else { "lost" }
    })
  }

  kinds
}

test "under any plan, people are told just what their own computers decided" (seed: u64) {
  _ = check_plan(seed, has_withdrawals: each(false, true))
}

test "the drawn plans reach every kind of answer" {
  kinds = List.filled_by(300, seed => check_plan(u64(seed))).flat_map(it => it)
  for kind in ["booked", "lost", "waiting", "disputed", "marked", "unmarked"] {
    expect kinds.count(it => it == kind) >= 50
  }
}

test "the drawn withdrawals reach every kind of outcome" {
  kinds = List.filled_by(600, seed => check_plan(u64(seed), true)).flat_map(it => it)
  for kind in ["withdrawn", "asked again", "too late", "in flight"] {
    expect kinds.count(it => it == kind) >= 10
  }
}

// An ask, and what the report says of it after the colon.
data Line { ask: Ask, status: Text }

// A drawn plan with withdrawals, and how it ended.
data Ending { lines: List<Line>, withdrawals: List<Withdrawal>, held: List<Booking> }

fn draw_ending(seed: u64) -> Ending {
  scenario = draw_scenario(seed, true, has_dozer: seed % 2 == 1)
  :planned(plan.Plan { asks, withdrawals, names: askers, .. }) =
    scenario.village else panic("it has a plan")
  var village = Village.new(scenario)
  var findings = Findings.new(scenario)
  run = List.filled_by(rounds + 1, _ => village.play_round())
  for outcome in run[1..] { _ = findings.add(outcome) }

  printed = plan_lists(findings, scenario).last_items(asks.size).list()
  lines = List.filled_by(asks.size, at => {
    status = printed[at].strip_prefix("  {askers[asks[at].member]}, night {asks[at].night}: ")
      else panic("each ask has a line, in order")
    Line { ask: asks[at], status }
  })

  honest = run[rounds].round.seats[..scenario.honest()]
  held = honest.flat_map(seat => seat.standing.decided.bookings.list())
  Ending { lines, withdrawals, held }
}

// The member's lines for the night, apart from asks that the run didn't reach.
fn Ending.lines_for(self, member: Member, night: Size) -> List<Line> {
  @lines.filter(it => it.ask.member == member and it.ask.night == night and it.ask.round <= rounds)
}

// Returns how many lines read STILL HELD.
fn check_held_nights(seed: u64) -> Int {
  ending = draw_ending(seed)

  // Nobody holds a night without a sign of it, unless they're still asking for it.
  for booking in ending.held.filter(it => ending.lines_for(it.member, it.night).size > 0) {
    expect ending.lines_for(booking.member, booking.night).any(line => {
      line.status.starts_with("booked")
        or line.status.ends_with("STILL HELD")
        or line.status.ends_with("DISPUTED")
        or first_covering(line.ask, ending.withdrawals) is none
    })
  }

  for line in ending.lines {
    Ask { member, night, round } = line.ask
    is_still_held = round <= rounds
      and ending.held.has(Booking { member, night })
      and ending.lines_for(member, night).all(it => it.status.starts_with("withdrawn"))
    expect line.status.ends_with(", STILL HELD") == is_still_held
  }

  ending.lines.count(line => line.status.ends_with(", STILL HELD"))
}

test "under any plan, whoever holds a night that they withdrew can see so" (seed: u64) {
  _ = check_held_nights(seed)
}

test "the drawn withdrawals reach nights that are still held" {
  expect List.filled_by(600, seed => check_held_nights(u64(seed))).sum() >= 50
}

// Returns how many lines read `too late to withdraw`.
fn check_withdrawals_are_mentioned(seed: u64) -> Int {
  ending = draw_ending(seed)
  for line in ending.lines {
    status = line.status.trim_suffix(", DISPUTED")
    is_too_late = status.ends_with(", too late to withdraw")
    is_covered = first_covering(line.ask, ending.withdrawals) is not none

    // Only an ask that was lost leaves its withdrawal out, and no other ask speaks of one.
    expect (status.starts_with("withdrawn") or is_too_late)
      == (is_covered and not status.starts_with("lost to"))
    expect not is_too_late or status.starts_with("booked")
  }

  ending.lines.count(line => line.status.contains("too late"))
}

test "under any plan, no withdrawal goes unmentioned, unless its ask was lost" (seed: u64) {
  _ = check_withdrawals_are_mentioned(seed)
}

test "the drawn withdrawals often come too late" {
  expect List.filled_by(200, seed => check_withdrawals_are_mentioned(u64(seed))).sum() >= 50
}
