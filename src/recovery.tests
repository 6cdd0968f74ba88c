// That a village answers its asks again after marked rounds, unless its logs conflict. No proof
// covers this, since it depends on the lottery.
import random { Rng }
import ./network { Network }
import ./plan
import ./scenario { Scenario }
import ./village { Village, has_conflict, most_decided, network_of, nights_decided }
import ./wishes { wanted_by }

const rough_rounds = 12

// A village with no liars, whose members come and go at first, and then all stay on.
fn draw_rough_plan(edit rng: Rng) -> plan.Plan {
  names = ["A", "B", "C", "D", "E"][..rng.between(2, 5)]
  var text = ""
  for name in names {
    text.add("member {name}")
    for _ in 0..rng.below(3) {
      from = rng.below(rough_rounds)
      text.add(" {from}:{rng.below(2) * rng.below(61)}-{from + rng.below(5)}")
    }

    text.add(" {rough_rounds - rng.below(2)}-\n")
  }

  for _ in 0..rng.between(2, 8) {
    words = "{names[rng.below(names.size)]} {rng.between(1, 6)}"
    round = rng.below(rough_rounds + 4)
    text.add("ask {words} {round}\n")
    if rng.chance(0.2) { text.add("withdraw {words} {round + rng.between(1, 3)}\n") }
  }

  plan.parse(text)
}

// Plays the rough rounds, and then calm ones until no ask that stands is waiting, or logs conflict.
// Returns whether the calm began with logs that agreed, and yet differed.
fn check_recovery(seed: u64) -> Bool {
  var rng = random.new(seed)
  planned = draw_rough_plan(edit rng)
  calm = Scenario { village: :planned(planned), seed }
  var village = Village.new(Scenario { ..calm, storms: if rng.chance(0.3) { 50 } else { 0 } })
  rough = List.filled_by(rough_rounds + 1, _ => village.play_round())[rough_rounds]
  network_of(edit village) = Network.new(calm, seed)

  // Whoever has to win the lottery has at least one chance in five, in each of these.
  for _ in 0..150 {
    outcome = village.play_round()
    expect outcome.breaches() == []
    is_answered = planned.asks.all(ask => {
      ask.round <= outcome.number
        and wanted_by(ask.member, outcome.number, planned)
          .all(night => nights_decided(outcome, ask.member).has(night))
    })

    if is_answered or has_conflict(outcome) {
      return not has_conflict(rough)
        and rough.round.seats.any(seat => seat.standing.decided.size() < most_decided(rough))
    }
  }

  panic("an ask is still waiting, though all decided logs agree")
}

test "once everyone stays on in calm weather, every ask is answered unless logs conflict" (
  seed: u64,
) {
  _ = check_recovery(seed)
}

test "that holds of many villages in which some had decided more than others" {
  expect List.filled_by(300, seed => check_recovery(u64(seed))).count(it => it) >= 50
}
