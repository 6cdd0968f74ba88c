// Generates small plans and runs them, for the tests in requests.tests and lists.tests.
import random { Rng }
import ./findings { Findings }
import ./plan { Ask, Plan }
import ./scenario { Scenario }
import ./village { Outcome, Village }

pub const rounds = 10
const names: List<Text> = ["A", "B", "C", "D", "E"]

// What a generated plan has. Each mix has all that the one before it does.
pub type Mix = asks | withdrawals | dozer

pub data Trial {
  plan: Plan,
  scenario: Scenario,
  run: List<Outcome>,  // It starts with round 0.
  findings: Findings,
}

pub fn run_trial(seed: u64, mix: Mix) -> Trial {
  var rng = random.new(seed)
  var text = draw_members_and_asks(edit rng)
  storms = if rng.chance(0.3) { 40 } else { 0 }
  if mix is not :asks { text.add(draw_withdrawals(plan.parse(text).asks, edit rng)) }
  if mix is :dozer { text.add(draw_dozer(edit rng)) }

  planned = plan.parse(text)
  scenario = Scenario { village: :planned(planned), rounds, storms, seed }
  var village = Village.new(scenario), findings = Findings.new(scenario)
  run = List.filled_by(rounds + 1, _ => village.play_round())
  for outcome in run[1..] { _ = findings.add(outcome) }
  Trial { plan: planned, scenario, run, findings }
}

// A small village whose members often want the same nights.
fn draw_members_and_asks(edit rng: Rng) -> Text {
  var text = ""
  if rng.chance(0.5) { text.add("liar Y\n") }
  if rng.chance(0.2) { text.add("liar Z\n") }
  honest = names[..rng.between(1, names.size)]
  for name in honest {
    text.add("member {name} 0-{rng.below(rounds)}")
    for _ in 0..rng.below(3) {
      from = rng.below(rounds)
      text.add(" {from}:{rng.below(61)}-{from + rng.below(4)}")
    }

    text.add(if rng.chance(0.5) { " every {rng.between(1, 8)}\n" } else { "\n" })
  }

  for _ in 0..rng.below(15) {
    text.add("ask {honest[rng.below(honest.size)]} {rng.between(1, 8)} {rng.below(rounds + 2)}\n")
  }

  text
}

// Most fall close to an ask, and some are followed by a new one.
fn draw_withdrawals(asks: [Ask], edit rng: Rng) -> Text {
  var text = ""
  for ask in asks {
    words = "{names[ask.member]} {ask.night}"
    while rng.chance(0.5) {
      round = max(ask.round + rng.between(-1, 3), 0)
      text.add("withdraw {words} {round}\n")
      if rng.chance(0.3) { text.add("ask {words} {round + rng.below(3)}\n") }
    }
  }

  text
}

// A member who proposes a night, is off before it's decided, and withdraws it.
fn draw_dozer(edit rng: Rng) -> Text {
  last = rng.between(1, 4)
  var text = "member Dozer 0-{last}:20 {last + rng.between(2, 20)}-\nask Dozer 9 {last}\n"
  for _ in 0..rng.between(1, 3) {
    text.add("withdraw Dozer 9 {last + rng.between(1, rounds)}\n")
    if rng.chance(0.3) { text.add("ask Dozer 9 {last + rng.below(rounds)}\n") }
  }

  text
}

// The earliest withdrawal that covers the ask and falls within the run.
pub fn first_covering(ask: Ask, trial: Trial) -> Size? {
  trial.plan.withdrawals
    .filter(it => it.member == ask.member and it.night == ask.night)
    .map(it => it.round)
    .filter(round => ask.round < round <= rounds)
    .min()
}
