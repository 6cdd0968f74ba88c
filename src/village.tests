// Every round of a run, starting with round 0.
fn play(scenario: Scenario) -> List<Outcome> {
  var village = Village.new(scenario)
  List.filled_by(scenario.rounds + 1, _ => village.play_round())
}

fn Outcome.most_decided(self) -> Size {
  @round.seats.map(seat => seat.standing.decided.size()).max() else panic("a village has members")
}

fn Outcome.has_conflict(self) -> Bool { audit.find_conflict(@round) is not none }

test "when all are awake and honest, all decide a booking in every round" (seed: u64) {
  members = each(1, 2, 5)
  for outcome in play(Scenario { members, liars: 0, awake: 100, rounds: 4, seed })[1..] {
    expect outcome.breaches() == [] and not outcome.has_conflict()
    expect outcome.round.seats.all(seat => seat.standing.decided.size() == outcome.number)
  }
}

test "the log keeps growing though a majority of the members is never awake" {
  run = play(Scenario { members: 60, liars: 0, awake: 20, rounds: 40 })
  for outcome in run[1..] {
    expect outcome.was_awake.count(was_awake => was_awake) < 30
    expect outcome.breaches() == [] and not outcome.has_conflict()
    expect outcome.most_decided() == outcome.number
  }
}

test "a round in which nobody votes is marked, and decides nothing" {
  for outcome in play(Scenario { liars: 0, awake: 0, rounds: 3 })[1..] {
    expect outcome.breaches() == [:too_few_honest] and outcome.most_decided() == 0
  }
}

test "a delay of one tick over the bound is marked" {
  for outcome in play(Scenario { members: 6, liars: 0, awake: 100, delay: 11, rounds: 3 })[1..] {
    expect outcome.breaches() == [:late_message]
  }
}

test "storms can split the village, and the conflict is found" {
  run = play(Scenario { members: 8, liars: 0, awake: 100, storms: 100 })
  expect run[1].breaches() == [:late_message] and run[20].has_conflict()
}

test "a seed repeats its run, and another seed doesn't" {
  expect play(Scenario { rounds: 5, seed: 3 }) == play(Scenario { rounds: 5, seed: 3 })
  expect play(Scenario { rounds: 5, seed: 3 }) != play(Scenario { rounds: 5, seed: 4 })
}
