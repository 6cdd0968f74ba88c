// That a plan's computers are on in its hours, and want and propose the nights that it asks for.
import ./bookings { Member }
import ./helpers { drawn }
import ./village { Outcome, Village, computers_of, nights_decided, play }

fn play_plan(text: Str, rounds: scenario.Count, seed: u64 = 1) -> List<Outcome> {
  play(Scenario { village: :planned(plan.parse(text)), rounds, seed })
}

// The nights that the plan has a member want in a round, in the order of asking.
pub fn wanted_by(member: Member, round: Size, planned: Plan) -> List<Size> {
  var nights = List<Size>()
  for ask in planned.asks.sorted_by(ask => ask.round) {
    is_withdrawn = planned.withdrawals.any(it => {
      it.member == member and it.night == ask.night and ask.round < it.round <= round
    })

    if ask.member == member and ask.round <= round and not is_withdrawn {
      nights.push_unique(ask.night)
    }
  }

  nights
}

test "a plan's computers are on for just its hours, to the tick" {
  run = play_plan("member A 1:31-2 0-1:30\nmember B 0:60-1:1 every 2\nmember C", 3)
  expect run.map(outcome => outcome.ticks_awake) == [[61, 1, 0], [61, 2, 0], [61, 1, 0], [0, 2, 0]]
}

test "idle neighbors vote, but book nothing and waste no round" (seed: u64) {
  run = play_plan("member A 0-\nmember B 0-\nmember C 0-\nask B 7 2", 3, seed)
  expect run[1..].all(outcome => outcome.round.honest_votes() == 3)
  expect run.map(outcome => nights_decided(outcome, 0)) == [[], [], [7], [7]]
}

test "nights that were asked for during sleep are proposed by round, and then by line" {
  run = play_plan("member A 3-\nask A 5 2\nask A 9 1\nask A 3 1\nask A 9 2\nask A 1 4", 4)
  expect nights_decided(run[4], 0) == [9, 3, 5, 1]
}

test "a seed gives each place of a plan the ticket that it has without one" (seed: u64) {
  asks = "ask A 1 1\nask B 2 1\nask C 3 1"
  planned = play_plan("member A 0-\nmember B 0-\nmember C 0-\n{asks}", 1, seed)
  unplanned = play(Scenario { village: drawn(members: 3, liars: 0, awake: 100), rounds: 1, seed })
  expect planned[1].round.seats[0].standing.decided.bookings[0].member
    == unplanned[1].round.seats[0].standing.decided.bookings[0].member
}

test "a withdrawal covers only its member's earlier asks, and a new ask goes to the back" {
  lines =
    "ask A 7 2\nwithdraw A 7 2\nask A 7 0\nask A 8 1\nask A 9 1\nwithdraw A 9 4\nwithdraw B 8 2"
  expect nights_decided(play_plan("member A 3-\nmember B\n{lines}", 4)[4], 0) == [8, 7]
}

test "a computer wants just the undecided nights of the asks that stand, asleep or not" (
  seed: u64,
) {
  var rng = random.new(seed), text = "member A 0-\nmember B 4-\nmember C 0-1 every 3\n"
  for _ in 0..30 {
    keyword = if rng.chance(0.6) { "ask" } else { "withdraw" }
    text.add("{keyword} {Char(u8(65 + rng.below(3)))} {rng.between(1, 4)} {rng.below(7)}\n")
  }

  planned = plan.parse(text)
  var village = Village.new(Scenario { village: :planned(planned), seed })
  for round in 0..7 {
    _ = village.play_round()
    for member, computer in computers_of(village) {
      expect computer.node.wishes == wanted_by(member, round, planned)
        .filter(night => not computer.node.standing.decided.is_booked(night))
    }
  }
}
