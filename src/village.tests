// Whole villages that are drawn at random: that they decide, agree, and have their rounds marked.
// The tests in mischief.tests, wishes.tests and recovery.tests use the helpers here too.
import ./helpers { drawn }

// Every round of a run, starting with round 0.
pub fn play(scenario: Scenario) -> List<Outcome> {
  var village = Village.new(scenario)
  List.filled_by(scenario.rounds + 1, _ => village.play_round())
}

pub fn most_decided(outcome: Outcome) -> Size {
  outcome.round.seats.map(seat => seat.standing.decided.size()).max()
    else panic("there are members")
}

pub fn has_conflict(outcome: Outcome) -> Bool { audit.find_conflict(outcome.round) is not none }

pub fn nights_decided(outcome: Outcome, member: Member) -> List<Size> {
  outcome.round.seats[member].standing.decided.bookings.map(booking => booking.night)
}

// These two give the tests of other files a way in to a village's private parts.
pub fn network_of(village: Village) -> edit Network { village.network }

pub fn computers_of(village: Village) -> [Computer] { village.computers }

// Checks that a real run is one that the proof in safety.stet is about, and that it ends as the
// proof says. Returns how many rounds came before the first that was marked.
pub fn check_run(run: [Outcome]) -> Int {
  expect most_decided(run[0]) == 0
  var sound_rounds = 0
  for number in 1..run.size {
    outcome = run[number]
    expect outcome.round.follows(run[number - 1].round)
    expect outcome.breaches().has(:late_message) or outcome.round.is_timely()
    if sound_rounds < number - 1 or outcome.breaches() != [] { continue }

    sound_rounds += 1
    seats = outcome.round.seats
    for a in seats {
      for b in seats {
        expect not a.standing.decided.conflicts_with(b.standing.decided)
        if a.tally is not none { expect a.standing.lock.extends(b.standing.decided) }

        // So every voter can accept any honest proposal of the next round.
        if a.tally is not none and b.tally is not none {
          expect a.standing.candidate.extends(b.standing.lock)
        }
      }
    }
  }

  sound_rounds
}

pub type Few = Int where 0 <= it <= 4
pub type Delay = Int where 1 <= it <= 13

test "when all are awake and honest, all decide a booking in every round" (seed: u64) {
  members = each(1, 2, 5)
  run = play(Scenario { village: drawn(members, liars: 0, awake: 100), rounds: 4, seed })
  for outcome in run[1..] {
    expect outcome.breaches() == [] and not has_conflict(outcome)
    expect outcome.round.seats.all(seat => seat.standing.decided.size() == outcome.number)
  }
}

test "the log keeps growing though a majority of the members is never awake" {
  run = play(Scenario { village: drawn(members: 60, liars: 0, awake: 20), rounds: 40 })
  for outcome in run[1..] {
    expect outcome.ticks_awake.count(ticks => ticks > 0) < 30
    expect outcome.breaches() == [] and not has_conflict(outcome)
    expect most_decided(outcome) == outcome.number
  }
}

test "a round in which nobody votes is marked, and decides nothing" {
  for outcome in play(Scenario { village: drawn(liars: 0, awake: 0), rounds: 3 })[1..] {
    expect outcome.breaches() == [:too_few_honest] and most_decided(outcome) == 0
  }
}

test "a delay of one tick over the bound is marked" {
  run = play(Scenario { village: drawn(members: 6, liars: 0, awake: 100), delay: 11, rounds: 3 })
  for outcome in run[1..] { expect outcome.breaches() == [:late_message] }
}

test "storms can split the village, and the conflict is found" {
  run = play(Scenario { village: drawn(members: 8, liars: 0, awake: 100), storms: 100 })
  expect run[1].breaches() == [:late_message] and has_conflict(run[20])
}

test "a seed repeats its run, and another seed doesn't" {
  expect play(Scenario { rounds: 5, seed: 3 }) == play(Scenario { rounds: 5, seed: 3 })
  expect play(Scenario { rounds: 5, seed: 3 }) != play(Scenario { rounds: 5, seed: 4 })
}

test "any village keeps the rules, and agrees until a round is marked" (
  others: Few,
  liars: Few,
  awake: scenario.Percent,
  stay: Few,
  delay: Delay,
  is_stormy: Bool,
  seed: u64,
) {
  members = 1 + 2 * others + liars
  storms = if is_stormy { 25 } else { 0 }
  _ = check_run(play(Scenario {
    village: drawn(members, liars, awake, stay: 1 + stay),
    rounds: 8,
    delay,
    storms,
    seed,
  }))
}

test "liars who are outnumbered by just one never split the village" {
  liars = each(1, 2, 3)
  for seed in 0..10 {
    scenario = Scenario {
      village: drawn(members: 2 * liars + 1, liars, awake: 100),
      rounds: 60,
      seed: u64(seed),
    }

    expect check_run(play(scenario)) == 60
  }
}

test "liars never split a village that comes and goes" {
  var sound_rounds = 0
  for seed in 0..20 {
    scenario = Scenario { village: drawn(members: 14, awake: 65, stay: 2), seed: u64(seed) }
    sound_rounds += check_run(play(scenario))
  }

  expect sound_rounds >= 300
}

test "the liars really do get caught, and make honest nodes grade differently" {
  run = play(Scenario { village: drawn(members: 5, liars: 2, awake: 100), rounds: 300 })
  standings = run.map(outcome => outcome.round.seats[..3].map(seat => seat.standing))
  expect standings.any(all => all[0].decided != all[1].decided)
  expect standings.any(all => all[0].lock != all[1].lock)
  expect run.any(outcome => outcome.round.seats[0].tally?.ballots[4]?.caught_at is not none)
  expect most_decided(run[300]) >= 200
}

test "liars who outnumber the honest voters can split the village, in marked rounds" {
  run = play(Scenario {
    village: drawn(members: 12, liars: 4, awake: 30),
    rounds: 150,
    seed: each(0, 1, 2, 3),
  })

  first = run.find_where(outcome => has_conflict(outcome)) else panic("expected a conflict")
  expect run[1..=first].any(outcome => outcome.breaches() == [:too_few_honest])
}

test "a village that got through broken rounds without a conflict carries on deciding" {
  run = play(Scenario { village: drawn(members: 21, awake: 35, stay: 6) })
  expect run[4..=15].all(outcome => outcome.breaches() == [:too_few_honest])
  expect run[16..].all(outcome => outcome.breaches() == [] and not has_conflict(outcome))
  expect most_decided(run[20]) >= most_decided(run[15]) + 5
}
