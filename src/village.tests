import ./bookings { Booking, BookingLog }
import ./messages { Packet, Proposal, Vote }
import ./network { Delivery }
import ./plan

// Every round of a run, starting with round 0.
fn play(scenario: Scenario) -> List<Outcome> {
  var village = Village.new(scenario)
  List.filled_by(scenario.rounds + 1, _ => village.play_round())
}

fn Outcome.most_decided(self) -> Size {
  @round.seats.map(seat => seat.standing.decided.size()).max() else panic("a village has members")
}

fn Outcome.has_conflict(self) -> Bool { audit.find_conflict(@round) is not none }

test "when all are awake and honest, all decide a booking in every round" (seed: u64) {
  members = each(1, 2, 5)
  for outcome in play(Scenario { members, liars: 0, awake: 100, rounds: 4, seed })[1..] {
    expect outcome.breaches() == [] and not outcome.has_conflict()
    expect outcome.round.seats.all(seat => seat.standing.decided.size() == outcome.number)
  }
}

test "the log keeps growing though a majority of the members is never awake" {
  run = play(Scenario { members: 60, liars: 0, awake: 20, rounds: 40 })
  for outcome in run[1..] {
    expect outcome.ticks_awake.count(ticks => ticks > 0) < 30
    expect outcome.breaches() == [] and not outcome.has_conflict()
    expect outcome.most_decided() == outcome.number
  }
}

test "a round in which nobody votes is marked, and decides nothing" {
  for outcome in play(Scenario { liars: 0, awake: 0, rounds: 3 })[1..] {
    expect outcome.breaches() == [:too_few_honest] and outcome.most_decided() == 0
  }
}

test "a delay of one tick over the bound is marked" {
  for outcome in play(Scenario { members: 6, liars: 0, awake: 100, delay: 11, rounds: 3 })[1..] {
    expect outcome.breaches() == [:late_message]
  }
}

test "storms can split the village, and the conflict is found" {
  run = play(Scenario { members: 8, liars: 0, awake: 100, storms: 100 })
  expect run[1].breaches() == [:late_message] and run[20].has_conflict()
}

test "a seed repeats its run, and another seed doesn't" {
  expect play(Scenario { rounds: 5, seed: 3 }) == play(Scenario { rounds: 5, seed: 3 })
  expect play(Scenario { rounds: 5, seed: 3 }) != play(Scenario { rounds: 5, seed: 4 })
}

// Checks that a real run is one that the proof in safety.stet is about, and that it ends as the
// proof says. Returns how many rounds came before the first that was marked.
fn check_run(run: [Outcome]) -> Int {
  expect run[0].most_decided() == 0
  var sound_rounds = 0
  for number in 1..run.size {
    outcome = run[number]
    expect outcome.round.follows(run[number - 1].round)
    expect outcome.breaches().has(:late_message) or outcome.round.is_timely()
    if sound_rounds < number - 1 or outcome.breaches() != [] { continue }

    sound_rounds += 1
    seats = outcome.round.seats
    for a in seats {
      for b in seats {
        expect not a.standing.decided.conflicts_with(b.standing.decided)
        if a.tally is not none { expect a.standing.lock.extends(b.standing.decided) }

        // So every voter can accept any honest proposal of the next round.
        if a.tally is not none and b.tally is not none {
          expect a.standing.candidate.extends(b.standing.lock)
        }
      }
    }
  }

  sound_rounds
}

type Few = Int where 0 <= it <= 4
type Delay = Int where 1 <= it <= 13

test "any village keeps the rules, and agrees until a round is marked" (
  others: Few,
  liars: Few,
  awake: scenario.Percent,
  stay: Few,
  delay: Delay,
  is_stormy: Bool,
  seed: u64,
) {
  members = 1 + 2 * others + liars
  storms = if is_stormy { 25 } else { 0 }
  _ = check_run(play(Scenario {
    members,
    liars,
    rounds: 8,
    awake,
    stay: 1 + stay,
    delay,
    storms,
    seed,
  }))
}

test "liars who are outnumbered by just one never split the village" {
  liars = each(1, 2, 3)
  for seed in 0..10 {
    scenario = Scenario { members: 2 * liars + 1, liars, awake: 100, rounds: 60, seed: u64(seed) }
    expect check_run(play(scenario)) == 60
  }
}

test "liars never split a village that comes and goes" {
  var sound_rounds = 0
  for seed in 0..20 {
    sound_rounds += check_run(play(Scenario { members: 14, awake: 65, stay: 2, seed: u64(seed) }))
  }

  expect sound_rounds >= 300
}

test "the liars really do get caught, and make honest nodes grade differently" {
  run = play(Scenario { members: 5, liars: 2, awake: 100, rounds: 300 })
  standings = run.map(outcome => outcome.round.seats[..3].map(seat => seat.standing))
  expect standings.any(all => all[0].decided != all[1].decided)
  expect standings.any(all => all[0].lock != all[1].lock)
  expect run.any(outcome => outcome.round.seats[0].tally?.ballots[4]?.caught_at is not none)
  expect run[300].most_decided() >= 200
}

test "liars who outnumber the honest voters can split the village, in marked rounds" {
  run = play(Scenario { members: 12, liars: 4, awake: 30, rounds: 150, seed: each(0, 1, 2, 3) })
  first = run.find_where(outcome => outcome.has_conflict()) else panic("expected a conflict")
  expect run[1..=first].any(outcome => outcome.breaches() == [:too_few_honest])
}

test "a village that got through broken rounds without a conflict carries on deciding" {
  run = play(Scenario { members: 21, awake: 35, stay: 6 })
  expect run[4..=15].all(outcome => outcome.breaches() == [:too_few_honest])
  expect run[16..].all(outcome => outcome.breaches() == [] and not outcome.has_conflict())
  expect run[20].most_decided() >= run[15].most_decided() + 5
}

// Liars who follow no script. On top of the gang's trick, they send packets with any mix of a
// proposal, a vote and echoes, for this round or those around it, at any tick and to any node.
// They sign as any liar or as a stranger, and pass on the honest votes that have been cast.
data Mischief {
  scenario: Scenario,
  rng: Rng,
  logs: List<BookingLog> = [],
  overheard: List<Vote> = [],
}

fn Mischief.draw_log(edit self) -> BookingLog {
  var log = @rng.choice(@logs) else BookingLog.empty()
  if @rng.chance(0.2) { log = log.prefix(Size(@rng.between(0, log.size()))) }
  if @rng.chance(0.3) {
    log.book(Booking { member: @scenario.honest(), night: Size(1000 + @rng.below(3)) })
  }

  log
}

fn Mischief.draw_vote(edit self, round: Size) -> Vote {
  Vote {
    round: if @rng.chance(0.7) { round } else { Size(max(round + @rng.between(-2, 2), 0)) },
    voter: Size(@rng.between(@scenario.honest(), @scenario.members)),
    log: @draw_log(),
  }
}

fn Mischief.draw_packet(edit self, round: Size) -> Packet {
  var packet = Packet {}
  if @rng.chance(0.5) {
    drawn = @draw_vote(round)
    packet.proposal = Proposal { round: drawn.round, proposer: drawn.voter, log: drawn.log }
  }

  if @rng.chance(0.5) { packet.vote = @draw_vote(round) }
  while @rng.chance(0.3) { packet.echoes.push(@draw_vote(round)) }
  while @rng.chance(0.3) and @rng.choice(@overheard) is some(vote) { packet.echoes.push(vote) }
  packet
}

// Posts a few packets for each liar, which arrive from tick `first` to tick `last`.
fn Mischief.send(edit self, edit village: Village, first: Int, last: Int) {
  round = village.next_round
  for _ in 0..@rng.below(3 * @scenario.liars + 1) {
    delivery = Delivery {
      to: Size(@rng.below(@scenario.honest())),
      packet: Frozen.of(@draw_packet(round)),
    }

    tick = if @rng.chance(0.5) {
      @rng.between(first, last)
    } else {
      @rng.between(first, last).round_up(10)
    }

    village.network.deliver_at(round * 61 + tick, delivery)
  }
}

fn Mischief.play_round(edit self, edit village: Village) -> Outcome {
  @send(edit village, 0, 10)

  // What's sent after tick 10 can't change the honest votes, so a rehearsal shows what they'll be.
  var rehearsal = copy village
  for voter, seat in rehearsal.play_round().round.seats {
    log = seat.vote else continue
    @logs.push(log)
    @overheard.push(Vote { round: village.next_round, voter, log })
  }

  @logs = @logs.last_items(2 * @scenario.honest())
  @overheard = @overheard.last_items(2 * @scenario.honest())
  @send(edit village, 11, 60)
  village.play_round()
}

fn play_with_mischief(scenario: Scenario) -> List<Outcome> {
  var village = Village.new(scenario)
  var mischief = Mischief { scenario, rng: random.new(scenario.seed) }
  List.filled_by(scenario.rounds + 1, _ => mischief.play_round(edit village))
}

test "any village agrees until a round is marked, whatever its liars send" (
  others: Few,
  liars: Few,
  asleep: Few,
  delay: Delay,
  seed: u64,
) {
  members = 1 + others + 2 * liars
  scenario = Scenario { members, liars, rounds: 8, awake: 100 - 15 * asleep, delay, seed }
  _ = check_run(play_with_mischief(scenario))
}

test "unscripted liars who are outnumbered by just one neither split the village nor stop it" {
  liars = each(1, 2, 3)
  for seed in 0..5 {
    scenario = Scenario { members: 2 * liars + 1, liars, awake: 100, rounds: 60, seed: u64(seed) }
    run = play_with_mischief(scenario)
    expect check_run(run) == 60 and run[60].most_decided() >= 30

    // They got through: some were heard, and some caught, before any honest vote could arrive.
    ballots = run.flat_map(outcome => outcome.round.seats[0].tally?.ballots else [])
    expect ballots.any(ballot => (ballot?.heard_at else 11) < 11)
    expect ballots.any(ballot => (ballot?.caught_at else 21) <= 20)
  }
}

fn play_plan(text: Str, rounds: scenario.Count, seed: u64 = 1) -> List<Outcome> {
  play(Scenario { rounds, seed }.with_plan(plan.parse(text)))
}

fn Outcome.nights(self, member: Member) -> List<Size> {
  @round.seats[member].standing.decided.bookings.map(booking => booking.night)
}

test "a plan's computers are on for just its hours, to the tick" {
  run = play_plan("member A 1:31-2 0-1:30\nmember B 0:60-1:1 every 2\nmember C", 3)
  expect run.map(outcome => outcome.ticks_awake) == [[61, 1, 0], [61, 2, 0], [61, 1, 0], [0, 2, 0]]
}

test "idle neighbors vote, but book nothing and waste no round" (seed: u64) {
  run = play_plan("member A 0-\nmember B 0-\nmember C 0-\nask B 7 2", 3, seed)
  expect run[1..].all(outcome => outcome.round.honest_votes() == 3)
  expect run.map(outcome => outcome.nights(0)) == [[], [], [7], [7]]
}

test "nights that were asked for during sleep are proposed by round, and then by line" {
  run = play_plan("member A 3-\nask A 5 2\nask A 9 1\nask A 3 1\nask A 9 2\nask A 1 4", 4)
  expect run[4].nights(0) == [9, 3, 5, 1]
}

test "a seed gives each place of a plan the ticket that it has without one" (seed: u64) {
  asks = "ask A 1 1\nask B 2 1\nask C 3 1"
  planned = play_plan("member A 0-\nmember B 0-\nmember C 0-\n{asks}", 1, seed)
  drawn = play(Scenario { members: 3, liars: 0, awake: 100, rounds: 1, seed })
  expect planned[1].round.seats[0].standing.decided.bookings[0].member
    == drawn[1].round.seats[0].standing.decided.bookings[0].member
}

test "a withdrawal covers only its member's earlier asks, and a new ask goes to the back" {
  lines =
    "ask A 7 2\nwithdraw A 7 2\nask A 7 0\nask A 8 1\nask A 9 1\nwithdraw A 9 4\nwithdraw B 8 2"
  expect play_plan("member A 3-\nmember B\n{lines}", 4)[4].nights(0) == [8, 7]
}

// The nights that the plan has a member want in a round, in the order of asking.
fn wanted_by(member: Member, round: Size, planned: plan.Plan) -> List<Size> {
  var nights = List<Size>()
  for ask in planned.asks.sorted_by(ask => ask.round) {
    is_withdrawn = planned.withdrawals.any(it => {
      it.member == member and it.night == ask.night and ask.round < it.round <= round
    })

    if ask.member == member and ask.round <= round and not is_withdrawn {
      nights.push_unique(ask.night)
    }
  }

  nights
}

test "a computer wants just the undecided nights of the asks that stand, asleep or not" (
  seed: u64,
) {
  var rng = random.new(seed), text = "member A 0-\nmember B 4-\nmember C 0-1 every 3\n"
  for _ in 0..30 {
    keyword = if rng.chance(0.6) { "ask" } else { "withdraw" }
    text.add("{keyword} {Char(u8(65 + rng.below(3)))} {rng.between(1, 4)} {rng.below(7)}\n")
  }

  planned = plan.parse(text)
  var village = Village.new(Scenario { seed }.with_plan(planned))
  for round in 0..7 {
    _ = village.play_round()
    for member, computer in village.computers {
      expect computer.node.wishes == wanted_by(member, round, planned)
        .filter(night => not computer.node.standing.decided.is_booked(night))
    }
  }
}

const rough_rounds = 12

// A village with no liars, whose members come and go at first, and then all stay on.
fn draw_rough_plan(edit rng: Rng) -> plan.Plan {
  names = ["A", "B", "C", "D", "E"][..rng.between(2, 5)]
  var text = ""
  for name in names {
    text.add("member {name}")
    for _ in 0..rng.below(3) {
      from = rng.below(rough_rounds)
      text.add(" {from}:{rng.below(2) * rng.below(61)}-{from + rng.below(5)}")
    }

    text.add(" {rough_rounds - rng.below(2)}-\n")
  }

  for _ in 0..rng.between(2, 8) {
    words = "{names[rng.below(names.size)]} {rng.between(1, 6)}"
    round = rng.below(rough_rounds + 4)
    text.add("ask {words} {round}\n")
    if rng.chance(0.2) { text.add("withdraw {words} {round + rng.between(1, 3)}\n") }
  }

  plan.parse(text)
}

// Plays the rough rounds, and then calm ones until no ask that stands is waiting, or logs conflict.
// Returns whether the calm began with logs that agreed, and yet differed.
fn check_recovery(seed: u64) -> Bool {
  var rng = random.new(seed)
  planned = draw_rough_plan(edit rng)
  calm = Scenario { seed }.with_plan(planned)
  var village = Village.new(Scenario { ..calm, storms: if rng.chance(0.3) { 50 } else { 0 } })
  rough = List.filled_by(rough_rounds + 1, _ => village.play_round())[rough_rounds]
  village.network = Network.new(calm, seed)

  // Whoever has to win the lottery has at least one chance in five, in each of these.
  for _ in 0..150 {
    outcome = village.play_round()
    expect outcome.breaches() == []
    is_answered = planned.asks.all(ask => {
      ask.round <= outcome.number
        and wanted_by(ask.member, outcome.number, planned)
          .all(night => outcome.nights(ask.member).has(night))
    })

    if is_answered or outcome.has_conflict() {
      return not rough.has_conflict()
        and rough.round.seats.any(seat => seat.standing.decided.size() < rough.most_decided())
    }
  }

  panic("an ask is still waiting, though all decided logs agree")
}

test "once everyone stays on in calm weather, every ask is answered unless logs conflict" (
  seed: u64,
) {
  _ = check_recovery(seed)
}

test "that holds of many villages in which some had decided more than others" {
  expect List.filled_by(300, seed => check_recovery(u64(seed))).count(it => it) >= 50
}
