// That a village agrees whatever its liars send, and not just against the gang's five tricks.
import random { Rng }
import ./bookings { Booking, BookingLog }
import ./helpers { drawn }
import ./messages { Packet, Proposal, Vote }
import ./network { Delivery }
import ./scenario { Scenario }
import ./village { Delay, Few, Outcome, Village, check_run, most_decided, network_of }

// Liars who follow no script. On top of the gang's trick, they send packets with any mix of a
// proposal, a vote and echoes, for this round or those around it, at any tick and to any node.
// They sign as any liar or as a stranger, and pass on the honest votes that have been cast.
data Mischief {
  scenario: Scenario,
  rng: Rng,
  round: Size = 0,  // The next to be played.
  logs: List<BookingLog> = [],
  overheard: List<Vote> = [],
}

fn Mischief.draw_log(edit self) -> BookingLog {
  var log = @rng.choice(@logs) else BookingLog.empty()
  if @rng.chance(0.2) { log = log.prefix(Size(@rng.between(0, log.size()))) }
  if @rng.chance(0.3) {
    log.book(Booking { member: @scenario.honest(), night: Size(1000 + @rng.below(3)) })
  }

  log
}

fn Mischief.draw_vote(edit self) -> Vote {
  Vote {
    round: if @rng.chance(0.7) { @round } else { Size(max(@round + @rng.between(-2, 2), 0)) },
    voter: Size(@rng.between(@scenario.honest(), @scenario.members())),
    log: @draw_log(),
  }
}

fn Mischief.draw_packet(edit self) -> Packet {
  var packet = Packet {}
  if @rng.chance(0.5) {
    vote = @draw_vote()
    packet.proposal = Proposal { round: vote.round, proposer: vote.voter, log: vote.log }
  }

  if @rng.chance(0.5) { packet.vote = @draw_vote() }
  while @rng.chance(0.3) { packet.echoes.push(@draw_vote()) }
  while @rng.chance(0.3) and @rng.choice(@overheard) is some(vote) { packet.echoes.push(vote) }
  packet
}

// Posts a few packets for each liar, which arrive from tick `first` to tick `last`.
fn Mischief.send(edit self, edit village: Village, first: Int, last: Int) {
  for _ in 0..@rng.below(3 * @scenario.liars() + 1) {
    delivery = Delivery {
      to: Size(@rng.below(@scenario.honest())),
      packet: Frozen.of(@draw_packet()),
    }

    tick = if @rng.chance(0.5) {
      @rng.between(first, last)
    } else {
      @rng.between(first, last).round_up(10)
    }

    network_of(edit village).deliver_at(@round * 61 + tick, delivery)
  }
}

fn Mischief.play_round(edit self, edit village: Village) -> Outcome {
  @send(edit village, 0, 10)

  // What's sent after tick 10 can't change the honest votes, so a rehearsal shows what they'll be.
  var rehearsal = copy village
  for voter, seat in rehearsal.play_round().round.seats {
    log = seat.vote else continue
    @logs.push(log)
    @overheard.push(Vote { round: @round, voter, log })
  }

  @logs = @logs.last_items(2 * @scenario.honest())
  @overheard = @overheard.last_items(2 * @scenario.honest())
  @send(edit village, 11, 60)
  @round += 1
  village.play_round()
}

fn play_with_mischief(scenario: Scenario) -> List<Outcome> {
  var village = Village.new(scenario)
  var mischief = Mischief { scenario, rng: random.new(scenario.seed) }
  List.filled_by(scenario.rounds + 1, _ => mischief.play_round(edit village))
}

test "any village agrees until a round is marked, whatever its liars send" (
  others: Few,
  liars: Few,
  asleep: Few,
  delay: Delay,
  seed: u64,
) {
  members = 1 + others + 2 * liars
  scenario = Scenario {
    village: drawn(members, liars, awake: 100 - 15 * asleep),
    rounds: 8,
    delay,
    seed,
  }

  _ = check_run(play_with_mischief(scenario))
}

test "unscripted liars who are outnumbered by just one neither split the village nor stop it" {
  liars = each(1, 2, 3)
  for seed in 0..5 {
    scenario = Scenario {
      village: drawn(members: 2 * liars + 1, liars, awake: 100),
      rounds: 60,
      seed: u64(seed),
    }

    run = play_with_mischief(scenario)
    expect check_run(run) == 60 and most_decided(run[60]) >= 30

    // They got through: some were heard, and some caught, before any honest vote could arrive.
    ballots = run.flat_map(outcome => outcome.round.seats[0].tally?.ballots else [])
    expect ballots.any(ballot => (ballot?.heard_at else 11) < 11)
    expect ballots.any(ballot => (ballot?.caught_at else 21) <= 20)
  }
}
