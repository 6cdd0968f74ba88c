// The simulator. It runs the nodes over the network, a round at a time, and records what they did.
part proofs/village

import random { Rng }
import ./attendance { Attendance }
import ./audit { Breach }
import ./bookings { Booking, BookingLog, Member }
import ./computer { Computer }
import ./hearing { is_tallied }
import ./liars { Liars }
import ./lottery { Lottery }
import ./messages { Packet, Vote, is_held_in, is_in }
import ./network { Network }
import ./progress
import ./round { Round, Seat, is_echoed, is_faithful }
import ./safety
import ./scenario { Scenario }
import ./tally { Ballot, accounts_for }
import ./timetable { Tick, delay_bound, last_tick, round_of, ticks_per_round, vote_tick }
import ./wishes { make_wishes, wish_as_planned }

pub data Outcome {
  number: Size,
  round: Round,
  ticks_awake: List<Int>,  // For each honest member.
  slowest_delay: Int,
}

pub spec fn Outcome.keeps_assumptions(self) -> Bool {
  @round.has_honest_share() and @slowest_delay <= delay_bound
}

pub fn Outcome.breaches(self) -> List<Breach> {
  claim result.is_empty() == @keeps_assumptions()

  audit.breaches(@round, @slowest_delay)
}

pub type Village {
  scenario: Scenario,
  computers: List<Computer>,  // The honest members.
  liars: Liars,
  attendance: Attendance,
  network: Network,
  rng: Rng,
  next_round: Size = 0,
  pub readonly history: ProofOnly<List<Outcome>> = proof_only([]),  // Every round so far.
}
  // The run starts with nothing decided, and in each round every honest member keeps the rules.
  claim if @history.first() is some(first) {
    every seat in first.round.seats { seat.standing.decided.size() == 0 }
  }
  claim every at in 1..@history.size { @history[at].round.follows(@history[at - 1].round) }

  // In a round with no late message, every vote and echo reached every listener in time.
  claim every outcome in @history {
    if outcome.number >= 1 and outcome.slowest_delay <= delay_bound { outcome.round.is_timely() }
  }
  claim every at, outcome in @history { outcome.number == at }

  // Under a plan, no honest member gets a night that they didn't ask for, even in a marked round.
  claim every outcome in @history {
    every seat in outcome.round.seats {
      every booking in seat.standing.decided.bookings { @scenario.allows(booking) }
    }
  }

  // What the next round needs in order to keep those claims.
  claim holds_only_allowed(@computers, @liars, @network)
  claim wish_as_planned(@computers, @next_round - 1, @scenario)
  claim are_in_step(@computers, @next_round, @network)
  claim @network.scenario == @scenario and @liars.scenario == @scenario
  claim @network.next_time == @next_round * ticks_per_round
  claim @history.size == @next_round
  claim if @history.last() is some(last) {
    last.round.seats.size == @scenario.members() and every member, seat in last.round.seats {
      seat
        == if member < @computers.size {
          @computers[member].last_seat
        } else {
          Seat { is_liar: true }
        }
    }
  }

// No two decided logs conflict until a round is marked, in any village that the simulator can run.
pub proof fn agrees_until_marked(village: Village, earlier: Size, later: Size) {
  require earlier <= later < village.history.size
  require every at in 1..=later { village.history[at].keeps_assumptions() }
  claim village.history[earlier].round.agrees_with(village.history[later].round)

  safety.decided_logs_never_conflict(village.history[..=later].map(it => it.round), earlier, later)
}

// Until a round is marked, nobody is unheeded, so a computer that wants no night never proposes.
pub proof fn heeded_until_marked(village: Village, last: Size) {
  require last < village.history.size
  require every at in 1..=last { village.history[at].keeps_assumptions() }
  claim every seat in village.history[last].round.seats { not seat.standing.is_unheeded }

  progress.everyone_is_heeded(village.history[..=last].map(it => it.round), last)
}

// In any unmarked round, even after marked ones, each listener decides a log that all the honest
// votes extend, unless it has already decided against it. No turnout is needed.
pub proof fn decides_when_unmarked(village: Village, at: Size, member: Member, log: BookingLog) {
  require 1 <= at < village.history.size, village.history[at].keeps_assumptions()

  spec previous = village.history[at - 1].round
  spec round = village.history[at].round

  require member < round.seats.size, round.seats[member].tally is not none
  require every seat in round.seats {
    if seat.vote is some(vote) { vote.extends(log) }
  }

  require not log.conflicts_with(previous.seats[member].standing.decided)

  claim round.seats[member].standing.decided.extends(log)

  progress.listeners_decide(previous, round, member, log)
}

pub fn Village.new(scenario: Scenario) -> Village {
  var rng = random.new(scenario.seed)
  lottery = Lottery { seed: rng.next() }
  Village {
    scenario,
    computers: List.filled_by(
      scenario.honest(),
      member => Computer.new(member, scenario.members(), lottery),
    ),
    liars: Liars.new(scenario, rng.next()),
    attendance: Attendance.new(scenario, rng.next()),
    network: Network.new(scenario, rng.next()),
    rng,
  }
}

// The first call plays round 0, in which everyone only listens.
pub fn Village.play_round(edit self) -> Outcome {
  claim @history == old @history + [result] and result.number == old @history.size

  number = @next_round
  make_wishes(number, @scenario, edit @computers, edit @rng)
  @next_round += 1
  @network.start_round()
  @liars.start_round()

  spec before = @computers
  for now in number * ticks_per_round..@next_round * ticks_per_round {
    invariant @network.next_time == now
      and @network.scenario == @scenario
      and @liars.scenario == @scenario
    invariant are_in_step(@computers, number, @network) and are_waiting(@computers, before, now)
    invariant holds_only_allowed(@computers, @liars, @network)
    invariant wish_as_planned(@computers, number, @scenario)

    @attendance.tick(now)
    play_tick(now, @attendance.is_awake, edit @computers, edit @liars, edit @network)
  }

  outcome = Outcome {
    number,
    round: record(@computers, @scenario),
    ticks_awake: @computers.map(computer => computer.ticks_awake),
    slowest_delay: @network.slowest,
  }

  prove if number >= 1 and @network.slowest <= delay_bound { outcome.round.is_timely() } by {
    round_is_timely(@computers, number, @network, outcome.round)
  }

  end_round(edit @computers)
  @history = proof_only(@history + [outcome])
  outcome
}

// Each computer that is on reads its mail and speaks, and then the liars have their turn.
fn play_tick(
  now: Size,
  is_awake: [Bool],
  edit computers: List<Computer>,
  edit liars: Liars,
  edit network: Network,
) {
  spec round = round_of(now)
  proved require network.next_time == now and liars.scenario == network.scenario
  proved require are_in_step(computers, round, network)
  proved require holds_only_allowed(computers, liars, network)
  proved require wish_as_planned(computers, round, network.scenario)
  claim holds_only_allowed(computers, liars, network)
  claim wish_as_planned(computers, round, network.scenario)
  claim network.next_time == now + 1 and network.scenario == old network.scenario
  claim are_in_step(computers, round, network) and are_waiting(computers, old computers, now + 1)

  inboxes = network.arrivals(now)
  spec at_start = network
  for member, inbox in inboxes {
    invariant network.adds_to(at_start) and are_in_step(computers, round, network)
    invariant are_waiting(computers, old computers, now + 1)
      and identical(computers[member..], (old computers)[member..])

    if not is_awake[member] { continue }
    spec earlier = network
    spec were = computers
    take_turn(now, member, inbox, edit computers[member], edit liars, edit network)
    prove every other in 0..computers.size {
      if other != member { is_in_step(computers[other], other, round, network) }
    } by {
      stays_in_step(were[other], other, round, earlier, network)
    }
  }

  liars.tick(now, edit network)
}

fn take_turn(
  now: Size,
  member: Member,
  inbox: [Frozen<Packet>],
  edit computer: Computer,
  edit liars: Liars,
  edit network: Network,
) {
  spec round = round_of(now)
  proved require network.next_time == now + 1 and computer.node.next_time <= now
  proved require is_in_step(computer, member, round, network)
  proved require every vote: Vote { is_in(inbox, vote) == network.brings(member, now, vote) }
  proved require every night in computer.node.wishes {
    network.scenario.may_add(member, night, round)
  }

  // It never adds a night to a proposal for an owner who has withdrawn it, and not asked again.
  claim before Network.broadcast(_, _, _, outgoing) {
    if outgoing.proposal is some(proposal) {
      every booking in proposal.log.bookings {
        (old computer).node.standing.candidate.holds(booking)
          or (booking.member == member
            and (old network).scenario.may_add(member, booking.night, round))
      }
    }
  }

  claim every night in computer.node.wishes { (old computer).node.wishes.has(night) }
  claim is_in_step(computer, member, round, network) and network.adds_to(old network)
  claim computer.last_seat == old computer.last_seat
  claim old computer.vote is none or computer.vote == old computer.vote

  // Its echoes were all on the network already, so the only new vote is its own.
  claim every vote: Vote {
    if network.has_carried(vote) and not (old network).has_carried(vote) {
      vote.voter == member and vote.round == round and computer.vote == vote.log
    }
  }

  // Nor does it make up a booking.
  claim every booking: Booking {
    if computer.node.holds(booking) or liars.holds(booking) or network.holds(booking) {
      is_held_in(inbox, booking)
        or (old computer).node.holds(booking)
        or (old liars).holds(booking)
        or (old network).holds(booking)
    }
  }

  packet = computer.tick(now, inbox)
  spec sent = packet
  liars.overhear(packet)
  if not packet.is_empty() { network.broadcast(now, member, packet) }
  prove every vote: Vote {
    if sent.carries(vote) { network.spreads(vote, now) }
  }

  proof stays_in_step(old computer, member, round, old network, network)
  prove every voter, ballot in computer.node.tally.ballots {
    is_passed_on(ballot, voter, round, network)
  }
}

fn record(computers: [Computer], scenario: Scenario) -> Round {
  proved require computers.size == scenario.honest()
  claim is_record_of(result, computers, scenario.members())

  var seats = computers.map(computer => computer.seat())
  seats.grow_by(scenario.liars(), Seat { is_liar: true })
  Round { seats }
}

fn end_round(edit computers: List<Computer>) {
  claim computers.size == old computers.size
    and every member, computer in computers { computer.is_next_after((old computers)[member]) }

  for edit computer in computers { computer.end_round() }
}
