// The simulator. It runs the nodes over the network, a round at a time, and records what they did.
import random { Rng }
import ./attendance { Attendance }
import ./audit { Breach }
import ./computer { Computer }
import ./liars { Liars, Trick }
import ./lottery { Lottery }
import ./network { Network }
import ./nights { draw_free_night }
import ./safety { Round, Seat }
import ./scenario { Scenario }
import ./timetable { ticks_per_round }

pub data Outcome {
  number: Size,
  round: Round,
  ticks_awake: List<Int>,  // For each honest member.
  slowest_delay: Int,
  trick: Trick,
}

pub fn Outcome.breaches(self) -> List<Breach> { audit.breaches(@round, @slowest_delay) }

pub type Village {
  scenario: Scenario,
  computers: List<Computer>,  // The honest members.
  liars: Liars,
  attendance: Attendance,
  network: Network,
  rng: Rng,
  next_round: Size = 0,
  pub readonly history: ProofOnly<List<Outcome>> = proof_only([]),  // Every round so far.
}
  // The run starts with nothing decided, and in each round every honest member keeps the rules.
  claim if @history.first() is some(first) {
    every seat in first.round.seats { seat.standing.decided.size() == 0 }
  }
  claim every at in 1..@history.size { @history[at].round.follows(@history[at - 1].round) }

  claim @network.scenario == @scenario and @liars.scenario == @scenario
  claim @network.next_time == @next_round * ticks_per_round
  claim @history.size == @next_round and @computers.size == @scenario.honest()
  claim every computer in @computers {
    computer.round == @next_round and computer.node.next_time <= computer.start()
  }
  claim if @history.last() is some(last) {
    last.round.seats.size == @scenario.members and every member, seat in last.round.seats {
      seat
        == if member < @computers.size {
          @computers[member].last_seat
        } else {
          Seat { is_liar: true }
        }
    }
  }

pub fn Village.new(scenario: Scenario) -> Village {
  var rng = random.new(scenario.seed)
  lottery = Lottery { seed: rng.next() }
  Village {
    scenario,
    computers: List.filled_by(
      scenario.honest(),
      member => Computer.new(member, scenario.members, lottery),
    ),
    liars: Liars.new(scenario, rng.next()),
    attendance: Attendance.new(scenario, rng.next()),
    network: Network.new(scenario, rng.next()),
    rng,
  }
}

// The first call plays round 0, in which everyone only listens.
pub fn Village.play_round(edit self) -> Outcome {
  claim @history == old @history + [result] and result.number == old @history.size

  @make_wishes()
  number = @next_round
  @next_round += 1
  @network.start_round()
  @liars.start_round()

  spec before = @computers
  for now in number * ticks_per_round..@next_round * ticks_per_round {
    invariant @network.next_time == now and @network.scenario == @scenario
    invariant @computers.size == before.size and every member, computer in @computers {
      computer.round == number
        and computer.node.next_time <= now
        and computer.last_seat == before[member].last_seat
    }

    @attendance.tick()
    for member, inbox in @network.arrivals(now) {
      invariant @network.next_time == now + 1 and @network.scenario == @scenario
      invariant @computers.size == before.size and every other, computer in @computers {
        computer.round == number
          and computer.node.next_time <= now + (if other < member { 1 } else { 0 })
          and computer.last_seat == before[other].last_seat
      }

      if not @attendance.is_awake[member] { continue }
      packet = @computers[member].tick(now, inbox)
      @liars.overhear(packet)
      if not packet.is_empty() { @network.broadcast(now, member, packet) }
    }

    @liars.tick(now, edit @network)
  }

  outcome = Outcome {
    number,
    round: record(@computers, @scenario.liars),
    ticks_awake: @computers.map(computer => computer.ticks_awake),
    slowest_delay: @network.slowest,
    trick: @liars.trick,
  }

  spec played = @computers
  for member, edit computer in @computers {
    invariant @computers.size == played.size and identical(@computers[member..], played[member..])
    invariant every done in 0..member {
      @computers[done].round == number + 1
        and @computers[done].last_seat == played[done].seat()
        and @computers[done].node.next_time <= @computers[done].start()
    }

    computer.end_round()
  }

  @history = proof_only(@history + [outcome])
  outcome
}

fn record(computers: [Computer], liars: Size) -> Round {
  var seats = computers.map(computer => computer.seat())
  seats.grow_by(liars, Seat { is_liar: true })
  Round { seats }
}

// Each villager wants one night at a time, which looks free on their own computer.
fn Village.make_wishes(edit self) {
  for edit computer in @computers {
    if computer.node.wishes.is_empty() {
      computer.request(draw_free_night(computer.node.standing.decided, edit @rng))
    }
  }
}
