// The simulator. It runs the nodes over the network, a round at a time, and records what they did.
import random { Rng }
import ./attendance { Attendance }
import ./audit { Breach }
import ./liars { Liars, Trick }
import ./lottery { Lottery }
import ./network { Network }
import ./nights { draw_free_night }
import ./node { Node }
import ./safety { Round, Seat }
import ./scenario { Scenario }
import ./timetable { ticks_per_round }

pub data Outcome {
  number: Size,
  round: Round,
  ticks_awake: List<Int>,  // For each honest member.
  slowest_delay: Int,
  trick: Trick,
}

pub fn Outcome.breaches(self) -> List<Breach> { audit.breaches(@round, @slowest_delay) }

pub type Village {
  scenario: Scenario,
  nodes: List<Node>,  // The honest members.
  liars: Liars,
  attendance: Attendance,
  network: Network,
  rng: Rng,
  next_round: Size = 0,
}

pub fn Village.new(scenario: Scenario) -> Village {
  var rng = random.new(scenario.seed)
  lottery = Lottery { seed: rng.next() }
  Village {
    scenario,
    nodes: List.filled_by(scenario.honest(), member => Node.new(member, scenario.members, lottery)),
    liars: Liars.new(scenario, rng.next()),
    attendance: Attendance.new(scenario, rng.next()),
    network: Network.new(scenario, rng.next()),
    rng,
  }
}

// The first call plays round 0, in which everyone only listens.
pub fn Village.play_round(edit self) -> Outcome {
  number = @next_round
  @next_round += 1
  @network.start_round()
  @liars.start_round()
  @make_wishes()

  var seats = List.filled(@nodes.size, Seat {}), ticks_awake = List.filled(@nodes.size, 0)
  for now in number * ticks_per_round..@next_round * ticks_per_round {
    @attendance.tick()
    for member, inbox in @network.arrivals(now) {
      if not @attendance.is_awake[member] { continue }
      ticks_awake[member] += 1
      packet = @nodes[member].tick(now, inbox)
      if packet.vote is some(vote) { seats[member].vote = vote.log }
      @liars.overhear(packet)
      if not packet.is_empty() { @network.broadcast(now, member, packet) }
    }

    @liars.tick(now, edit @network)
  }

  for member, node in @nodes {
    seats[member].standing = node.standing
    if ticks_awake[member] == ticks_per_round { seats[member].tally = node.tally }
  }

  seats.grow_by(@scenario.liars, Seat { is_liar: true })
  Outcome {
    number,
    round: Round { seats },
    ticks_awake,
    slowest_delay: @network.slowest,
    trick: @liars.trick,
  }
}

// Each villager wants one night at a time, which looks free on their own computer.
fn Village.make_wishes(edit self) {
  for edit node in @nodes {
    if node.wishes.is_empty() {
      node.request(draw_free_night(node.standing.decided, edit @rng))
    }
  }
}
