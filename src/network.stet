// Carries packets to the honest members, each after its own delay.
import random { Rng }
import ./bookings { Member }
import ./messages { Packet }
import ./scenario { Count, Scenario }
import ./timetable { delay_bound, ticks_per_round }

pub data Delivery { to: Member, packet: Frozen<Packet> }

// A storm splits the village in two, and holds up what's sent from one side to the other.
data Storm { is_upstream: List<Bool>, extra_delay: Size }

pub type Network {
  scenario: Scenario,
  rng: Rng,
  by_arrival: Map<Int, List<Delivery>> = Map(),
  storm: Storm? = none,
  pub readonly slowest: Int = 0,  // The longest delay of an honest node's packet in this round.
}

pub fn Network.new(scenario: Scenario, seed: u64) -> Network {
  Network { scenario, rng: random.new(seed) }
}

pub fn Network.start_round(edit self) {
  @slowest = 0
  @storm = none
  if @rng.below(100) < @scenario.storms {
    is_upstream = List.filled_by(@scenario.honest(), _ => @rng.chance(0.5))
    @storm = Storm { is_upstream, extra_delay: Size(@rng.between(delay_bound, ticks_per_round)) }
  }
}

// Sends an honest node's packet to every honest member, itself included.
pub fn Network.broadcast(edit self, now: Size, from: Member, take packet: Packet) {
  shared_packet = Frozen.of(packet)
  for to in 0..@scenario.honest() {
    var delay = @rng.between(1, @scenario.delay)
    if @storm is some(storm) and storm.is_upstream[from] != storm.is_upstream[to] {
      delay += storm.extra_delay
    }

    @slowest = max(@slowest, delay)
    @deliver_at(now + delay, Delivery { to, packet: shared_packet })
  }
}

// Liars use this directly, since they choose who hears them and when.
pub fn Network.deliver_at(edit self, time: Int, take delivery: Delivery) {
  @by_arrival.get_or_insert(time, []).push(delivery)
}

// Removes what arrives now, and returns an inbox for each honest member.
pub fn Network.arrivals(edit self, now: Size) -> List<List<Frozen<Packet>>> {
  var inboxes = List.filled(@scenario.honest(), List<Frozen<Packet>>())
  for delivery in @by_arrival.swap_remove(now) else [] {
    inboxes[delivery.to].push(delivery.packet)
  }

  inboxes
}
