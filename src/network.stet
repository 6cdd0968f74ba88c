// Carries packets to the honest members, each after its own delay.
import random { Rng }
import ./bookings { Booking, Member }
import ./messages { Packet, Vote, is_held_in, is_in }
import ./scenario { Count, Scenario }
import ./timetable { delay_bound, ticks_per_round }

pub data Delivery { to: Member, packet: Frozen<Packet> }

pub spec data Posting { time: Int, delivery: Delivery }

// A storm splits the honest members in half, and holds up what's sent from one side to the other.
data Storm { is_upstream: List<Bool>, extra_delay: Size }

pub type Network {
  pub readonly scenario: Scenario,
  rng: Rng,
  by_arrival: Map<Int, List<Delivery>> = Map(),
  storm: Storm? = none,
  pub readonly slowest: Int = 0,  // The longest delay of an honest node's packet in this round.
  pub readonly next_time: ProofOnly<Int> = proof_only(0),  // Earlier arrivals have been collected.
  posted: ProofOnly<List<Posting>> = proof_only([]),  // All that was ever sent.
}
  // Until its time comes, no vote is lost, moved or made up.
  claim every time: Int {
    every to: Member {
      every vote: Vote {
        if time >= @next_time {
          @brings(to, time, vote) == is_among(@by_arrival.get(time) else [], to, vote)
        }
      }
    }
  }

spec fn is_among(deliveries: [Delivery], to: Member, vote: Vote) -> Bool {
  any delivery in deliveries { delivery.to == to and delivery.packet.carries(vote) }
}

// Whether the vote arrives at that member at that time, be it past or future.
pub spec fn Network.brings(self, to: Member, time: Int, vote: Vote) -> Bool {
  any posting in @posted {
    posting.time == time and posting.delivery.to == to and posting.delivery.packet.carries(vote)
  }
}

// Whether the vote has ever been sent to anyone.
pub spec fn Network.has_carried(self, vote: Vote) -> Bool {
  any posting in @posted { posting.delivery.packet.carries(vote) }
}

// Whether the booking is in any packet that's on its way.
pub spec fn Network.holds(self, booking: Booking) -> Bool {
  any _, deliveries in @by_arrival {
    any delivery in deliveries { delivery.packet.holds(booking) }
  }
}

// A vote that was sent then reaches every honest member within the bound, or else the round is
// going to be marked.
pub spec fn Network.spreads(self, vote: Vote, sent: Int) -> Bool {
  @slowest > delay_bound or every to in 0..@scenario.honest() {
    any time in sent + 1..=sent + delay_bound { @brings(to, time, vote) }
  }
}

// This is `earlier` with more sent: nothing was taken back, and the past wasn't changed.
pub spec fn Network.adds_to(self, earlier: Network) -> Bool {
  @scenario == earlier.scenario
    and @next_time == earlier.next_time
    and @slowest >= earlier.slowest
    and earlier.posted.is_prefix_of(@posted)
    and every at in earlier.posted.size..@posted.size { @posted[at].time >= @next_time }
}

// The liars can send anything to anyone, but an honest member's vote they can only pass on.
// Their delays mark no round.
pub spec fn Network.adds_no_forgery_to(self, earlier: Network) -> Bool {
  @adds_to(earlier) and @slowest == earlier.slowest and every vote: Vote {
    if @has_carried(vote) {
      earlier.has_carried(vote) or vote.voter >= @scenario.honest()
    }
  }
}

pub fn Network.new(scenario: Scenario, seed: u64) -> Network {
  Network { scenario, rng: random.new(seed) }
}

pub fn Network.start_round(edit self) {
  @slowest = 0
  @storm = none
  if @rng.below(100) < @scenario.storms {
    var is_upstream = List.filled_by(@scenario.honest(), member => member % 2 == 0)
    @rng.shuffle(edit is_upstream)
    @storm = Storm { is_upstream, extra_delay: Size(@rng.between(delay_bound, ticks_per_round)) }
  }
}

// Sends an honest node's packet to every honest member, itself included.
pub fn Network.broadcast(edit self, now: Size, from: Member, take packet: Packet) {
  proved require now + 1 >= @next_time
  claim @adds_to(old self)

  // Every honest member is sent it, and a delay over the bound is never missed.
  claim every vote: Vote {
    if (old packet).carries(vote) { @spreads(vote, now) }
  }

  // That goes for any packet, even one that holds only a proposal.
  claim @posted.size == old @posted.size + @scenario.honest()
  claim every to, posting in @posted[old @posted.size..] {
    posting.delivery == Delivery { to, packet: Frozen.of(old packet) }
      and now < posting.time <= now + @slowest
  }

  claim every vote: Vote {
    if @has_carried(vote) { (old self).has_carried(vote) or (old packet).carries(vote) }
  }

  claim every booking: Booking {
    if @holds(booking) { (old self).holds(booking) or (old packet).holds(booking) }
  }

  shared_packet = Frozen.of(packet)
  for to in 0..@scenario.honest() {
    invariant every vote: Vote {
      if shared_packet.carries(vote) and @slowest <= delay_bound {
        every done in 0..to {
          any time in now + 1..=now + delay_bound { @brings(done, time, vote) }
        }
      }
    }

    var delay = @rng.between(1, @scenario.delay)
    if @storm is some(storm) and storm.is_upstream[from] != storm.is_upstream[to] {
      delay += storm.extra_delay
    }

    @slowest = max(@slowest, delay)
    @deliver_at(now + delay, Delivery { to, packet: shared_packet })
  }
}

// Liars use this directly, since they choose who hears them and when.
pub fn Network.deliver_at(edit self, time: Int, take delivery: Delivery) {
  proved require time >= @next_time
  claim @posted == old @posted + [Posting { time, delivery: old delivery }]
  claim every booking: Booking {
    if @holds(booking) {
      (old self).holds(booking) or (old delivery).packet.holds(booking)
    }
  }

  @posted = proof_only(@posted + [Posting { time, delivery }])
  @by_arrival.get_or_insert(time, []).push(delivery)
}

// Removes what arrives now, and returns an inbox for each honest member.
pub fn Network.arrivals(edit self, now: Size) -> List<List<Frozen<Packet>>> {
  proved require now == @next_time
  claim @next_time == now + 1 and result.size == @scenario.honest()
  claim every to, inbox in result {
    every vote: Vote { is_in(inbox, vote) == @brings(to, now, vote) }
  }

  claim every booking: Booking {
    if @holds(booking) or result.any(inbox => is_held_in(inbox, booking)) {
      (old self).holds(booking)
    }
  }

  var inboxes = List.filled(@scenario.honest(), List<Frozen<Packet>>())
  due = @by_arrival.swap_remove(now) else []
  @next_time = proof_only(now + 1)
  for at, delivery in due {
    invariant inboxes.size == @scenario.honest()
    invariant every to, inbox in inboxes {
      every vote: Vote { is_in(inbox, vote) == is_among(due[..at], to, vote) }
    }

    inboxes[delivery.to].push(delivery.packet)
  }

  inboxes
}
