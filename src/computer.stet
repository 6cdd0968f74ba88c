// An honest member's computer: its node, and what the simulator saw that do in the current round.
// Whenever it sleeps and whatever it's sent, it keeps the rules that the proof of agreement needs.
import ./bookings { BookingLog, Member }
import ./lottery { Lottery }
import ./messages { Packet }
import ./node { Node }
import ./round { Seat, keeps_rules }
import ./timetable { round_of, ticks_per_round, vote_tick }

pub type Computer {
  pub readonly node: Node,
  pub readonly round: Size = 0,
  pub readonly ticks_awake: Int = 0,
  pub readonly vote: BookingLog? = none,
  pub readonly last_seat: ProofOnly<Seat>,  // What it did in the round before.
}
  // The node's own idea of when it was awake agrees with the count that's kept here.
  claim @node.awake_since <= @node.next_time <= @start() + ticks_per_round
  claim 0 <= @ticks_awake <= max(@node.next_time - @start(), 0)
  claim if @node.next_time > @start() {
    (@ticks_awake == @node.next_time - @start()) == (@node.awake_since <= @start())
  }
  claim if @node.awake_since <= @start() - ticks_per_round and @node.next_time >= @start() {
    @last_seat.tally is not none
  }

  // These add up to `keeps_rules`.
  claim if @vote is some(log) {
    @node.next_time > @start() + vote_tick
      and @last_seat.tally is not none
      and log.extends(@last_seat.standing.lock)
  }
  claim @node.standing
    == if @has_listened() { @last_seat.standing.after(@node.tally) } else { @last_seat.standing }
  claim if @round == 0 { @node.standing.decided.size() == 0 }

// The time at which the current round began.
pub spec fn Computer.start(self) -> Int { @round * ticks_per_round }

pub fn Computer.has_listened(self) -> Bool { @ticks_awake == ticks_per_round }

pub fn Computer.new(member: Member, members: Size, lottery: Lottery) -> Computer {
  Computer { node: Node.new(member, members, lottery), last_seat: proof_only(Seat {}) }
}

pub fn Computer.add_wish(edit self, night: Size) { @node.add_wish(night) }

pub fn Computer.drop_wish(edit self, night: Size) { @node.drop_wish(night) }

// It's only called at the ticks when the computer is on.
pub fn Computer.tick(edit self, now: Size, inbox: [Frozen<Packet>]) -> Packet {
  proved require round_of(now) == @round and now >= @node.next_time

  // If it wants no night, it only proposes when the round before left it unheeded.
  claim if result.proposal is not none and (old @node).wishes.is_empty() {
    @last_seat.standing.is_unheeded
  }

  @ticks_awake += 1
  packet = @node.tick(now, inbox)
  if packet.vote is some(vote) { @vote = vote.log }
  packet
}

pub fn Computer.seat(self) -> Seat {
  claim keeps_rules(@last_seat, result)

  Seat {
    vote: @vote,
    tally: if @has_listened() { @node.tally } else { none },
    standing: @node.standing,
  }
}

// This is `ended`, with a fresh record for the next round.
pub spec fn Computer.is_next_after(self, ended: Computer) -> Bool {
  identical(@node, ended.node)
    and @last_seat == ended.seat()
    and @round == ended.round + 1
    and @vote is none
}

pub fn Computer.end_round(edit self) {
  claim @is_next_after(old self)

  @last_seat = proof_only(@seat())
  @round += 1
  @ticks_awake = 0
  @vote = none
}
