// The rules that an honest node follows. It knows nothing of the simulator, or of who else is
// awake.
import ./bookings { Booking, Member }
import ./lottery { Lottery }
import ./messages { Packet, Proposal, Vote }
import ./standing { Standing }
import ./tally { Tally }
import ./timetable { Tick, last_tick, propose_tick, round_of, tick_of, ticks_per_round, vote_tick }

// Nobody can have listened through a round before round 0, so voting starts after it.
pub const first_voting_round = 1

pub type Node {
  pub readonly member: Member,
  lottery: Lottery,
  pub readonly wishes: List<Size> = [],  // The nights that its owner is waiting to book.
  pub readonly standing: Standing,
  // The latest round in which it was awake, which the next two are from.
  pub readonly round: Size = 0,
  proposals: Map<Member, Proposal> = Map(),
  pub readonly tally: Tally,
  pub readonly awake_since: Size = 0,
  pub readonly next_time: Size = 0,
  pub readonly times_awake: ProofOnly<List<Int>> = proof_only([]),
}
  claim every time in @awake_since..@next_time { @times_awake.has(time) }

pub fn Node.new(member: Member, members: Size, lottery: Lottery) -> Node {
  Node { member, lottery, standing: Standing.new(), tally: Tally.new(members) }
}

// The node proposes this night until it's decided who has it.
pub fn Node.request(edit self, night: Size) { @wishes.push_unique(night) }

// Runs the node for one tick, and returns what it sends to every member, itself included. A
// sleeping node isn't called, and loses its mail. It finds out that it slept from the gap in `now`.
pub fn Node.tick(edit self, now: Size, inbox: [Frozen<Packet>]) -> Packet {
  require now >= @next_time
  claim @times_awake == old @times_awake + [now]
  claim @awake_since == if now == old @next_time { old @awake_since } else { now }

  // It never votes unless it has been awake at every tick since the round before this one began.
  claim if result.vote is not none {
    every time in (now / ticks_per_round - 1) * ticks_per_round..=now { @times_awake.has(time) }
  }

  // If it has been, it does vote, at one tick of the round and for a log that extends its lock.
  claim (result.vote is not none)
    == (now % ticks_per_round == vote_tick and @awake_since <= now - vote_tick - ticks_per_round)
  claim if result.vote is some(vote) {
    vote.voter == old @member and vote.round == round_of(now) and vote.log.extends(@standing.lock)
  }

  // A node that's still listening doesn't propose either.
  claim if result.proposal is not none { @awake_since <= now - ticks_per_round }

  // Its logs change only at the end of a round that it heard all of, and by that round's tally.
  claim if now % ticks_per_round == last_tick and @awake_since <= now - last_tick {
    @standing == (old @standing).after(@tally)
  } else {
    @standing == old @standing
  }

  @note_time(now)
  tick = tick_of(now)
  var outbox = Packet { echoes: @read(inbox, tick) }
  if tick == propose_tick and @may_take_part() { outbox.proposal = @propose() }
  if tick == vote_tick and @may_take_part() { outbox.vote = @vote() }
  if tick == last_tick and @is_awake_since_round(@round) { @close_round() }
  outbox
}

fn Node.note_time(edit self, now: Size) {
  if now != @next_time { @awake_since = now }
  @next_time = now + 1
  @times_awake = proof_only(@times_awake + [now])
  if round_of(now) != @round {
    @round = round_of(now)
    @proposals.clear()
    @tally = Tally.new(@tally.ballots.size)
  }
}

// Whether it has missed no tick since `round` began.
fn Node.is_awake_since_round(self, round: Int) -> Bool { @awake_since <= round * ticks_per_round }

// Only a node that heard all of the last round holds a lock that protects what was decided in it.
fn Node.may_take_part(self) -> Bool { @is_awake_since_round(@round - 1) }

// Returns the votes that were news, which have to be echoed.
fn Node.read(edit self, inbox: [Frozen<Packet>], tick: Tick) -> List<Vote> {
  var news = List<Vote>()
  for packet in inbox {
    if packet.proposal is some(proposal) { @consider(proposal) }
    if packet.vote is some(vote) and @hear(vote, tick) { news.push(vote) }
    for vote in packet.echoes {
      if @hear(vote, tick) { news.push(vote) }
    }
  }

  news
}

// A liar can show different proposals to different voters. That can only waste the round, so the
// node just keeps each member's first.
fn Node.consider(edit self, proposal: Proposal) {
  if @is_current(proposal.round, proposal.proposer) and not @proposals.has(proposal.proposer) {
    @proposals[proposal.proposer] = proposal
  }
}

fn Node.hear(edit self, vote: Vote, tick: Tick) -> Bool {
  @is_current(vote.round, vote.voter) and @tally.hear(vote.voter, vote.log, tick)
}

fn Node.is_current(self, round: Size, sender: Member) -> Bool {
  round == @round and round >= first_voting_round and sender < @tally.ballots.size
}

fn Node.propose(self) -> Proposal {
  var log = @standing.candidate
  for night in @wishes { log.book(Booking { member: @member, night }) }
  Proposal { round: @round, proposer: @member, log }
}

// Backs the best ticket among the proposals that extend its lock, or else the lock itself.
fn Node.vote(self) -> Vote {
  safe = @proposals.values().filter(proposal => proposal.log.extends(@standing.lock))
  best = safe.max_by(proposal => @lottery.ticket(@round, proposal.proposer))
  Vote { round: @round, voter: @member, log: best?.log else @standing.lock }
}

fn Node.close_round(edit self) {
  @standing = @standing.after(@tally)
  @wishes.retain(night => not @standing.decided.is_booked(night))
}
