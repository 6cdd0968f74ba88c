// The rules that an honest node follows. It knows nothing of the simulator, or of who else is
// awake.
import ./bookings { Booking, BookingLog, Member }
import ./hearing { are_gains_echoed, counts_at, is_news, is_tallied }
import ./lottery { Lottery }
import ./messages { Packet, Proposal, Vote, is_held_in, is_in }
import ./standing { Standing }
import ./tally { Ballot, Tally, supports }
import ./timetable {
  Grade, Tick, first_voting_round, last_tick, propose_tick, round_of, tick_of, ticks_per_round,
  vote_tick,
}

// What a node was handed at one tick.
pub spec data Mail { time: Size, inbox: List<Frozen<Packet>> }

pub type Node {
  pub readonly member: Member,
  lottery: Lottery,
  pub readonly wishes: List<Size> = [],  // The nights that its owner is waiting to book.
  pub readonly standing: Standing,
  // The latest round in which it was awake, which the next two are from.
  pub readonly round: Size = 0,
  proposals: Map<Member, Proposal> = Map(),
  pub readonly tally: Tally,
  pub readonly awake_since: Size = 0,
  pub readonly next_time: Size = 0,
  pub readonly times_awake: ProofOnly<List<Int>> = proof_only([]),
  pub readonly mail: ProofOnly<List<Mail>> = proof_only([]),
}
  claim every night in @wishes { not @standing.decided.is_booked(night) }
  claim every time in @awake_since..@next_time { @times_awake.has(time) }
  claim @round == max(@next_time - 1, 0) / ticks_per_round
  claim every mail in @mail { mail.time < @next_time }
  claim every ballot in @tally.ballots {
    is_dated_before(ballot, @next_time - @round * ticks_per_round)
  }

  claim if @round < first_voting_round {
    every ballot in @tally.ballots { ballot is none }
  }

  // Its tally holds every vote that it has received in this round.
  claim every mail in @mail {
    every vote: Vote {
      if round_of(mail.time) == @round and is_in(mail.inbox, vote) {
        is_tallied(vote, mail.time, @tally.ballots)
      }
    }
  }

spec fn is_dated_before(ballot: Ballot?, tick: Int) -> Bool {
  heard = ballot else return true
  heard.heard_at <= (heard.caught_at else heard.heard_at) < tick
}

// The ballots that a tick at `now` starts from. Each round starts with blank ones.
pub spec fn Node.ballots_before(self, now: Size) -> [Ballot?] {
  if round_of(now) == @round { @tally.ballots } else { @tally.ballots.map(_ => none) }
}

// Whether a vote that counts in this round had reached the node by `tick`.
pub spec fn Node.has_received(self, vote: Vote, tick: Tick) -> Bool {
  any mail in @mail {
    round_of(mail.time) == @round
      and tick_of(mail.time) <= tick
      and is_in(mail.inbox, vote)
      and counts_at(vote, mail.time, @tally.ballots.size)
  }
}

// Whether the booking is one of its wishes, or is in any log that it keeps.
pub spec fn Node.holds(self, booking: Booking) -> Bool {
  (booking.member == @member and @wishes.has(booking.night))
    or @standing.candidate.holds(booking)
    or @tally.holds(booking)
    or any _, proposal in @proposals { proposal.log.holds(booking) }
}

// A proposal holds only the bookings of the node's candidate, and its own wishes.
pub spec fn Node.may_put_in_proposal(self, booking: Booking) -> Bool {
  @standing.candidate.holds(booking) or (booking.member == @member and @wishes.has(booking.night))
}

// A voter caught backing two proposals supports neither, nor any other, in each grade that a node
// takes once both votes have reached it. They can come in any packets, together or apart.
pub proof fn two_votes_support_nothing(node: Node, a: Vote, b: Vote, grade: Grade) {
  require a.voter == b.voter, a.log != b.log
  require node.has_received(a, grade.taken_at), node.has_received(b, grade.taken_at)
  claim every log: BookingLog { not supports(node.tally.ballots[a.voter], grade, log) }
}

pub fn Node.new(member: Member, members: Size, lottery: Lottery) -> Node {
  Node { member, lottery, standing: Standing.new(), tally: Tally.new(members) }
}

// The node proposes this night until it's decided who has it, or the wish is dropped.
pub fn Node.add_wish(edit self, night: Size) {
  if not @standing.decided.is_booked(night) { @wishes.push_unique(night) }
}

// The node adds this night to no more proposals. Its logs stay as they are, since others may have
// decided a booking that it has already proposed.
pub fn Node.drop_wish(edit self, night: Size) { @wishes.retain(wish => wish != night) }

// Runs the node for one tick, and returns what it sends to every member, itself included. A
// sleeping node isn't called, and loses its mail. It finds out that it slept from the gap in `now`.
pub fn Node.tick(edit self, now: Size, inbox: [Frozen<Packet>]) -> Packet {
  require now >= @next_time
  claim @times_awake == old @times_awake + [now]
  claim @awake_since == if now == old @next_time { old @awake_since } else { now }

  // It never votes unless it has been awake at every tick since the round before this one began.
  claim if result.vote is not none {
    every time in (now / ticks_per_round - 1) * ticks_per_round..=now { @times_awake.has(time) }
  }

  // If it has been, it does vote, at one tick of the round and for a log that extends its lock.
  claim (result.vote is not none)
    == (now % ticks_per_round == vote_tick and @awake_since <= now - vote_tick - ticks_per_round)
  claim if result.vote is some(vote) {
    vote.voter == old @member and vote.round == round_of(now) and vote.log.extends(@standing.lock)
  }

  // A node that's still listening doesn't propose either.
  claim if result.proposal is not none { @awake_since <= now - ticks_per_round }

  // Nor does one that wants no night, since winning the lottery would waste the round, unless
  // others may have missed what it decided.
  spec has_cause = (old @standing).is_unheeded
    or any night in old @wishes { not (old @standing).decided.is_booked(night) }
  claim if result.proposal is not none { has_cause }

  // In either case it does propose, and passes on all that it has decided.
  claim if now % ticks_per_round == propose_tick
      and @awake_since <= now - ticks_per_round
      and has_cause {
    result.proposal is some(proposal) and proposal.log.extends((old @standing).decided)
  }

  // All that a proposal adds to its candidate is its own wishes, and no tick gives it a new one.
  claim if result.proposal is some(proposal) {
    every booking in proposal.log.bookings { (old self).may_put_in_proposal(booking) }
  }

  claim every night in @wishes { (old @wishes).has(night) }

  // Its logs change only at the end of a round that it heard all of, and by that round's tally.
  claim if now % ticks_per_round == last_tick and @awake_since <= now - last_tick {
    @standing == (old @standing).after(@tally)
  } else {
    @standing == old @standing
  }

  // Every vote that counts goes in its tally, however the inbox was packed.
  claim @mail == old @mail + [Mail { time: now, inbox }]
  claim every vote: Vote {
    if is_in(inbox, vote) { is_tallied(vote, now, @tally.ballots) }
  }

  // It echoes all that its tally gained. It echoes only news, and makes up no vote.
  spec before = (old self).ballots_before(now)
  claim are_gains_echoed(before, @tally.ballots, now, result.echoes)
  claim every echo in result.echoes { is_in(inbox, echo) and is_news(echo, now, before) }

  // It makes up no booking, other than those of its own wishes.
  claim every booking: Booking {
    if @holds(booking) or result.holds(booking) {
      (old self).holds(booking) or is_held_in(inbox, booking)
    }
  }

  @note_time(now)
  tick = tick_of(now)
  var outbox = Packet { echoes: @read(inbox, now) }
  @mail = proof_only(@mail + [Mail { time: now, inbox }])
  if tick == propose_tick and @may_take_part() and @has_cause_to_propose() {
    outbox.proposal = @propose()
  }

  if tick == vote_tick and @may_take_part() { outbox.vote = @vote() }
  if tick == last_tick and @is_awake_since_round(@round) { @close_round() }
  outbox
}

fn Node.note_time(edit self, now: Size) {
  proved require now >= @next_time

  if now != @next_time { @awake_since = now }
  @next_time = now + 1
  @times_awake = proof_only(@times_awake + [now])
  if round_of(now) != @round {
    @round = round_of(now)
    @proposals.clear()
    @tally = Tally.new(@tally.ballots.size)
  }
}

// Whether it has missed no tick since `round` began.
fn Node.is_awake_since_round(self, round: Int) -> Bool { @awake_since <= round * ticks_per_round }

// Only a node that heard all of the last round holds a lock that protects what was decided in it.
fn Node.may_take_part(self) -> Bool { @is_awake_since_round(@round - 1) }

// A node can't vote for a log that leaves out what it has decided. If half of the voters missed
// that, every round is a tie until someone who holds it proposes it.
fn Node.has_cause_to_propose(self) -> Bool { not @wishes.is_empty() or @standing.is_unheeded }

// Returns the votes that were news, which have to be echoed.
fn Node.read(edit self, inbox: [Frozen<Packet>], now: Size) -> List<Vote> {
  proved require @next_time == now + 1
  spec before = old @tally.ballots
  claim every vote: Vote {
    if is_in(inbox, vote) { is_tallied(vote, now, @tally.ballots) }
  }

  claim are_gains_echoed(before, @tally.ballots, now, result)
  claim every echo in result { is_in(inbox, echo) and is_news(echo, now, before) }
  claim every booking: Booking {
    if @holds(booking) { (old self).holds(booking) or is_held_in(inbox, booking) }
  }

  var news = List<Vote>()
  for at, packet in inbox {
    invariant every vote: Vote {
      if is_in(inbox[..at], vote) { is_tallied(vote, now, @tally.ballots) }
    }

    invariant are_gains_echoed(before, @tally.ballots, now, news)

    if packet.proposal is some(proposal) { @consider(proposal) }
    if packet.vote is some(vote) and @hear(vote, now) { news.push(vote) }
    for done, vote in packet.echoes {
      invariant every seen: Vote {
        if is_in(inbox[..at], seen) or packet.vote == seen or packet.echoes[..done].has(seen) {
          is_tallied(seen, now, @tally.ballots)
        }
      }

      invariant are_gains_echoed(before, @tally.ballots, now, news)
      invariant every echo in news { is_in(inbox, echo) and is_news(echo, now, before) }

      if @hear(vote, now) { news.push(vote) }
    }
  }

  news
}

// A liar can show different proposals to different voters. That can only waste the round, so the
// node just keeps each member's first.
fn Node.consider(edit self, proposal: Proposal) {
  if @is_current(proposal.round, proposal.proposer) and not @proposals.has(proposal.proposer) {
    @proposals[proposal.proposer] = proposal
  }
}

fn Node.hear(edit self, vote: Vote, now: Size) -> Bool {
  proved require @next_time == now + 1

  @is_current(vote.round, vote.voter) and @tally.hear(vote.voter, vote.log, tick_of(now))
}

fn Node.is_current(self, round: Size, sender: Member) -> Bool {
  round == @round and round >= first_voting_round and sender < @tally.ballots.size
}

fn Node.propose(self) -> Proposal {
  claim every booking in result.log.bookings { @may_put_in_proposal(booking) }

  var log = @standing.candidate
  for night in @wishes { log.book(Booking { member: @member, night }) }
  Proposal { round: @round, proposer: @member, log }
}

// Backs the best ticket among the proposals that extend its lock, or else the lock itself.
fn Node.vote(self) -> Vote {
  claim every booking in result.log.bookings { @holds(booking) }

  safe = @proposals.values().filter(proposal => proposal.log.extends(@standing.lock))
  best = safe.max_by(proposal => @lottery.ticket(@round, proposal.proposer))
  Vote { round: @round, voter: @member, log: best?.log else @standing.lock }
}

fn Node.close_round(edit self) {
  @standing = @standing.after(@tally)
  @wishes.retain(night => not @standing.decided.is_booked(night))
}
