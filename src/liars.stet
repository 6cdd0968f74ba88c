// The liars act as one gang. They never sleep, hear every honest packet as it's sent, and choose
// exactly who gets each of theirs and when. The one thing that they can't do is forge a signature.
import random { Rng }
import ./bookings { Booking, BookingLog, Member }
import ./messages { Packet, Proposal, Vote }
import ./network { Delivery, Network }
import ./nights { draw_free_night }
import ./scenario { Scenario }
import ./timetable { Grade, Tick, last_tick, propose_tick, round_of, tick_of, vote_tick }

// The gang plays one trick in each round.
type Trick =
  | silence    // Send nothing.
  | two_faces  // Vote for one log to some nodes, and for a rival to the rest.
  | whisper    // Vote to just one node, at any time, so that others only hear by its echo.
  | turncoat   // Vote for one log to all, and later show just one node a vote for a rival.
  | rewrite    // Propose and vote for a log that drops the latest bookings.

pub type Liars {
  pub readonly scenario: Scenario,
  rng: Rng,
  trick: Trick = :silence,
  latest: BookingLog = BookingLog.empty(),  // The last honest proposal.
  honest_votes: List<BookingLog> = [],      // Those of this round.
}

pub spec fn Liars.holds(self, booking: Booking) -> Bool {
  @latest.holds(booking) or any log in @honest_votes { log.holds(booking) }
}

// They book for an honest member only by passing on a booking that they overheard.
pub spec fn Liars.may_send(self, booking: Booking) -> Bool {
  booking.member >= @scenario.honest() or @holds(booking)
}

spec fn Liars.invents_nothing(self, network: Network, earlier: Network) -> Bool {
  every booking: Booking {
    if network.holds(booking) { earlier.holds(booking) or @may_send(booking) }
  }
}

spec fn adds_only(log: BookingLog, network: Network, earlier: Network) -> Bool {
  every booking: Booking {
    if network.holds(booking) { earlier.holds(booking) or log.holds(booking) }
  }
}

pub fn Liars.new(scenario: Scenario, seed: u64) -> Liars {
  Liars { scenario, rng: random.new(seed) }
}

pub fn Liars.start_round(edit self) {
  @trick = Trick.all[@rng.below(Trick.all.size)]
  @honest_votes.clear()
}

pub fn Liars.overhear(edit self, packet: Packet) {
  if packet.proposal is some(proposal) { @latest = proposal.log }
  if packet.vote is some(vote) { @honest_votes.push(vote.log) }
}

// Call this after the honest nodes have had their turn, so that the liars know what those sent.
pub fn Liars.tick(edit self, now: Size, edit network: Network) {
  proved require network.next_time == now + 1 and network.scenario == @scenario
  claim network.adds_no_forgery_to(old network)
  claim @invents_nothing(network, old network)

  if @scenario.liars() == 0 or @trick is :silence { return }
  if tick_of(now) == propose_tick { @propose(now, edit network) }
  if tick_of(now) == vote_tick { @vote(now, edit network) }
}

// Each liar shows two proposals. If it has the best ticket, that splits the honest vote, and the
// liars' own votes can then tip a grade one way for some nodes and the other way for the rest.
fn Liars.propose(edit self, now: Size, edit network: Network) {
  proved require network.next_time == now + 1 and network.scenario == @scenario
  claim network.adds_no_forgery_to(old network)
  claim @invents_nothing(network, old network)

  base = if @trick is :rewrite { @rewound() } else { @latest }
  for proposer in @scenario.honest()..@scenario.members() {
    invariant network.adds_no_forgery_to(old network) and @invents_nothing(network, old network)

    faces = [@with_booking(base, proposer), @with_booking(base, proposer)]
    for to in 0..@scenario.honest() {
      proposal = Proposal { round: round_of(now), proposer, log: faces[@rng.below(2)] }
      network.deliver_at(now + 1, Delivery { to, packet: Frozen.of(Packet { proposal }) })
    }
  }
}

fn Liars.vote(edit self, now: Size, edit network: Network) {
  proved require network.next_time == now + 1 and network.scenario == @scenario
  claim network.adds_no_forgery_to(old network)
  claim @invents_nothing(network, old network)

  everyone = @scenario.honest()
  fork = @with_booking(@rewound(), everyone)
  favorite = @rng.choice(@honest_votes) else @latest
  rival = @honest_votes.first_where(log => log != favorite) else fork
  victim = Size(@rng.below(everyone))
  prove every booking: Booking {
    if fork.holds(booking) or favorite.holds(booking) or rival.holds(booking) { @may_send(booking) }
  }

  for voter in everyone..@scenario.members() {
    mouth = Mouth { now, voter }
    match @trick {
      :silence => {}
      :two_faces => for to in 0..everyone {
        log = if @rng.chance(0.5) { favorite } else { rival }
        mouth.tell(edit network, to, log, @draw_arrival())
      }
      :whisper => mouth.tell(edit network, victim, favorite, @draw_arrival())
      :turncoat => {
        mouth.tell_all(edit network, favorite)
        mouth.tell(edit network, victim, rival, @draw_arrival())
      }
      :rewrite => mouth.tell_all(edit network, fork)
    }
  }
}

// One liar, at the tick of the vote.
data Mouth { now: Size, voter: Member }

fn Mouth.tell(self, edit network: Network, to: Member, log: BookingLog, arrival: Tick) {
  proved require network.next_time == @now + 1 and arrival > vote_tick
  proved require @voter >= network.scenario.honest()
  claim network.adds_no_forgery_to(old network)
  claim adds_only(log, network, old network)

  packet = Packet { vote: Vote { round: round_of(@now), voter: @voter, log } }
  network.deliver_at(@now - vote_tick + arrival, Delivery { to, packet: Frozen.of(packet) })
}

fn Mouth.tell_all(self, edit network: Network, log: BookingLog) {
  proved require network.next_time == @now + 1 and @voter >= network.scenario.honest()
  claim network.adds_no_forgery_to(old network)
  claim adds_only(log, network, old network)

  for to in 0..network.scenario.honest() { @tell(edit network, to, log, vote_tick + 1) }
}

// Half of these fall right on a grade's deadline, where echoes have the least time.
fn Liars.draw_arrival(edit self) -> Tick {
  if @rng.chance(0.5) { return @rng.between(vote_tick + 1, last_tick) }
  grade = Grade.all[@rng.below(Grade.all.size)]
  if @rng.chance(0.5) { grade.votes_by } else { grade.taken_at }
}

// Going back two bookings usually drops one that has been decided.
fn Liars.rewound(self) -> BookingLog { @latest.prefix(max(@latest.size() - 2, 0)) }

fn Liars.with_booking(edit self, take log: BookingLog, member: Member) -> BookingLog {
  claim every booking in result.bookings { booking.member == member or (old log).holds(booking) }

  log.book(Booking { member, night: draw_free_night(log, edit @rng) })
  log
}
