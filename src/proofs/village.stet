// Why a round with no late message is timely. A node sends everyone all that it tallies, a listener
// tallies all that it's sent, and nothing that's sent is forged.
part of village

// What holds of each computer all through a round.
spec fn is_in_step(computer: Computer, member: Member, round: Size, network: Network) -> Bool {
  computer.round == round
    and computer.node.member == member
    and computer.node.tally.ballots.size == network.scenario.members()
    and computer.node.next_time <= network.next_time
    and has_heard_all(computer, network)
    and has_told_all(computer, network)
}

// If it hasn't slept in this round, it has tallied every vote that has reached it.
spec fn has_heard_all(computer: Computer, network: Network) -> Bool {
  node = computer.node
  node.awake_since > computer.start() or every time in computer.start()..node.next_time {
    every vote: Vote {
      if network.brings(node.member, time, vote) {
        is_tallied(vote, Size(time), node.tally.ballots)
      }
    }
  }
}

// It has sent everyone its vote, and an echo of all that's in its tally.
spec fn has_told_all(computer: Computer, network: Network) -> Bool {
  node = computer.node
  has_sent_vote = if computer.vote is some(log) {
    network.spreads(
      Vote { round: computer.round, voter: node.member, log },
      computer.start() + vote_tick,
    )
  } else {
    true
  }

  has_sent_vote
    and (node.next_time <= computer.start() or every voter, ballot in node.tally.ballots {
      is_passed_on(ballot, voter, computer.round, network)
    })
}

spec fn is_passed_on(ballot: Ballot?, voter: Member, round: Size, network: Network) -> Bool {
  heard = ballot else return true
  start = round * ticks_per_round
  has_first = network.spreads(Vote { round, voter, log: heard.log }, start + heard.heard_at)
  caught_at = heard.caught_at else return has_first
  has_first and any log: BookingLog {
    log != heard.log and network.spreads(Vote { round, voter, log }, start + caught_at)
  }
}

// Any vote in an honest member's name is from an earlier round, or is the one that it cast in this.
spec fn has_no_forgery(network: Network, computers: [Computer], round: Size) -> Bool {
  every vote: Vote {
    if network.has_carried(vote) and vote.voter < computers.size and vote.round >= round {
      vote.round == round and computers[vote.voter].vote == vote.log
    }
  }
}

spec fn are_in_step(computers: [Computer], round: Size, network: Network) -> Bool {
  computers.size == network.scenario.honest()
    and has_no_forgery(network, computers, round)
    and every member, computer in computers { is_in_step(computer, member, round, network) }
}

proof fn stays_in_step(
  computer: Computer,
  member: Member,
  round: Size,
  earlier: Network,
  later: Network,
) {
  require is_in_step(computer, member, round, earlier), later.adds_to(earlier)
  claim is_in_step(computer, member, round, later)
}

// A listener has tallied a vote within the bound of when it was sent, unless the round was over.
proof fn listener_hears(
  listener: Computer,
  member: Member,
  network: Network,
  vote: Vote,
  sent: Tick,
) {
  require is_in_step(listener, member, vote.round, network), listener.has_listened()
  require member < network.scenario.honest(),
    vote.voter < network.scenario.members(),
    vote.round >= 1
  require network.slowest <= delay_bound, network.spreads(vote, listener.start() + sent)
  claim if sent + delay_bound <= last_tick {
    accounts_for(listener.node.tally.ballots[vote.voter], vote.log, sent + delay_bound)
  }
}

proof fn hears_honest_vote(
  computers: [Computer],
  round: Size,
  network: Network,
  listener: Member,
  voter: Member,
) {
  require are_in_step(computers, round, network), round >= 1, network.slowest <= delay_bound
  require listener < computers.size, voter < computers.size, computers[listener].has_listened()
  claim is_faithful(computers[listener].node.tally.ballots[voter], computers[voter].vote)

  prove is_passed_on(computers[listener].node.tally.ballots[voter], voter, round, network)

  if computers[voter].vote is some(log) {
    listener_hears(computers[listener], listener, network, Vote { round, voter, log }, vote_tick)
  }
}

proof fn hears_echo(
  computers: [Computer],
  round: Size,
  network: Network,
  listener: Member,
  source: Member,
  voter: Member,
) {
  require are_in_step(computers, round, network), round >= 1, network.slowest <= delay_bound
  require listener < computers.size, source < computers.size, voter < network.scenario.members()
  require computers[listener].has_listened(), computers[source].has_listened()
  claim is_echoed(
    computers[listener].node.tally.ballots[voter],
    computers[source].node.tally.ballots[voter],
  )

  prove is_passed_on(computers[source].node.tally.ballots[voter], voter, round, network)

  if computers[source].node.tally.ballots[voter] is some(first) {
    listener_hears(
      computers[listener],
      listener,
      network,
      Vote { round, voter, log: first.log },
      first.heard_at,
    )
    if first.caught_at is some(caught_at) {
      prove every log: BookingLog {
        if network.spreads(Vote { round, voter, log }, round * ticks_per_round + caught_at)
            and caught_at + delay_bound <= last_tick {
          accounts_for(computers[listener].node.tally.ballots[voter], log, caught_at + delay_bound)
        }
      } by {
        listener_hears(
          computers[listener],
          listener,
          network,
          Vote { round, voter, log },
          caught_at,
        )
      }
    }
  }
}

proof fn round_is_timely(computers: [Computer], number: Size, network: Network, round: Round) {
  require are_in_step(computers, number, network), number >= 1, network.slowest <= delay_bound
  require is_record_of(round, computers, network.scenario.members())
  claim round.is_timely()

  prove every listener in 0..computers.size {
    every voter in 0..computers.size {
      if computers[listener].has_listened() {
        is_faithful(computers[listener].node.tally.ballots[voter], computers[voter].vote)
      }
    }
  } by {
    hears_honest_vote(computers, number, network, listener, voter)
  }

  prove every listener in 0..computers.size {
    every source in 0..computers.size {
      every voter in 0..network.scenario.members() {
        if computers[listener].has_listened() and computers[source].has_listened() {
          is_echoed(
            computers[listener].node.tally.ballots[voter],
            computers[source].node.tally.ballots[voter],
          )
        }
      }
    }
  } by {
    hears_echo(computers, number, network, listener, source, voter)
  }
}

spec fn is_record_of(round: Round, computers: [Computer], members: Size) -> Bool {
  round.seats.size == members and every member, seat in round.seats {
    seat == if member < computers.size { computers[member].seat() } else { Seat { is_liar: true } }
  }
}

// The same computers, with the same last seats, none of which has run at `now` yet.
spec fn are_waiting(computers: [Computer], earlier: [Computer], now: Int) -> Bool {
  computers.size == earlier.size and every member, computer in computers {
    computer.last_seat == earlier[member].last_seat and computer.node.next_time <= now
  }
}

// Nobody holds a booking that the scenario doesn't allow, and none is on its way.
spec fn holds_only_allowed(computers: [Computer], liars: Liars, network: Network) -> Bool {
  every booking: Booking {
    if not network.scenario.allows(booking) {
      not network.holds(booking)
        and not liars.holds(booking)
        and every computer in computers { not computer.node.holds(booking) }
    }
  }
}
