import ./helpers { log_of }

const test_lottery = Lottery { seed: 1 }

fn new_node() -> Node { Node.new(0, 5, test_lottery) }

fn at(round: Size, tick: Tick) -> Size { round * 61 + tick }

fn vote_for(nights: Str, round: Size, voter: Member) -> Vote {
  Vote { round, voter, log: log_of(nights) }
}

// Keeps the node awake with no mail from `from` until just before `until`, and returns its votes.
fn Node.idle(edit self, from: Size, until: Size) -> List<Vote> {
  var votes = List<Vote>()
  for now in from..until {
    if @tick(now, []).vote is some(vote) { votes.push(vote) }
  }

  votes
}

// Keeps the node awake until `now`, hands it a packet, and returns what it sends then.
fn Node.deliver(edit self, now: Size, packet: Packet) -> Packet {
  _ = @idle(@next_time, now)
  @tick(now, [Frozen.of(packet)])
}

test "a founder listens through round 0, and then votes once a round" {
  var node = new_node()
  expect node.idle(0, at(3, 0)) == [vote_for("", 1, 0), vote_for("", 2, 0)]
}

test "a waking node first votes after the first round that it hears all of" {
  (woke, first_round) = each((at(3, 60), 5), (at(4, 0), 5), (at(4, 1), 6), (at(4, 10), 6))
  var node = new_node()
  expect node.idle(woke, at(7, 0))[0].round == first_round
}

test "a nap of one tick sends a node back to listening" {
  var node = new_node()
  _ = node.idle(0, at(2, 5))
  expect node.idle(at(2, 6), at(5, 0)) == [vote_for("", 4, 0)]
}

test "a listener decides from one voter in five, and goes on to vote for that log" {
  var node = new_node()
  _ = node.idle(at(7, 0), at(7, 1))
  _ = node.deliver(at(7, 20), Packet { vote: vote_for("ab", 7, 3) })
  expect node.idle(at(7, 21), at(8, 11)) == [vote_for("ab", 8, 0)]
  expect node.standing.decided == log_of("ab")
}

test "a node that missed a tick of a round concludes nothing from it" {
  var node = new_node()
  _ = node.deliver(at(1, 15), Packet { vote: vote_for("a", 1, 3) })
  _ = node.idle(at(1, 17), at(2, 0))
  expect node.standing == Standing.new()
}

test "a vote is echoed once, and so is the evidence against its voter" {
  var node = new_node()
  first = vote_for("a", 1, 3)
  second = vote_for("b", 1, 3)
  expect node.deliver(at(1, 12), Packet { vote: first }).echoes == [first]
  expect node.deliver(at(1, 13), Packet { echoes: [first, second, second] }).echoes == [second]
  expect node.deliver(at(1, 14), Packet { vote: vote_for("c", 1, 3) }).is_empty()
}

test "a packet's echoes count even if it also holds a proposal and a vote" {
  var node = new_node()
  own = vote_for("a", 1, 2)
  echoes: List<Vote> = [vote_for("b", 1, 2), vote_for("a", 1, 3)]
  packet = Packet { ..proposal_of("a", 1, 2), vote: own, echoes }
  expect node.deliver(at(1, 12), packet).echoes == [own] + echoes
  expect node.tally.turnout(:decided) == 2 and node.tally.support(:decided, log_of("")) == 1
}

test "a node echoes at the ticks when it proposes, votes and closes the round" {
  var node = new_node()
  node.add_wish('b')
  vote = vote_for("a", 1, 3)
  expect node.deliver(at(1, each(0, 10, 60)), Packet { vote }).echoes == [vote]
}

test "a waking node echoes while it listens" {
  var node = new_node()
  vote = vote_for("a", 3, 2)
  expect node.tick(at(3, 10), [Frozen.of(Packet { vote })]) == Packet { echoes: [vote] }
}

test "votes from other rounds, from strangers and in round 0 are ignored" {
  (now, round, voter) = each((at(2, 12), 1, 3), (at(2, 12), 3, 3), (at(2, 12), 2, 5), (12, 0, 3))
  var node = new_node()
  expect node.deliver(now, Packet { vote: vote_for("a", round, voter) }).is_empty()
  expect node.tally.turnout(:decided) == 0
}

fn proposal_of(nights: Str, round: Size, proposer: Member) -> Packet {
  Packet { proposal: Proposal { round, proposer, log: log_of(nights) } }
}

fn by_falling_ticket(round: Size) -> List<Member> {
  members: List<Member> = [1, 2, 3, 4]
  members.sorted_by(member => test_lottery.ticket(round, member)).reversed()
}

test "a node votes for the best ticket that extends its lock" {
  var node = new_node()
  _ = node.deliver(at(1, 15), Packet { vote: vote_for("a", 1, 3) })
  ranked = by_falling_ticket(2)
  _ = node.deliver(at(2, 1), proposal_of("ad", 2, ranked[2]))
  _ = node.deliver(at(2, 2), proposal_of("b", 2, ranked[0]))
  _ = node.deliver(at(2, 3), proposal_of("ac", 2, ranked[1]))
  _ = node.deliver(at(2, 4), proposal_of("ax", 2, ranked[1]))
  expect node.deliver(at(2, 10), proposal_of("ae", 2, ranked[3])).vote == vote_for("ac", 2, 0)
}

test "a proposal counts up to the tick of the vote, and only in its own round" {
  var node = new_node()
  expect node.deliver(at(1, 10), proposal_of("a", 1, 3)).vote == vote_for("a", 1, 0)
  expect node.deliver(at(2, 10), proposal_of("b", each(1, 3), 3)).vote == vote_for("", 2, 0)
}

test "a node proposes its wishes on top of its candidate, until they're decided" {
  var node = new_node()
  node.add_wish('a')
  node.add_wish('c')
  _ = node.deliver(at(1, 35), Packet { vote: vote_for("ba", 1, 3) })
  expect node.deliver(at(2, 0), Packet {}) == proposal_of("bac", 2, 0)
  expect node.wishes.size == 2

  _ = node.deliver(at(2, 15), Packet { vote: vote_for("ba", 2, 3) })
  _ = node.idle(at(2, 16), at(3, 0))
  expect node.wishes == ['c']
}

test "a node that wants no night, or only one that it has decided, votes but doesn't propose" {
  var node = new_node()
  _ = node.deliver(at(1, 15), Packet { vote: vote_for("a", 1, 3) })
  _ = node.idle(at(1, 16), at(2, 0))
  if each(false, true) { node.add_wish('a') }
  expect node.tick(at(2, 0), []).is_empty()
  expect node.idle(at(2, 1), at(3, 0)) == [vote_for("a", 2, 0)]
}

test "a node that wants no night proposes what it has decided, while too few voters back that" {
  var node = new_node()
  _ = node.deliver(at(1, 15), Packet { vote: vote_for("a", 1, 3) })
  _ = node.deliver(at(2, 15), Packet { echoes: [vote_for("a", 2, 0), vote_for("b", 2, 3)] })
  expect node.deliver(at(3, 0), Packet {}) == proposal_of("a", 3, 0)

  _ = node.deliver(at(3, 15), Packet { vote: vote_for("a", 3, 3) })
  expect node.deliver(at(4, 0), Packet {}).is_empty()
}

test "a node still proposes while its only wish is in its candidate, but not decided" {
  var node = new_node()
  node.add_wish('a')
  _ = node.deliver(at(1, 35), Packet { vote: vote_for("a", 1, 3) })
  expect node.deliver(at(2, 0), Packet {}) == proposal_of("a", 2, 0)
}

test "a node adds no withdrawn night, but keeps one that's in its candidate" {
  var node = new_node()
  for night in "abc".bytes { node.add_wish(night) }
  _ = node.deliver(at(1, 35), Packet { vote: vote_for("a", 1, 3) })
  _ = node.idle(at(1, 36), at(2, 0))
  for night in "abx".bytes { node.drop_wish(night) }
  expect node.tick(at(2, 0), []) == proposal_of("ac", 2, 0)

  node.drop_wish('c')
  expect node.deliver(at(3, 0), Packet {}).is_empty()
}

test "every member wins its share of lotteries" {
  var wins = [0; 5]
  for round in 0..1000 { wins[by_falling_ticket(round)[0]] += 1 }
  expect wins[1..].all(count => 200 <= count <= 300)
}
