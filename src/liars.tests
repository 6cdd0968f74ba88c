// A trick that went dead would leave the tests of whole villages passing, with nothing to resist.
import ./helpers { drawn, log_of }

// Members 0 to 19 are honest, and 20 and 21 lie.
const honest = 20

// One message, as it reached an honest member.
data Told { to: Member, tick: Int, from: Member, log: BookingLog }
data Heard { proposals: List<Told> = [], votes: List<Told> = [] }

// What the gang sends in round 1, when "abcd" is proposed and the honest votes are for `voted`.
fn play(trick: Trick, seed: u64, voted: [Str] = ["abcd", "abce"]) -> Heard {
  scenario = Scenario { village: drawn(members: honest + 2, liars: 2) }
  var gang = Liars.new(scenario, seed), network = Network.new(scenario, seed), heard = Heard {}
  gang.overhear(Packet { vote: Vote { round: 0, voter: 0, log: log_of("stale") } })
  gang.start_round()
  gang.trick = trick
  gang.overhear(Packet { proposal: Proposal { round: 1, proposer: 0, log: log_of("abcd") } })
  for voter, nights in voted {
    gang.overhear(Packet { vote: Vote { round: 1, voter, log: log_of(nights) } })
  }

  for tick in 0..=60 {
    for to, inbox in network.arrivals(61 + tick) {
      for packet in inbox {
        if packet.proposal is some(sent) {
          expect sent.round == 1
          heard.proposals.push(Told { to, tick, from: sent.proposer, log: sent.log })
        }

        if packet.vote is some(sent) {
          expect sent.round == 1
          heard.votes.push(Told { to, tick, from: sent.voter, log: sent.log })
        }
      }
    }

    gang.tick(61 + tick, edit network)
  }

  heard
}

// Whether each liar sent one of these to each honest member, and nobody sent any other.
fn is_one_to_all(told: [Told]) -> Bool {
  told.size == 2 * honest and every to in 0..honest {
    every from in honest..honest + 2 { told.any(it => it.to == to and it.from == from) }
  }
}

fn is_honest_log(log: BookingLog) -> Bool { log == log_of("abcd") or log == log_of("abce") }

// Whether the log is `base`, and then one booking for a liar.
fn is_liars_after(log: BookingLog, base: Str) -> Bool {
  log.extends(log_of(base))
    and log.size() == base.size + 1
    and log.bookings[base.size].member >= honest
}

test "silence sends nothing" (seed: u64) { expect play(:silence, seed) == Heard {} }

test "with any other trick, each liar shows two proposals in time for the vote" {
  (trick, base) =
    each((Trick.two_faces, "abcd"), (:whisper, "abcd"), (:turncoat, "abcd"), (:rewrite, "ab"))
  proposals = play(trick, 1).proposals
  expect is_one_to_all(proposals)
  expect proposals.all(it => it.tick == 1 and is_liars_after(it.log, base))
  expect proposals.any(a => proposals.any(b => a.from == b.from and a.log != b.log))
}

test "two_faces has each liar back both sides of a split vote" {
  votes = play(:two_faces, each(1, 2, 3)).votes
  expect is_one_to_all(votes) and votes.all(it => is_honest_log(it.log))
  liar = each(honest, honest + 1)
  expect votes.any(a => votes.any(b => a.from == liar and b.from == liar and a.log != b.log))
}

test "when the honest voters agree, the rival is a fork" {
  votes = play(:two_faces, 1, ["abcd", "abcd"]).votes
  expect votes.any(it => it.log == log_of("abcd")) and votes.any(it => is_liars_after(it.log, "ab"))
}

test "whisper has all the liars vote to one node alone" (seed: u64) {
  votes = play(:whisper, seed).votes
  expect votes.map(it => it.from).sorted() == [honest, honest + 1]
  expect votes[0].to == votes[1].to and votes.all(it => is_honest_log(it.log))
}

test "turncoat votes to all at once, and shows one node a rival" (seed: u64) {
  votes = play(:turncoat, seed).votes
  favorite = votes[0].log
  firsts = votes.filter(it => it.log == favorite)
  expect is_one_to_all(firsts) and firsts.all(it => it.tick == 11)

  seconds = votes.filter(it => it.log != favorite)
  expect seconds.map(it => it.from).sorted() == [honest, honest + 1]
  expect seconds[0].to == seconds[1].to and votes.all(it => is_honest_log(it.log))
}

test "rewrite votes to all for a log that drops the last two bookings" (seed: u64) {
  votes = play(:rewrite, seed).votes
  expect is_one_to_all(votes) and votes.all(it => it.tick == 11 and is_liars_after(it.log, "ab"))
}

test "whispers reach every node and every tick, and lean on the deadlines" {
  var votes = List<Told>()
  for seed in 0..600 { votes.append(play(:whisper, u64(seed)).votes) }
  expect every to in 0..honest { votes.any(it => it.to == to) }
  expect every tick in 11..=60 { votes.any(it => it.tick == tick) }
  expect every tick in 20..=60 by 10 { votes.count(it => it.tick == tick) >= 75 }
}

test "the gang plays each trick in its share of the rounds" {
  var gang = Liars.new(Scenario {}, 1), counts = [0; 5]
  for _ in 0..1000 {
    gang.start_round()
    counts[Int(gang.trick)] += 1
  }

  expect counts.all(count => 150 <= count <= 250)
}
