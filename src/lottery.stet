// Ranks the members afresh in each round, so that voters who hear the same proposals pick the same
// one. It stands in for a verifiable random function: nobody can choose their own ticket.
import random
import ./bookings { Member }

pub data Lottery { seed: u64 }

// The highest ticket wins.
pub fn Lottery.ticket(self, round: Size, member: Member) -> u64 {
  var for_round = random.stream(@seed, round)
  var for_member = random.stream(for_round.next(), member)
  for_member.next()
}
