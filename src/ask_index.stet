// Finds when a member next asks for a night, or next withdraws it, without reading the whole plan.
import ./bookings { Member }
import ./plan { Ask }

pub type AskIndex { sorted: List<Ask> }
  claim every later in 0..@sorted.size {
    every earlier in 0..later { key_of(@sorted[earlier]) <= key_of(@sorted[later]) }
  }

pub spec fn AskIndex.has(self, member: Member, night: Size, round: Size) -> Bool {
  @sorted.has(Ask { member, night, round })
}

pub fn AskIndex.new(asks: [Ask]) -> AskIndex {
  claim every ask: Ask {
    result.has(ask.member, ask.night, ask.round) == asks.has(ask)
  }

  AskIndex { sorted: asks.sorted_by(key_of) }
}

fn key_of(ask: Ask) -> (Member, Size, Size) { (ask.member, ask.night, ask.round) }

// The first round, from `from` on, with an entry for this member and night.
pub fn AskIndex.first_round(self, member: Member, night: Size, from: Int) -> Size? {
  claim if result is some(round) { from <= round and @has(member, night, round) }
  claim every round: Size {
    if from <= round and @has(member, night, round) { result is some(first) and first <= round }
  }

  found = try @sorted.get(@sorted.partition_point(ask => key_of(ask) < (member, night, from)))
  if found.member == member and found.night == night { found.round } else { none }
}
