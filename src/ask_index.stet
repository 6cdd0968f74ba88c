// Finds when a member next asks for a night, or next withdraws it, without reading the whole plan.
import ./bookings { Member }
import ./plan { Ask }

pub type AskIndex { sorted: List<Ask> }

pub fn AskIndex.new(asks: [Ask]) -> AskIndex { AskIndex { sorted: asks.sorted_by(key_of) } }

fn key_of(ask: Ask) -> (Member, Size, Size) { (ask.member, ask.night, ask.round) }

// The first round, from `from` on, with an entry for this member and night.
pub fn AskIndex.first_round(self, member: Member, night: Size, from: Int) -> Size? {
  found = try @sorted.get(@sorted.partition_point(ask => key_of(ask) < (member, night, from)))
  if found.member == member and found.night == night { found.round } else { none }
}
