// Finds the next round that's listed for a member and a night, without reading the whole list.
import ./bookings { Member }

pub data Entry { member: Member, night: Size, round: Size }

pub type RoundIndex { sorted: List<Entry> }
  claim every later in 0..@sorted.size {
    every earlier in 0..later { key_of(@sorted[earlier]) <= key_of(@sorted[later]) }
  }

pub spec fn RoundIndex.has(self, member: Member, night: Size, round: Size) -> Bool {
  @sorted.has(Entry { member, night, round })
}

pub fn RoundIndex.new(take entries: List<Entry>) -> RoundIndex {
  claim every entry: Entry {
    result.has(entry.member, entry.night, entry.round) == (old entries).has(entry)
  }

  entries.sort_by(key_of)
  RoundIndex { sorted: entries }
}

fn key_of(entry: Entry) -> (Member, Size, Size) { (entry.member, entry.night, entry.round) }

// The first round, from `from` on, with an entry for this member and night.
pub fn RoundIndex.first_round(self, member: Member, night: Size, from: Int) -> Size? {
  claim if result is some(round) { from <= round and @has(member, night, round) }
  claim every round: Size {
    if from <= round and @has(member, night, round) { result is some(first) and first <= round }
  }

  found = try @sorted.get(@sorted.partition_point(entry => key_of(entry) < (member, night, from)))
  if found.member == member and found.night == night { found.round } else { none }
}
