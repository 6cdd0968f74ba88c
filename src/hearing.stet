// What a node owes the votes in its inbox. Only claims use these terms.
import ./bookings { Member }
import ./messages { Vote }
import ./tally { Ballot, accounts_for }
import ./timetable { Tick, first_voting_round, round_of, tick_of }

// The votes that count at `now`: those of a member, for this round of voting.
pub spec fn counts_at(vote: Vote, now: Size, members: Int) -> Bool {
  vote.round == round_of(now) and vote.round >= first_voting_round and vote.voter < members
}

// If the vote counts at `now`, the ballots had taken it into account by then.
pub spec fn is_tallied(vote: Vote, now: Size, ballots: [Ballot?]) -> Bool {
  if counts_at(vote, now, ballots.size) {
    accounts_for(ballots[vote.voter], vote.log, tick_of(now))
  } else {
    true
  }
}

pub spec fn is_news(vote: Vote, now: Size, ballots: [Ballot?]) -> Bool {
  not is_tallied(vote, now, ballots)
}

// The ballots lost nothing at `now`, and all that they gained is in `echoes`.
pub spec fn are_gains_echoed(
  before: [Ballot?],
  after: [Ballot?],
  now: Size,
  echoes: [Vote],
) -> Bool {
  after.size == before.size and every voter in 0..before.size {
    is_gain_echoed(before[voter], after[voter], voter, tick_of(now), echoes)
  }
}

// A ballot can gain its voter's first vote, and then one that differs from it.
spec fn is_gain_echoed(
  before: Ballot?,
  after: Ballot?,
  voter: Member,
  tick: Tick,
  echoes: [Vote],
) -> Bool {
  heard = after else return before is none
  has_first = any echo in echoes { echo.voter == voter and echo.log == heard.log }
  has_second = any echo in echoes { echo.voter == voter and echo.log != heard.log }
  is_first_right = if before is some(first) {
    heard.log == first.log and heard.heard_at == first.heard_at
  } else {
    heard.heard_at == tick and has_first
  }

  is_caught_now = before?.caught_at is none and heard.caught_at == tick and has_second
  is_first_right and (heard.caught_at == before?.caught_at or is_caught_now)
}
