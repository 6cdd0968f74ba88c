// What happens when. Time is counted in ticks from the founding of the log, on clocks that agree.

// The protocol assumes that a message between honest nodes takes at most this many ticks.
pub const delay_bound = 10

pub const propose_tick = 0
pub const vote_tick = propose_tick + delay_bound
pub const last_tick = vote_tick + 5 * delay_bound
pub const ticks_per_round = last_tick + 1

// Nobody can have listened through a round before round 0, so voting starts after it.
pub const first_voting_round = 1

// A position within a round.
pub type Tick = Int where 0 <= it <= last_tick

// How sure a node is of a log. A grade counts the votes that were heard by one tick against all the
// voters that were heard by another. Each grade's window is one delay wider, at both ends, than
// that of the grade below. That leaves time for echoes, so that what one listener gives a grade,
// every listener gives at least the grade below.
pub table Grade | votes_by: Tick              | taken_at: Tick {
  candidate     | vote_tick + 3 * delay_bound | vote_tick + 3 * delay_bound
  locked        | vote_tick + 2 * delay_bound | vote_tick + 4 * delay_bound
  decided       | vote_tick + 1 * delay_bound | vote_tick + 5 * delay_bound
}

pub fn round_of(time: Size) -> Size { time / ticks_per_round }

pub fn tick_of(time: Size) -> Tick { time % ticks_per_round }
