// Checks the endings of the lines that are printed for generated plans with withdrawals.
import ./bookings { Booking, Member }
import ./trials { Mix, Trial, first_covering, rounds, run_trial }

// An ask, and what's printed for it after the colon.
data Line { ask: Ask, words: Text }

// Every other plan has a dozer.
fn trial_for(seed: u64) -> Trial {
  run_trial(seed, if seed % 2 == 1 { :dozer } else { :withdrawals })
}

fn printed_lines(trial: Trial) -> List<Line> {
  asks = trial.plan.asks
  printed = plan_lists(trial.findings, trial.scenario).last_items(asks.size).list()
  List.filled_by(asks.size, at => {
    start = "  {trial.plan.names[asks[at].member]}, night {asks[at].night}: "
    words = printed[at].strip_prefix(start) else panic("each ask has a line, in order")
    Line { ask: asks[at], words }
  })
}

// The member's lines for the night, apart from asks that the run didn't reach.
fn lines_for(member: Member, night: Size, lines: [Line]) -> List<Line> {
  lines.filter(it => it.ask.member == member and it.ask.night == night and it.ask.round <= rounds)
}

// Returns how many lines read STILL HELD.
fn check_held_nights(trial: Trial) -> Int {
  lines = printed_lines(trial)
  honest = trial.run[rounds].round.seats[..trial.scenario.honest()]
  held = honest.flat_map(seat => seat.standing.decided.bookings.list())

  // Nobody holds a night without a sign of it, unless they're still asking for it.
  for booking in held.filter(it => lines_for(it.member, it.night, lines).size > 0) {
    expect lines_for(booking.member, booking.night, lines).any(line => {
      line.words.starts_with("booked")
        or line.words.ends_with("STILL HELD")
        or line.words.ends_with("DISPUTED")
        or first_covering(line.ask, trial) is none
    })
  }

  for line in lines {
    Ask { member, night, round } = line.ask
    is_still_held = round <= rounds
      and held.has(Booking { member, night })
      and lines_for(member, night, lines).all(it => it.words.starts_with("withdrawn"))
    expect line.words.ends_with(", STILL HELD") == is_still_held
  }

  lines.count(line => line.words.ends_with(", STILL HELD"))
}

test "under any plan, whoever holds a night that they withdrew can see so" (seed: u64) {
  _ = check_held_nights(trial_for(seed))
}

test "the generated withdrawals reach nights that are still held" {
  expect List.filled_by(600, seed => check_held_nights(trial_for(u64(seed)))).sum() >= 50
}

// Returns how many lines read `too late to withdraw`.
fn check_withdrawals_are_mentioned(trial: Trial) -> Int {
  lines = printed_lines(trial)
  for line in lines {
    words = line.words.trim_suffix(", DISPUTED")
    is_too_late = words.ends_with(", too late to withdraw")
    is_covered = first_covering(line.ask, trial) is not none

    // Only an ask that was lost leaves its withdrawal out, and no other ask speaks of one.
    expect (words.starts_with("withdrawn") or is_too_late)
      == (is_covered and not words.starts_with("lost to"))
    expect not is_too_late or words.starts_with("booked")
  }

  lines.count(line => line.words.contains("too late"))
}

test "under any plan, no withdrawal goes unmentioned, unless its ask was lost" (seed: u64) {
  _ = check_withdrawals_are_mentioned(trial_for(seed))
}

test "the generated withdrawals often come too late" {
  counts = List.filled_by(200, seed => check_withdrawals_are_mentioned(trial_for(u64(seed))))
  expect counts.sum() >= 50
}
