// Checks what becomes of the asks in generated plans, against a plain reading of README.md's rules.
import ./audit
import ./trials { Mix, Trial, first_covering, rounds, run_trial }

// The plain reading works from the whole run, and calls nothing in requests.stet.

// The first round, from the asking on, at whose end the asker's own decided log holds the night.
fn expected_answer(ask: Ask, trial: Trial) -> Answer? {
  for round in ask.round..=rounds {
    for booking in trial.run[round].round.seats[ask.member].standing.decided.bookings {
      if booking.night == ask.night { return Answer { holder: booking.member, round } }
    }
  }

  none
}

// Whether the log that answered the ask, up to and including the night, differs from a final one.
fn is_contradicted(ask: Ask, trial: Trial) -> Bool {
  answer = expected_answer(ask, trial) else return false
  told = trial.run[answer.round].round.seats[ask.member].standing.decided.bookings
  at = told.find_where(booking => booking.night == ask.night) else panic("it was answered")
  trial.run[rounds].round.seats.any(seat => {
    other = seat.standing.decided.bookings
    any place in 0..min(at + 1, other.size) { other[place] != told[place] }
  })
}

// What becomes of an ask that a withdrawal covers.
table Fate         | reads_withdrawn: Bool {
  given_up         | true   // It was still waiting, and its member's log never gave them the night.
  asked_again      | true   // Its member got the night, but had asked again by then.
  answered_first   | false  // It was booked or lost before the round of the withdrawal.
  booked_afterward | false  // It was booked in that round or later, with no newer ask.
}

// It's none if no withdrawal covers the ask.
fn expected_fate(ask: Ask, trial: Trial) -> Fate? {
  withdrawn = try first_covering(ask, trial)
  answer = expected_answer(ask, trial) else return Fate.given_up
  if answer.round < withdrawn { return Fate.answered_first }
  if answer.holder != ask.member { return Fate.given_up }
  is_asked_again = trial.plan.asks.any(it => {
    it.member == ask.member and it.night == ask.night and withdrawn <= it.round <= answer.round
  })

  if is_asked_again { Fate.asked_again } else { Fate.booked_afterward }
}

fn expected_withdrawal(ask: Ask, trial: Trial) -> Size? {
  if (try expected_fate(ask, trial)).reads_withdrawn { first_covering(ask, trial) } else { none }
}

// What the real code made of the trial.

fn Trial.requests(self) -> read Requests { @findings.requests else panic("a trial has a plan") }

fn Trial.is_marked(self) -> Bool { @run[1..].any(outcome => outcome.breaches() != []) }

fn Status.is_disputed(self) -> Bool { self is :booked(_, _, true) | :lost(_, _, true) }

// Each rule has a check, and a test that tries it on any seed.

fn check_nights_were_asked_for(trial: Trial) {
  for outcome in trial.run {
    for seat in outcome.round.seats {
      for booking in seat.standing.candidate.bookings {
        expect booking.member >= trial.scenario.honest() or trial.plan.asks.any(ask => {
          booking == Booking { member: ask.member, night: ask.night }
            and ask.round <= outcome.number
        })
      }
    }
  }
}

test "under any plan, no log gives an honest member a night before they ask for it" (seed: u64) {
  check_nights_were_asked_for(run_trial(seed, each(Mix.all)))
}

fn check_answers(trial: Trial) {
  expect trial.requests().all
    == trial.plan.asks.map(ask => Request { ask, answer: expected_answer(ask, trial) })
}

test "under any plan, people are told just what their own computers decided" (seed: u64) {
  check_answers(run_trial(seed, each(Mix.all)))
}

fn check_withdrawals(trial: Trial) {
  for at, status in trial.requests().statuses() {
    withdrawn_in: Size? = if status is :withdrawn(round, _) { round } else { none }
    expect withdrawn_in == expected_withdrawal(trial.plan.asks[at], trial)
  }
}

test "under any plan, a covered ask reads withdrawn, unless it has an answer to keep" (seed: u64) {
  check_withdrawals(run_trial(seed, each(Mix.all)))
}

fn check_holders_are_told(trial: Trial) {
  statuses = trial.requests().statuses()
  for member, seat in trial.run[rounds].round.seats {
    for booking in seat.standing.decided.bookings.filter(it => it.member == member) {
      expect any at, ask in trial.plan.asks {
        booking == Booking { member: ask.member, night: ask.night }
          and statuses[at] is :booked(_, _, _)
      }
    }
  }
}

test "under any plan, whoever's own log gives them a night is told that it's booked" (seed: u64) {
  check_holders_are_told(run_trial(seed, each(Mix.all)))
}

fn check_disputes(trial: Trial) {
  for at, status in trial.requests().statuses() {
    ask = trial.plan.asks[at]
    expect status.is_disputed()
      == (expected_withdrawal(ask, trial) is none and is_contradicted(ask, trial))
  }
}

test "under any plan, an answer that stands is disputed just if a final log differs" (seed: u64) {
  check_disputes(run_trial(seed, each(Mix.all)))
}

fn check_agreement(trial: Trial) {
  expect trial.is_marked() or audit.find_conflict(trial.run[rounds].round) is none
  expect trial.is_marked() or not trial.requests().statuses().any(status => status.is_disputed())
}

test "under any plan, nothing conflicts or is disputed unless a round was marked" (seed: u64) {
  check_agreement(run_trial(seed, each(Mix.all)))
}

// The last two tests try every rule on fixed seeds, and show that those reach each case.

fn checked_trial(seed: Int, mix: Mix) -> Trial {
  trial = run_trial(u64(seed), mix)
  check_nights_were_asked_for(trial)
  check_answers(trial)
  check_withdrawals(trial)
  check_holders_are_told(trial)
  check_disputes(trial)
  check_agreement(trial)
  trial
}

test "the generated plans reach every kind of answer" {
  var in_marked = List<Status>(), in_unmarked = List<Status>()
  for seed in 0..300 {
    trial = checked_trial(seed, :asks)
    statuses = trial.requests().statuses()
    if trial.is_marked() { in_marked.append(statuses) } else { in_unmarked.append(statuses) }
  }

  all = in_marked + in_unmarked
  expect all.count(status => status is :booked(_, _, _)) >= 50
  expect all.count(status => status is :lost(_, _, _)) >= 50
  expect all.count(status => status is :waiting) >= 50
  expect in_marked.count(status => status.is_disputed()) >= 50
  expect in_marked.count(status => not status.is_disputed()) >= 50
  expect in_unmarked.size >= 50
}

test "the generated withdrawals reach every fate" {
  var fates = List<Fate>()
  for seed in 0..600 {
    trial = checked_trial(seed, :withdrawals)
    fates.append(trial.plan.asks.filter_map(ask => expected_fate(ask, trial)))
  }

  for fate in Fate.all { expect fates.count(it => it == fate) >= 10 }
}
