// These tests make up each round, so that they can ask for cases that real runs seldom reach.
import ./helpers { log_of, tally_of }
import ./round { Seat }
import ./standing { Standing }
import ./tally { Tally }
import ./timetable { Tick }

fn liar() -> Seat { Seat { is_liar: true } }

fn sleeper() -> Seat { Seat {} }

// A member who voted, and who ended its first round with this tally.
fn listener(heard: Tally) -> Seat {
  Seat { vote: log_of(""), tally: heard, standing: Standing.new().after(heard) }
}

pub fn decider(nights: Str) -> Seat { listener(tally_of([(0, nights, 11)])) }

fn outcome_of(number: Size, take seats: List<Seat>, slowest_delay: Int = 10) -> Outcome {
  ticks_awake = seats.map(seat => if seat.tally is none { 0 } else { 61 })
  Outcome { number, round: Round { seats }, ticks_awake, slowest_delay }
}

fn new_report(watched: Member? = none) -> Report { Report.new(Scenario { rounds: 3 }, watched) }

test "a round has a line for each assumption that it broke, and counts once" {
  share = "       ^ BROKEN: 2 honest voters didn't outnumber 2 liars"
  late = "       ^ BROKEN: a message took 11 ticks, and the bound is 10"
  cases: List<(Seat, Int, List<Text>, Text)> = [
    (sleeper(), 10, [], "none"),
    (liar(), 10, [share], "1, starting with round 7"),
    (sleeper(), 11, [late], "1, starting with round 7"),
    (liar(), 11, [share, late], "1, starting with round 7"),
  ]
  (last_seat, delay, marks, count) = each(cases)
  var report = new_report()
  lines = report.add(outcome_of(7, [decider("a"), decider("a"), liar(), last_seat], delay))
  expect lines[1..] == marks
  expect report.summary().contains("\nRounds that broke an assumption: {count}.\n")
}

test "a conflict is shown even in an unmarked round, and if only a sleeper holds one side" {
  var report = new_report()
  dozed_off = Seat { standing: decider("ac").standing }
  expect report.add(outcome_of(4, [decider("a"), dozed_off, decider("abd")]))[1..] == [
    "       ^ CONFLICT: as booking 2, Cy decided night 98 for Ada, and Ben decided night 99 for Ada",
  ]
  expect report.summary().ends_with("\nDecided logs have been in CONFLICT since round 4.")
}

test "each grade's column runs from the shortest log that a listener holds to the longest" {
  ahead = listener(tally_of([(0, "ab", 11), (1, "abcde", 11), (2, "abcde", 11)]))
  behind = listener(tally_of([
    (0, "a", 11),
    (1, "abcde", 11),
    (2, "abcde", 11),
    (3, "abc", 25),
    (4, "abcde", 35),
  ]))
  var report = new_report()
  expect report.add(outcome_of(1, [behind, sleeper(), ahead]))[0]
    .starts_with("    1  #.#       2          5       3-5       1-5  night")
}

test span {
  []           => "-"
  [19, 19]     => "19"
  [19, 18, 19] => "18-19"
}

test "exactly half of the members isn't a majority, and liars count towards one" {
  (voters, liars, sleepers, thin) =
    each((2, 0, 2, 1), (2, 1, 3, 1), (2, 1, 2, 0), (3, 0, 2, 0), (2, 0, 3, 1))
  seats =
    List.filled(voters, decider("")) + List.filled(sleepers, sleeper()) + List.filled(liars, liar())
  var report = new_report()
  _ = report.add(outcome_of(1, seats))
  expect report.summary().contains("\nRounds without a majority of all members: {thin}.\n")
}

test "--watch counts each grade by its own log and its own deadlines" {
  votes: List<(Member, Str, Tick)> = [
    (0, "a", 11),
    (1, "ab", 11),
    (2, "abc", 11),
    (3, "abc", 11),
    (4, "abc", 11),
    (5, "abc", 25),
    (6, "abc", 35),
    (7, "x", 45),
    (7, "y", 46),
    (8, "x", 55),
  ]
  var report = new_report(watched: 1)
  expect report.add(outcome_of(1, [decider(""), listener(tally_of(votes))]))[1]
    == "       Ben: candidate 3 (5 of 7 voters), locked 2 (5 of 8 voters), decided 1 (5 of 9 voters). Caught: Hal."
}
