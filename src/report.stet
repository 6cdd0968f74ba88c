// Lays a run out as text: a heading, a line or a few for each round, and a summary.
import ./audit { Breach, Conflict }
import ./bookings { Booking, Member }
import ./findings { Findings }
import ./names { describe, name_of }
import ./round { Round }
import ./scenario { Scenario }
import ./timetable { Grade, delay_bound, ticks_per_round }
import ./village { Outcome }

table Presence | symbol: Str | meaning: Str {
  voted        | "#"         | "voted"
  listening    | "o"         | "on, but didn't vote"
  asleep       | "."         | "asleep"
  liar         | "?"         | "liar"
  caught       | "x"         | "liar caught voting twice"
}

fn presence_of(outcome: Outcome, member: Member) -> Presence {
  seats = outcome.round.seats
  if seats[member].is_liar {
    is_caught = seats.any(seat => seat.tally?.ballots[member]?.caught_at is not none)
    return if is_caught { :caught } else { :liar }
  }

  if seats[member].vote is not none { return :voted }
  if outcome.ticks_awake[member] > 0 { :listening } else { :asleep }
}

pub type Report { scenario: Scenario, watched: Member?, pub readonly findings: Findings }

pub fn Report.new(scenario: Scenario, watched: Member? = none) -> Report {
  Report { scenario, watched, findings: Findings.new(scenario) }
}

pub fn Report.heading(self) -> Text {
  initials =
    List.filled_by(@scenario.members(), member => copy name_of(member, @scenario)[..1]).join("")
  members = @scenario.members().with_noun("member", "members")
  """
    {members}, {@scenario.liars()} lying, seed {@scenario.seed}
    {Presence.all.map(it => "{it.symbol} {it.meaning}").join("   ")}
    Then come the honest votes, and the length of the log that listeners hold at each grade.

    {row("round", initials, "honest", Grade.all.map(grade => copy grade.name), "newly decided")}
    """
}

fn row(round: Str, members: Str, honest: Str, grades: [Text], news: Str) -> Text {
  columns = grades.map(grade => grade.pad_start(9)).join(" ")
  "{round.pad_start(5)}  {members}  {honest.pad_start(6)}  {columns}  {news}".trim_end()
}

// Takes the rounds in order, and returns each one's lines.
pub fn Report.add(edit self, outcome: Outcome) -> List<Text> {
  claim @findings.is_next_after(old @findings, outcome)

  // Each assumption that the round broke has its own line.
  claim if not outcome.round.has_honest_share() { result.has(mark(:too_few_honest, outcome)) }
  claim if outcome.slowest_delay > delay_bound { result.has(mark(:late_message, outcome)) }

  // So does the first round with a conflict.
  claim if not outcome.round.agrees_with(outcome.round) and old @findings.first_conflict is none {
    audit.find_conflict(outcome.round) is some(found)
      and result.has(mark_conflict(found, outcome.round, @scenario))
  }

  news = @findings.add(outcome)
  var lines: List<Text> = [row_of(outcome, news.bookings, @scenario)]
  if @watched is some(member) { lines.push("       {view_of(outcome, member, @scenario)}") }
  lines.append(outcome.breaches().map(breach => mark(breach, outcome)))
  if news.conflict is some(found) { lines.push(mark_conflict(found, outcome.round, @scenario)) }
  lines
}

fn row_of(outcome: Outcome, newly_decided: [Booking], scenario: Scenario) -> Text {
  round = outcome.round
  strip = List.filled_by(round.seats.size, member => presence_of(outcome, member).symbol).join("")
  news = newly_decided.map(booking => describe(booking, scenario)).join(", ")
  row("{outcome.number}", strip, "{round.honest_votes()}", grade_columns(round), news)
}

fn grade_columns(round: Round) -> List<Text> {
  standings = round.seats.filter(seat => seat.tally is not none).map(seat => seat.standing)
  Grade.all.map(grade => span(standings.map(standing => standing.log_at(grade).size())))
}

fn span(sizes: [Size]) -> Text {
  (some(low), some(high)) = (sizes.min(), sizes.max()) else return "-"
  if low == high { "{low}" } else { "{low}-{high}" }
}

// The round as one member saw it: the length of each of its logs, and how many of the voters that
// it had heard backed that log.
fn view_of(outcome: Outcome, member: Member, scenario: Scenario) -> Text {
  name = name_of(member, scenario)
  seat = outcome.round.seats[member]
  ticks = outcome.ticks_awake[member]
  if ticks == 0 { return "{name} slept." }
  heard =
    seat.tally else return "{name} was on for {ticks} of {ticks_per_round} ticks, too few to grade."

  grades = Grade.all.map(grade => {
    log = seat.standing.log_at(grade)
    "{grade.name} {log.size()} ({heard.support(grade, log)} of {heard.turnout(grade)} voters)"
  })

  var caught = List<Text>()
  for voter, ballot in heard.ballots {
    if ballot?.caught_at is not none { caught.push(name_of(voter, scenario)) }
  }

  evidence = if caught.is_empty() { "" } else { " Caught: {caught.join(", ")}." }
  "{name}: {grades.join(", ")}.{evidence}"
}

fn mark(breach: Breach, outcome: Outcome) -> Text {
  reason = match breach {
    :too_few_honest => {
      voters = outcome.round.honest_votes().with_noun("honest voter", "honest voters")
      "{voters} didn't outnumber {outcome.round.liars().with_noun("liar", "liars")}"
    }
    :late_message => "a message took {outcome.slowest_delay} ticks, and the bound is {delay_bound}"
  }

  "       ^ BROKEN: {reason}"
}

fn mark_conflict(conflict: Conflict, round: Round, scenario: Scenario) -> Text {
  first = round.seats[conflict.first].standing.decided
  second = round.seats[conflict.second].standing.decided
  at = first.shared_size(second)
  "       ^ CONFLICT: as booking {at + 1}, "
    + "{name_of(conflict.first, scenario)} decided {describe(first.bookings[at], scenario)}, and "
    + "{name_of(conflict.second, scenario)} decided {describe(second.bookings[at], scenario)}"
}

pub fn Report.summary(self) -> Text {
  bookings = @findings.longest.size().with_noun("booking", "bookings")
  rounds = @scenario.rounds.with_noun("round", "rounds")
  broken = if @findings.first_broken is some(first) {
    "{@findings.broken_rounds}, starting with round {first}"
  } else {
    "none"
  }

  agreement = if @findings.first_conflict is some(first) {
    "Decided logs have been in CONFLICT since round {first}."
  } else {
    "All decided logs agree."
  }

  """

    The longest decided log has {bookings} after {rounds}.
    Rounds without a majority of all members: {@findings.thin_rounds}.
    Rounds that broke an assumption: {broken}.
    {agreement}
    """
}
