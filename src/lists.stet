// The two lists that end a plan's report: the longest decided log, and a line for each ask.
import ./findings { Findings }
import ./names { describe, name_of }
import ./requests { Status }
import ./scenario { Scenario }

// There are no lines without a plan.
pub fn plan_lists(findings: Findings, scenario: Scenario) -> List<Text> {
  requests = findings.requests else return []
  var lines: List<Text> = ["", "Longest decided log:"]
  for booking in findings.longest.bookings { lines.push("  {describe(booking, scenario)}") }
  lines.push("Requests:")
  for at, status in requests.statuses() {
    ask = requests.all[at].ask
    asker = name_of(ask.member, scenario)
    lines.push("  {asker}, night {ask.night}: {words_for(status, scenario)}")
  }

  lines
}

fn words_for(status: Status, scenario: Scenario) -> Text {
  match status {
    :waiting => "waiting"
    :booked(round, is_too_late, is_disputed) => "booked in round {round}"
      + ending(is_too_late, ", too late to withdraw")
      + ending(is_disputed, ", DISPUTED")
    :lost(holder, round, is_disputed) =>
      "lost to {name_of(holder, scenario)} in round {round}" + ending(is_disputed, ", DISPUTED")
    :withdrawn(round, is_still_held) =>
      "withdrawn in round {round}" + ending(is_still_held, ", STILL HELD")
  }
}

fn ending(is_due: Bool, words: Str) -> Str {
  if is_due { words } else { "" }
}
