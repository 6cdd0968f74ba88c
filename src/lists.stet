// The two lists that end a plan's report: the longest decided log, and a line for each ask.
import ./findings { Findings }
import ./names { describe, name_of }
import ./plan { Ask }
import ./requests { Status }
import ./scenario { Scenario }

// There are no lines without a plan.
pub fn plan_lists(findings: Findings, scenario: Scenario) -> List<Text> {
  requests = findings.requests else return []
  var lines: List<Text> = ["", "Longest decided log:"]
  for booking in findings.longest.bookings { lines.push("  {describe(booking, scenario)}") }
  lines.push("Requests:")
  for at, status in requests.statuses() {
    lines.push(line_for(requests.all[at].ask, status, scenario))
  }

  lines
}

fn line_for(ask: Ask, status: Status, scenario: Scenario) -> Text {
  var line = "  {name_of(ask.member, scenario)}, night {ask.night}: "
  match status {
    :waiting => line.add("waiting")
    :booked(round, is_too_late, is_disputed) => {
      line.add("booked in round {round}")
      if is_too_late { line.add(", too late to withdraw") }
      if is_disputed { line.add(", DISPUTED") }
    }
    :lost(holder, round, is_disputed) => {
      line.add("lost to {name_of(holder, scenario)} in round {round}")
      if is_disputed { line.add(", DISPUTED") }
    }
    :withdrawn(round, is_still_held) => {
      line.add("withdrawn in round {round}")
      if is_still_held { line.add(", STILL HELD") }
    }
  }

  line
}
