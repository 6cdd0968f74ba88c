// Simulates a village and prints each round. It exits with 1 if decided logs came to conflict, and
// with 2 for a wrong option or plan.
import cli
import io
import ./lists { plan_lists }
import ./options { Options }
import ./plan { PlanError }
import ./report { Report }
import ./village { Village }

fn main() -> u8 {
  run(cli.read<Options>("village")) catch e {
    match e {
      cli.Error(wrong) => cli.report(wrong)
      io.Error(unreadable) => io.report(2, "village: {unreadable}")
      PlanError(bad) => io.report(2, "village: {bad}")
    }
  }
}

fn run(options: Options) -> u8 {
  scenario = options.scenario()

  // The village comes first, so that one too large for memory stops before a search of its names.
  var village = Village.new(scenario)
  var report = Report.new(scenario, options.watched(scenario))

  Console.print(report.heading())
  _ = village.play_round()  // Round 0 has nothing to show, since everyone only listens.
  for _ in 0..scenario.rounds {
    for line in report.add(village.play_round()) { Console.print(line) }
  }

  Console.print(report.summary())
  for line in plan_lists(report.findings, scenario) { Console.print(line) }
  if report.findings.first_conflict is none { 0 } else { 1 }
}
