// The command line, and the scenario that it asks for.
import cli
import io
import ./bookings { Member }
import ./names { find_honest }
import ./plan { Plan }
import ./scenario { Count, Drawn, Percent, Scenario, VillageKind }

const defaults = Scenario {}
const drawn_defaults = Drawn {}

// Simulates village computers that extend one booking log with whoever is awake.
pub data Options {
  members: Count?,  // computers in the village, liars included (26 by default)
  liars: Size?,  // how many of them lie (2 by default)
  rounds: Count = defaults.rounds,  // rounds of voting to run
  awake: Percent?,  // percent of the time that an honest computer is on (40 by default)
  stay: Count?,  // average rounds between a computer's chances to sleep or wake (3 by default)
  delay: Count = defaults.delay,  // most ticks that a message takes; the protocol assumes 10
  // percent of rounds in which half the village is slow to reach the rest
  storms: Percent = defaults.storms,
  seed: u64 = defaults.seed,  // the same seed gives the same run
  watch: Text?,  // show how this honest member, such as Ada, graded each round
  plan: cli.File?,  // run this file's village, in place of --members, --liars, --awake and --stay
}

pub Options is cli.Cli { watch as "--watch NAME", plan as "--plan FILE" }

// It reads the plan, if there is one.
pub fn Options.scenario(self) -> Scenario {
  village: VillageKind = match @plan {
    none => :drawn(@drawn())
    some(file) => :planned(@read_plan(file))
  }

  Scenario { village, rounds: @rounds, delay: @delay, storms: @storms, seed: @seed }
}

fn Options.drawn(self) -> Drawn {
  members = @members else drawn_defaults.members
  liars = @liars else drawn_defaults.liars
  if liars >= members {
    fail cli.invalid("village", "at least one member must be honest")
  }

  Drawn {
    members,
    liars,
    awake: @awake else drawn_defaults.awake,
    stay: @stay else drawn_defaults.stay,
  }
}

fn Options.read_plan(self, file: cli.File) -> Plan {
  if @replaced_by_plan() is some(option) {
    fail cli.invalid("village", "{option} can't be given with --plan")
  }

  // Bytes that aren't UTF-8 make their line bad, unless it's a comment.
  plan.parse(io.read(file.path()).utf8_lossy())
}

fn Options.replaced_by_plan(self) -> LogLine? {
  if @members is not none { return "--members" }
  if @liars is not none { return "--liars" }
  if @awake is not none { return "--awake" }
  if @stay is not none { return "--stay" }
  none
}

// The member that --watch names, if it's given.
pub fn Options.watched(self, scenario: Scenario) -> Member? {
  name = try @watch
  member = find_honest(name, scenario)
    else fail cli.invalid("village", "--watch must name an honest member")
  member
}
