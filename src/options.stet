// The command line, and the scenario that it asks for.
import cli
import ./scenario { Count, Percent, Scenario }

const defaults = Scenario {}

// Simulates village computers that extend one booking log with whoever is awake.
pub data Options {
  members: Count?,  // computers in the village, liars included (26 by default)
  liars: Size?,  // how many of them lie (2 by default)
  rounds: Count = defaults.rounds,  // rounds of voting to run
  awake: Percent?,  // percent of the time that an honest computer is on (40 by default)
  stay: Count?,  // average rounds between a computer's chances to sleep or wake (3 by default)
  delay: Count = defaults.delay,  // most ticks that a message takes; the protocol assumes 10
  // percent of rounds in which half the village is slow to reach the rest
  storms: Percent = defaults.storms,
  seed: u64 = defaults.seed,  // the same seed gives the same run
  watch: Text?,               // show how this honest member, such as Ada, graded each round
}

pub Options is cli.Cli { watch as "--watch NAME" }

pub fn Options.scenario(self) -> Scenario {
  members = @members else defaults.members
  liars = @liars else defaults.liars
  if liars >= members {
    fail cli.invalid("village", "at least one member must be honest")
  }

  Scenario {
    members,
    liars,
    rounds: @rounds,
    awake: @awake else defaults.awake,
    stay: @stay else defaults.stay,
    delay: @delay,
    storms: @storms,
    seed: @seed,
    watch: @watch,
  }
}
