// What can be chosen about a simulated run.
import cli
import ./timetable { delay_bound }

pub type Count = Int where 1 <= it <= 1 << 56  // A Size that is not 0.
pub type Percent = Int where 0 <= it <= 100

// Simulates village computers that extend one booking log with whoever is awake.
pub data Scenario {
  members: Count = 26,  // computers in the village, liars included
  liars: Size = 2,  // how many of them lie
  rounds: Count = 20,  // rounds of voting to run
  awake: Percent = 40,  // percent of the time that an honest computer is on
  stay: Count = 3,  // average rounds between a computer's chances to sleep or wake
  delay: Count = delay_bound,  // most ticks that a message takes; the protocol assumes 10
  storms: Percent = 0,  // percent of rounds in which half the village is slow to reach the rest
  seed: u64 = 1,  // the same seed gives the same run
  watch: Text? = none,  // show how this honest member, such as Ada, graded each round
} where liars < members, "at least one member must be honest"

Scenario is cli.Cli { watch as "--watch NAME" }

// The honest members come first, so this is also the number of the first liar.
pub fn Scenario.honest(self) -> Size { @members - @liars }
