// What can be chosen about a simulated run.
import ./timetable { delay_bound }

pub type Count = Size where it >= 1, "must be at least 1"
pub type Percent = Int where 0 <= it <= 100, "must be from 0 to 100"

pub data Scenario {
  members: Count = 21,  // computers in the village, liars included
  liars: Size = 2,  // how many of them lie
  rounds: Count = 20,  // rounds of voting to run
  awake: Percent = 35,  // percent of the time that an honest computer is on
  stay: Count = 6,  // average rounds between a computer's chances to sleep or wake
  delay: Count = delay_bound,  // most ticks that a message takes; the protocol assumes 10
  storms: Percent = 0,  // percent of rounds in which half the village is slow to reach the rest
  seed: u64 = 1,  // the same seed gives the same run
} where liars < members, "at least one member must be honest"

// The honest members come first, so this is also the number of the first liar.
pub fn Scenario.honest(self) -> Size { @members - @liars }
