// What can be chosen about a simulated run.
import ./timetable { delay_bound }

pub type Count = Int where 1 <= it <= 1 << 56  // A Size that is not 0.
pub type Percent = Int where 0 <= it <= 100

// The help in options.stet says what each of these means.
pub data Scenario {
  members: Count = 26,
  liars: Size = 2,
  rounds: Count = 20,
  awake: Percent = 40,
  stay: Count = 3,
  delay: Count = delay_bound,
  storms: Percent = 0,
  seed: u64 = 1,
  watch: Text? = none,
} where liars < members

// The honest members come first, so this is also the number of the first liar.
pub fn Scenario.honest(self) -> Size { @members - @liars }
