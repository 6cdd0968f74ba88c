// Decides which honest computers are on. One can doze off or wake at any tick.
import random { Rng }
import ./hours { Hours }
import ./scenario { Percent, Scenario }
import ./timetable { ticks_per_round }

pub type Attendance {
  scenario: Scenario,
  rng: Rng,
  planned: List<Hours>?,  // Without a plan, who is on is drawn at random.
  pub readonly is_awake: List<Bool>,
}

pub fn Attendance.new(scenario: Scenario, seed: u64) -> Attendance {
  var rng = random.new(seed)
  is_awake = List.filled_by(scenario.honest(), _ => draw(edit rng, scenario.awake))
  planned = scenario.plan.map(plan => plan.spans.map(spans => Hours.new(spans)))
  Attendance { scenario, rng, planned, is_awake }
}

pub fn Attendance.tick(edit self, now: Size) {
  if edit @planned is some(planned) {
    for member, edit hours in planned { @is_awake[member] = hours.is_on_at(now) }
    return
  }

  // Drawing a computer's state afresh, and not flipping it, keeps the average at `scenario.awake`.
  for edit is_awake in @is_awake {
    if @rng.below(ticks_per_round) == 0 and @rng.below(@scenario.stay) == 0 {
      is_awake = draw(edit @rng, @scenario.awake)
    }
  }
}

fn draw(edit rng: Rng, chance: Percent) -> Bool { rng.below(100) < chance }

test "computers are on for the share of the time that was asked for" {
  (awake, low, high) = each((0, 0, 0), (35, 32, 38), (100, 100, 100))
  var attendance = Attendance.new(Scenario { members: 100, liars: 0, awake, stay: 1 }, 1), total = 0
  for now in 0..5000 {
    attendance.tick(now)
    total += attendance.is_awake.count(is_awake => is_awake)
  }

  expect low * 5000 <= total <= high * 5000
}
