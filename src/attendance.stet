// Decides which honest computers are on. One can doze off or wake at any tick.
import random { Rng }
import ./hours { Hours }
import ./scenario { Drawn, Percent, Scenario }
import ./timetable { ticks_per_round }

pub type Attendance { source: Source, pub readonly is_awake: List<Bool> }

type Source = drawn(Drawn, Rng) | planned(List<Hours>)

// Only a drawn village uses the seed.
pub fn Attendance.new(scenario: Scenario, seed: u64) -> Attendance {
  match scenario.village {
    :drawn(drawn) => {
      var rng = random.new(seed)
      is_awake = List.filled_by(scenario.honest(), _ => draw(edit rng, drawn.awake))
      Attendance { source: :drawn(drawn, rng), is_awake }
    }
    :planned(plan) => Attendance {
      source: :planned(plan.spans.map(spans => Hours.new(spans))),
      is_awake: List.filled(scenario.honest(), false),  // Nobody is on before the first tick.
    }
  }
}

pub fn Attendance.tick(edit self, now: Size) {
  match edit @source {
    :drawn(drawn, rng) => redraw_some(edit @is_awake, drawn, edit rng)
    :planned(planned) => for member, edit hours in planned {
      @is_awake[member] = hours.is_on_at(now)
    }
  }
}

// Drawing a computer's state afresh, and not flipping it, keeps the average at `drawn.awake`.
fn redraw_some(edit states: List<Bool>, drawn: Drawn, edit rng: Rng) {
  for edit is_awake in states {
    if rng.below(ticks_per_round) == 0 and rng.below(drawn.stay) == 0 {
      is_awake = draw(edit rng, drawn.awake)
    }
  }
}

fn draw(edit rng: Rng, chance: Percent) -> Bool { rng.below(100) < chance }

test "computers are on for the share of the time that was asked for" {
  (awake, low, high) = each((0, 0, 0), (35, 32, 38), (100, 100, 100))
  drawn = Drawn { members: 100, liars: 0, awake, stay: 1 }
  var attendance = Attendance.new(Scenario { village: :drawn(drawn) }, 1), total = 0
  for now in 0..5000 {
    attendance.tick(now)
    total += attendance.is_awake.count(is_awake => is_awake)
  }

  expect low * 5000 <= total <= high * 5000
}
