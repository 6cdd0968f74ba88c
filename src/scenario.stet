// What can be chosen about a simulated run.
import ./bookings { Booking, Member }
import ./plan { Plan }
import ./timetable { delay_bound }

pub type Count = Int where 1 <= it <= 1 << 56  // A Size that is not 0.
pub type Percent = Int where 0 <= it <= 100

// The help in options.stet says what each of these means.
pub data Scenario {
  members: Count = 26,
  liars: Size = 2,
  rounds: Count = 20,
  awake: Percent = 40,
  stay: Count = 3,
  delay: Count = delay_bound,
  storms: Percent = 0,
  seed: u64 = 1,
  plan: Plan? = none,  // With one, `awake` and `stay` aren't used.
}
  where liars < members,
    if plan is some(it) {
      it.names.size == members and it.spans.size == members - liars
    } else {
      true
    }

// The same run, but of the plan's village.
pub fn Scenario.with_plan(self, take plan: Plan) -> Scenario {
  Scenario { ..self, members: plan.names.size, liars: plan.names.size - plan.spans.size, plan }
}

// The honest members come first, so this is also the number of the first liar.
pub fn Scenario.honest(self) -> Size { @members - @liars }

// Under a plan, an honest member may only have a night that they asked for.
pub spec fn Scenario.allows(self, booking: Booking) -> Bool {
  planned = @plan else return true
  booking.member >= @honest()
    or any ask in planned.asks { ask.member == booking.member and ask.night == booking.night }
}

// Under a plan, a computer may only add a booking to a proposal while its owner wants the night.
pub spec fn Scenario.may_add(self, member: Member, night: Size, round: Int) -> Bool {
  planned = @plan else return true
  planned.wants(member, night, round)
}
