// What can be chosen about a simulated run. The help in options.stet says what each choice means.
import ./bookings { Booking, Member }
import ./plan { Plan }
import ./timetable { delay_bound }

pub type Count = Int where 1 <= it <= 1 << 56  // A Size that is not 0.
pub type Percent = Int where 0 <= it <= 100

// Who is in a village, when they're on and which nights they want is either drawn at random, or
// written in a plan.
pub type VillageKind = drawn(Drawn) | planned(Plan)

pub data Drawn { members: Count = 26, liars: Size = 2, awake: Percent = 40, stay: Count = 3 }
  where liars < members

pub data Scenario {
  village: VillageKind = :drawn(Drawn {}),
  rounds: Count = 20,
  delay: Count = delay_bound,
  storms: Percent = 0,
  seed: u64 = 1,
}

// The liars are included.
pub fn Scenario.members(self) -> Count {
  match @village {
    :drawn(drawn) => drawn.members
    :planned(plan) => plan.names.size
  }
}

// The honest members come first, so this is also the number of the first liar.
pub fn Scenario.honest(self) -> Count {
  match @village {
    :drawn(drawn) => drawn.members - drawn.liars
    :planned(plan) => plan.spans.size
  }
}

pub fn Scenario.liars(self) -> Size { @members() - @honest() }

// Under a plan, an honest member may only have a night that they asked for.
pub spec fn Scenario.allows(self, booking: Booking) -> Bool {
  :planned(plan) = @village else return true
  booking.member >= @honest()
    or any ask in plan.asks { ask.member == booking.member and ask.night == booking.night }
}

// Under a plan, a computer may only add a booking to a proposal while its owner wants the night.
pub spec fn Scenario.may_add(self, member: Member, night: Size, round: Int) -> Bool {
  :planned(plan) = @village else return true
  plan.wants(member, night, round)
}
