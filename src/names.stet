// What the members are called, in the report and on the command line.
import ./bookings { Booking, Member }
import ./scenario { Scenario }

const first_names: List<Text> = [
  "Ada", "Ben", "Cy", "Dot", "Eli", "Fay", "Gus", "Hal", "Ida", "Jo", "Kit", "Lou", "Mae",
  "Ned", "Oz", "Pam", "Quin", "Ray", "Sue", "Tom", "Una", "Val", "Wes", "Xia", "Yan", "Zoe",
]

pub fn name_of(member: Member, scenario: Scenario) -> Text {
  match scenario.village {
    :drawn(_) => stock_name(member)
    :planned(plan) => plan.names[member]
  }
}

// After Zoe comes Ada2.
fn stock_name(member: Member) -> Text {
  name = first_names[member % first_names.size]
  if member < first_names.size { name } else { "{name}{member / first_names.size + 1}" }
}

expect [0, 25, 26].map(member => name_of(Size(member), Scenario {})) == ["Ada", "Zoe", "Ada2"]

// The name matches in any case.
pub fn find_honest(name: Str, scenario: Scenario) -> Member? {
  for member in 0..scenario.honest() {
    if name_of(member, scenario).equals_no_case_ascii(name) { return member }
  }

  none
}

pub fn describe(booking: Booking, scenario: Scenario) -> Text {
  "night {booking.night} for {name_of(booking.member, scenario)}"
}
