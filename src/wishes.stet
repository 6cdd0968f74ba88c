// Tells each honest computer, as a round begins, which nights its owner wants.
import random { Rng }
import ./computer { Computer }
import ./nights { draw_free_night }
import ./plan { Plan }
import ./scenario { Scenario }

// No computer has a wish that its owner has withdrawn by this round, and not asked for again.
pub spec fn wish_as_planned(computers: [Computer], round: Int, scenario: Scenario) -> Bool {
  every member, computer in computers {
    every night in computer.node.wishes { scenario.may_add(member, night, round) }
  }
}

pub fn make_wishes(round: Size, scenario: Scenario, edit computers: List<Computer>, edit rng: Rng) {
  proved require wish_as_planned(computers, round - 1, scenario)
  claim wish_as_planned(computers, round, scenario)

  match scenario.village {
    :drawn(_) => draw_wishes(edit computers, edit rng)
    :planned(plan) => follow_plan(round, plan, edit computers)
  }
}

// Each villager wants one night at a time, which looks free on their own computer.
fn draw_wishes(edit computers: List<Computer>, edit rng: Rng) {
  for edit computer in computers {
    if computer.node.wishes.is_empty() {
      computer.add_wish(draw_free_night(computer.node.standing.decided, edit rng))
    }
  }
}

fn follow_plan(round: Size, plan: Plan, edit computers: List<Computer>) {
  proved require are_wanted(computers, round - 1, plan)
  claim are_wanted(computers, round, plan)

  // These come first, since they don't cover an ask in the same round.
  for at, withdrawal in plan.withdrawals {
    invariant are_wanted(computers, round - 1, plan)
    invariant every done in plan.withdrawals[..at] {
      if done.round == round { not computers[done.member].node.wishes.has(done.night) }
    }

    if withdrawal.round == round { computers[withdrawal.member].drop_wish(withdrawal.night) }
  }

  for ask in plan.asks {
    invariant are_wanted(computers, round, plan)

    if ask.round == round { computers[ask.member].add_wish(ask.night) }
  }
}

spec fn are_wanted(computers: [Computer], round: Int, plan: Plan) -> Bool {
  every member, computer in computers {
    every night in computer.node.wishes { plan.wants(member, night, round) }
  }
}
