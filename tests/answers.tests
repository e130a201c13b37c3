// Helpers that give a Case to the package, and check its answer against the model.

import chafing { Gap, Plan, Undecided }
import ./model { Case }

// Calls `plan` before service, and `replan` during it. Without `max_dead_ends`, they use their own
// default, so that it's tested too.
pub fn plan_of(case: Case, max_dead_ends: Size? = none) -> Plan {
  buffet = case.buffet()
  match (case.now, max_dead_ends) {
    (none, none) => chafing.plan(buffet, (dish, _) => case.limit_of(dish))
    (none, some(most)) => chafing.plan(buffet, (dish, _) => case.limit_of(dish), most)
    (some(now), none) => chafing.replan(buffet, (dish, _) => case.limit_of(dish), now, case.record)
    (some(now), some(most)) =>
      chafing.replan(buffet, (dish, _) => case.limit_of(dish), now, case.record, most)
  }
}

pub type Answer = planned(Plan) | refused(Gap) | undecided(Undecided)

// Plans a case that has no mistakes, and checks that the plan or the refusal keeps the rules.
pub fn checked_answer(case: Case, max_dead_ends: Size? = none) -> Answer {
  plan = plan_of(case, max_dead_ends) catch e {
    (gap, answer) = match e {
      Gap(refused) => (refused, Answer.refused(refused))
      Undecided(stopped) => (stopped.gap, Answer.undecided(stopped))
      else => panic("the case has no mistakes")
    }

    model.expect_first_gap(case, gap)
    model.expect_named(case, "{e}")
    return answer
  }

  model.expect_plan(case, plan)
  :planned(plan)
}

// Returns the minute and dish of a case's gap, or none if it's planned. The answer is checked, and
// has to be decided and exact.
pub fn exact_gap(case: Case) -> (Int, Text)? {
  answer = checked_answer(case)
  if answer is :planned(_) { return none }
  :refused(gap) = answer else panic("the search was stopped")
  expect gap.is_exact
  (gap.minute, gap.item.dish)
}
