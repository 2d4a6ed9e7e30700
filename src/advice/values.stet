// Works out whether following a suggestion would lower the value of what's on the counter.
import ../plan { Case, Plan }
import ../purchase { Money }
import ../work
import ./extras { Extra }
import ./promises { cents_here, is_warning_for }
import ./trials { Trials }

// What all the items on the counter are worth now, and once a suggestion is followed with its
// products sealed. What's brought isn't counted.
pub data LoweredValue { from: Money, to: Money }

// The extras have to be ones that were found to help.
pub fn lowered_by(bring: [Extra], edit trials: Trials) -> LoweredValue? {
  claim is_warning_for(trials.case, trials.plan, bring, result)

  trials.upkeep -= work.of(trials.case.visit.items.size, 60.0)
  from = value_here(trials.case, trials.plan)
  to = value_here(trials.case, trials.plan_for(bring))
  if to < from { LoweredValue { from, to } } else { none }
}

// The whole value that a plan gives the items that are on the counter now.
fn value_here(case: Case, plan: Plan) -> Money {
  claim result.units == cents_here(case, plan.matches)

  var total: Money = 0
  for at in 0..case.visit.items.size { total += case.value(plan, at) }
  total
}
