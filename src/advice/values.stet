// Works out whether following a suggestion would lower the value of what's on the counter.
import ../plan { Case, Plan }
import ../purchase { Money }
import ./promises { cents_here, tells_of }

// What all the items on the counter are worth now, and once a suggestion is followed with its
// products sealed. What's brought isn't counted.
pub data LoweredValue { from: Money, to: Money }

// `next` is the plan once the suggestion is followed.
pub fn lowered(case: Case, plan: Plan, next: Plan) -> LoweredValue? {
  claim tells_of(result, cents_here(case, plan.matches), cents_here(case, next.matches))

  from = value_here(case, plan)
  to = value_here(case, next)
  if to < from { LoweredValue { from, to } } else { none }
}

// The whole value that a plan gives the items that are on the counter now.
fn value_here(case: Case, plan: Plan) -> Money {
  claim result.units == cents_here(case, plan.matches)

  var total: Money = 0
  for at in 0..case.visit.items.size { total += case.value(plan, at) }
  total
}
