// Says why an item gets no more than the best plan gives it.
import ./history { UnitId }
import ./plan { Case, Plan }
import ./policy { Facts, Item, Obstacle }

pub type Explanation =
  | bought(receipt: Text, obstacles: List<Obstacle>)  // A refund has no obstacles.
  | all_returned  // Each unit has come back before, or explains another of these items.
  | never_bought

pub fn explain(case: Case, plan: Plan, at: Size) -> Explanation {
  item = case.visit.items[at]
  id = plan.matches[at]?.unit else return explain_refusal(case, plan, item)
  if case.unit(id).role is :gift(_) { return :bought(id.receipt, [:free_gift]) }

  facts = case.facts(with_set_refunded(case, plan, id), id)
  :bought(id.receipt, case.policy.obstacles(:refund, item, facts))
}

// Supposes that every piece of a unit's set that's fit for a refund gets one. Otherwise a whole set
// that's held back by its receipt or a gift would be called broken.
fn with_set_refunded(case: Case, take plan: Plan, id: UnitId) -> Plan {
  role = case.unit(id).role
  if role is not :piece(_) or case.policy.broken_set is :refund { return plan }
  for at, item in case.visit.items {
    edit matched = plan.matches[at] else continue
    is_in_set = matched.unit.receipt == id.receipt and case.unit(matched.unit).role == role
    if is_in_set and case.policy.allows(:refund, item, Facts { age: 0, has_receipt: true }) {
      matched.outcome = :refunded
    }
  }

  plan
}

// Explains by the unit that came closest.
fn explain_refusal(case: Case, plan: Plan, item: Item) -> Explanation {
  units = case.units_of(item.product)
  if units.is_empty() { return :never_bought }

  free = units.filter(id => case.history.holds(id) and plan.item_for(id) is none)
  closest = free.min_by(id => {
    facts = case.facts_alone(id)
    (facts.is_gift, case.policy.obstacles(:exchange, item, facts).size, facts.age)
  }) else return :all_returned

  // Its set is blamed last, since what stops this piece may be all that stops the others.
  own = case.policy.obstacles(:exchange, item, case.facts_alone(closest))
  if not own.is_empty() { return :bought(closest.receipt, own) }
  :bought(closest.receipt, case.policy.obstacles(:exchange, item, case.facts(plan, closest)))
}
