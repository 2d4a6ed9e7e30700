// Says why an item gets no more than the best plan gives it.
import ./history { UnitId }
import ./plan { Case, Match, Plan }
import ./policy { Facts, Item, Obstacle }
import ./purchase { Outcome, Price }

pub type Explanation =
  | bought(receipt: Text, obstacles: List<Obstacle>)  // A refund has no obstacles.
  | all_returned  // Each unit has come back before, or explains another of these items.
  | never_bought

pub fn explain(case: Case, plan: Plan, at: Size) -> Explanation {
  item = case.visit.items[at]
  id = plan.matches[at]?.unit else return explain_refusal(case, plan, item)
  if case.unit(id).role is :gift(_) { return :bought(id.receipt, [:free_gift]) }

  facts = case.facts(with_companions(case, plan, id), id)
  obstacles = case.policy.obstacles(:refund, item, facts)
  if not obstacles.is_empty() { return :bought(id.receipt, obstacles) }

  // Either it's refunded, or it cost nothing and its refund isn't worth what that would take.
  :bought(id.receipt, case.policy.obstacles(:refund, item, case.facts(plan, id)))
}

// Supposes that a unit's set is refunded and its purchase's gifts go back, as far as what's on the
// counter allows. Otherwise they'd be blamed whenever something else held the refund back.
fn with_companions(case: Case, take plan: Plan, id: UnitId) -> Plan {
  for companion in companions(case, id) {
    unit = case.unit(companion)
    is_gift = unit.role is :gift(_)
    outcome: Outcome = if is_gift { :given_back } else { :refunded }
    fit = List.filled_by(plan.matches.size, at => at).filter(at => {
      item = case.visit.items[at]
      item.product == unit.product
        and case.permits(outcome, item, Facts { age: 0, has_receipt: true, is_gift })
    })

    chosen = fit.first_where(at => plan.matches[at]?.unit == companion)
      else fit.first_where(at => is_to_spare(case, plan, at, id))
      else continue
    plan.matches[chosen] = Match { unit: companion, outcome }
  }

  plan
}

// The held units that a refund may depend on: its set, and then the gifts that need the most first.
fn companions(case: Case, id: UnitId) -> List<UnitId> {
  role = case.unit(id).role
  needs_set = role is :piece(_) and case.policy.broken_set is not :refund
  var pieces = List<UnitId>(), gifts = List<(Price, UnitId)>()
  for index, unit in case.purchase(id.receipt).units {
    if needs_set and unit.role == role and unit.returned is none {
      pieces.push(UnitId { ..id, index })
    }

    if unit.minimum_spend() is some(minimum) { gifts.push((minimum, UnitId { ..id, index })) }
  }

  gifts.sort_with((a, b) => a.0 > b.0)
  pieces + gifts.map(gift => gift.1)
}

// Whether an item could help a unit to its refund, without losing its own or breaking up a set.
fn is_to_spare(case: Case, plan: Plan, at: Size, id: UnitId) -> Bool {
  matched = plan.matches[at] else return true
  matched.unit != id
    and matched.outcome is :exchanged
    and (case.policy.broken_set is :refund
      or case.facts(plan, matched.unit).rest_of_set is none | some(:nothing))
}

// Explains by the unit that came closest.
fn explain_refusal(case: Case, plan: Plan, item: Item) -> Explanation {
  units = case.units_of(item.product)
  if units.is_empty() { return :never_bought }

  free = units.filter(id => case.history.holds(id) and plan.item_for(id) is none)
  closest = free.min_by(id => {
    facts = case.facts_alone(id)
    (facts.is_gift, case.policy.obstacles(:exchange, item, facts).size, facts.age)
  }) else return :all_returned

  // Its set is blamed last, since what stops this piece may be all that stops the others.
  own = case.policy.obstacles(:exchange, item, case.facts_alone(closest))
  if not own.is_empty() { return :bought(closest.receipt, own) }
  :bought(closest.receipt, case.policy.obstacles(:exchange, item, case.facts(plan, closest)))
}
