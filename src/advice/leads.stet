// Finds an item's leads, which are the units that it might be taken as for a better remedy.
import ../history { UnitId }
import ../plan { Plan }
import ../policy { Facts, Remedy }
import ../work { Work }
import ./home { Home }

// There are none if the item has the remedy already, or if the budget runs out.
pub fn find(home: Home, plan: Plan, at: Size, remedy: Remedy, edit budget: Work) -> List<UnitId> {
  terms = home.case.policy
  item = home.case.visit.items[at]
  if not remedy.beats(plan.remedy(at)) { return [] }
  if not terms.allows(remedy, item, Facts { age: 0, has_receipt: true }) { return [] }

  // Units with the same receipt and role, or from identical sets, call for the same extras, so one
  // stands for them all. But one that credit paid for can't stand for one that may be refunded.
  var ids = units_open_to(home, plan, at, edit budget)
  ids.dedup_by(
    id => (
      id.receipt,
      home.case.unit(id).minimum_spend(),
      home.rest_of_set(id),
      facts_at_best(home, id).is_all_credit,
    )
  )
  ids.filter(id => terms.allows(remedy, item, facts_at_best(home, id)))
}

// A unit that explains an identical item is left to that item.
fn units_open_to(home: Home, plan: Plan, at: Size, edit budget: Work) -> List<UnitId> {
  items = home.case.visit.items
  held = home.units_in_time(items[at].product)
  if budget < 0.0 or held.is_empty() { return [] }

  var spoken_for = Set<UnitId>()
  for other, entry in plan.matches {
    if other != at and entry is some(matched) and items[other] == items[at] {
      spoken_for.add(matched.unit)
    }
  }

  ids = held.filter(id => not spoken_for.has(id))
  cost = work.of(items.size, 5.0)
    + work.of(spoken_for.size + held.size, 60.0)
    + work.of(ids.size, 400.0)
    + work.of(ids.sum(id => home.set_of(id).size), 50.0)
  if work.afford(edit budget, cost) { ids } else { [] }
}

// The facts about a unit if the customer brought its receipt, its set and its gifts.
fn facts_at_best(home: Home, id: UnitId) -> Facts {
  home.case.facts_given(id, true, home.case.purchase(id.receipt).is_all_credit(home.set_of(id)))
}
