// A plan says which purchased unit each item is taken to be, and what happens to it. This module
// judges plans, and knows nothing about how they're found.
import json { Json }
import time { Date }
import ./fairness {
  cents_left, cents_withdrawn, gets, honors_fault, honors_faults, is_fair, is_fair_match,
  is_paid_by_credit, is_whole, kept_gifts_qualify,
}
import ./history { History, UnitId }
import ./policy { Facts, Item, Name, Policy, Remedy }
import ./purchase { Money, Outcome, Price, Purchase, Unit }

pub data Visit { date: Date, receipts: List<Name> = [], items: List<Item> }
pub Visit is Json

// All that a decision depends on.
pub data Case { policy: Policy, history: read History, visit: read Visit }

pub data Match { unit: UnitId, outcome: Outcome }

// `matches` has an entry for each of the visit's items, which is none if the item isn't taken.
pub data Plan { matches: List<Match?> }

pub fn Plan.remedy(self, item: Size) -> Remedy { @matches[item]?.outcome.remedy else :nothing }

pub fn Plan.units_taken(self) -> Set<UnitId> { Set.of(@matches.filter_map(entry => entry?.unit)) }

// The position of the item that's taken to be this unit.
pub fn Plan.item_for(self, id: UnitId) -> Size? {
  @matches.find_where(entry => entry is some(matched) and matched.unit == id)
}

// The same for each unit of a purchase, in one pass.
pub fn Plan.items_in(self, receipt: Str, unit_count: Size) -> List<Size?> {
  claim result.size == unit_count
  claim every index, item in result {
    if item is some(at) {
      at < @matches.size
        and @matches[at] is some(matched)
        and matched.unit.receipt == receipt
        and matched.unit.index == index
    }
  }

  var items: List<Size?> = List.filled(unit_count, none)
  for at, entry in reverse @matches {
    if entry is some(matched) and matched.unit.receipt == receipt { items[matched.unit.index] = at }
  }

  items
}

fn Plan.outcome_of(self, item: Size?) -> Outcome? { @matches[try item]?.outcome }

pub fn Case.purchase(self, receipt: Str) -> read Purchase {
  @history.purchases.get(receipt) else panic("the receipt came from this history")
}

pub fn Case.unit(self, id: UnitId) -> read Unit {
  @history.unit(id) else panic("the id came from this history")
}

// What an item is refunded or exchanged for.
pub fn Case.value(self, plan: Plan, item: Size) -> Price {
  if plan.matches[item] is some(matched) { @unit(matched.unit).paid } else { 0 }
}

// The part of that which a refund leaves as credit.
pub fn Case.stays_credit(self, plan: Plan, item: Size) -> Price {
  matched = plan.matches[item] else return 0
  @unit(matched.unit).stays_credit(matched.outcome, @visit.items[item].reason)
}

// What an item is paid in money.
pub fn Case.money_back(self, plan: Plan, item: Size) -> Price {
  matched = plan.matches[item] else return 0
  @unit(matched.unit).money_back(matched.outcome, @visit.items[item].reason)
}

// Every unit of these products that was bought by the day of the visit, even if it has come back.
pub fn Case.units_of(self, products: [Name]) -> Map<Text, List<UnitId>> {
  var ids = Map<Text, List<UnitId>>()
  if products.is_empty() { return ids }

  for product in products { ids[product] = [] }
  for receipt, bought in @history.purchases {
    if bought.date > @visit.date { continue }
    for index, unit in bought.units {
      if edit ids.get(unit.product) is some(found) { found.push(UnitId { receipt, index }) }
    }
  }

  ids
}

pub fn Case.allows(self, plan: Plan) -> Bool {
  // Each item that's taken has a unit to itself, of its own product, that the customer holds.
  claim if result {
    plan.matches.size == @visit.items.size and every at, entry in plan.matches {
      if entry is some(matched) {
        @history.unit(matched.unit) is some(unit)
          and unit.returned is none
          and unit.product == @visit.items[at].product
          and every earlier in 0..at { plan.matches[earlier]?.unit != matched.unit }
      }
    }
  }

  // Each outcome is within the windows and terms, sets and gifts included.
  claim if result { is_fair(@policy, @history, @visit, plan.matches) }

  plan.matches.size == @visit.items.size
    and every item in 0..plan.matches.size { @allows_match(plan, item) }
}

fn Case.allows_match(self, plan: Plan, at: Size) -> Bool {
  claim if result and plan.matches[at] is some(matched) {
    is_fair_match(@policy, @history, @visit, plan.matches, @visit.items[at], matched)
  }

  matched = plan.matches[at] else return true
  item = @visit.items[at]
  plan.item_for(matched.unit) == at
    and @is_returnable(matched.unit)
    and @unit(matched.unit).product == item.product
    and @permits(matched.outcome, item, @facts(plan, matched.unit))
}

// Whether an allowed plan gives each faulty item the best remedy that's left for it.
pub fn Case.honors_faults(self, plan: Plan) -> Bool {
  require plan.matches.size == @visit.items.size
  claim if result { honors_faults(@policy, @history, @visit, plan.matches) }

  left = @left_for_faults(plan)
  every at, item in @visit.items { item.reason is :unwanted or @honors_fault(plan, at, left) }
}

// By product, the best remedy that a fault could get from a unit that the plan leaves. Any such
// unit would earn an exchange, and one that was paid for would earn a refund.
fn Case.left_for_faults(self, plan: Plan) -> Map<Text, Remedy> {
  claim covers_history(self, plan, result)

  var left = Map<Text, Remedy>()
  for item in @visit.items {
    if item.reason is :faulty { left[item.product] = :nothing }
  }

  taken = plan.units_taken()
  for receipt, bought in @history.purchases {
    invariant every other, done in @history.purchases {
      _rest.has(other) or covers_purchase(self, plan, left, other, done)
    }

    if bought.date > @visit.date { continue }
    if time.days_between(bought.date, @visit.date) > @policy.faulty_days { continue }
    spec before = left
    for index, unit in bought.units {
      invariant every done in 0..index {
        covers_unit(plan, left, receipt, done, bought.units[done])
      }

      invariant every product, best in left {
        before.get(product) is some(was) and not was.beats(best)
      }

      edit best = left.get(unit.product) else continue
      if best is :refund or unit.returned is not none { continue }
      if taken.has(UnitId { receipt, index }) { continue }
      best = if unit.role is :gift(_) { :exchange } else { :refund }
    }
  }

  left
}

// Whether `left` has at least the remedy that each unit would earn a fault, if the plan leaves it.
spec fn covers_history(case: Case, plan: Plan, left: Map<Text, Remedy>) -> Bool {
  every receipt, bought in case.history.purchases {
    covers_purchase(case, plan, left, receipt, bought)
  }
}

spec fn covers_purchase(
  case: Case,
  plan: Plan,
  left: Map<Text, Remedy>,
  receipt: Str,
  bought: Purchase,
) -> Bool {
  bought.date > case.visit.date
    or time.days_between(bought.date, case.visit.date) > case.policy.faulty_days
    or every index, unit in bought.units { covers_unit(plan, left, receipt, index, unit) }
}

spec fn covers_unit(
  plan: Plan,
  left: Map<Text, Remedy>,
  receipt: Str,
  index: Int,
  unit: Unit,
) -> Bool {
  best = left.get(unit.product) else return true
  unit.returned is not none
    or fairness.is_taken(plan.matches, plan.matches.size, receipt, index)
    or best is :refund
    or (best is :exchange and unit.role is :gift(_))
}

fn Case.honors_fault(self, plan: Plan, at: Size, left: Map<Text, Remedy>) -> Bool {
  proved require covers_history(self, plan, left)
  claim if result and @visit.items[at].reason is :faulty {
    honors_fault(@policy, @history, @visit, plan.matches, @visit.items[at], plan.matches[at])
  }

  item = @visit.items[at]
  matched = plan.matches[at] else return left[item.product] is :nothing
  id = matched.unit
  match matched.outcome {
    :refunded => true
    :exchanged => {
      item.prefers_exchange or (@unit(id).role is :gift(_) and left[item.product] is not :refund)
    }
    :given_back => @unit(id).role is :gift(minimum) and @spend_after(plan, id.receipt) < minimum
  }
}

// Whether a purchase is within the last window. After that, a gift can still be given back.
pub fn Case.is_in_time(self, receipt: Str) -> Bool {
  0 <= time.days_between(@purchase(receipt).date, @visit.date) <= @policy.faulty_days
}

// Whether the unit was bought by the day of the visit, and hasn't come back.
pub fn Case.is_returnable(self, id: UnitId) -> Bool {
  @history.holds(id) and @purchase(id.receipt).date <= @visit.date
}

pub fn Case.permits(self, outcome: Outcome, item: Item, facts: Facts) -> Bool {
  match outcome {
    :refunded | :exchanged => @policy.allows(outcome.remedy, item, facts)
    :given_back => facts.is_gift and @policy.takes_gift_back(item)
  }
}

// The facts about a unit if no gift and no other piece stood in its way.
//
// Credit counts against a piece only if it paid for the whole set. Looking through a purchase for
// each of its pieces would be too slow, so the caller says whether it did. The search doesn't say,
// and leaves it to `Ties.add_sets` to ask once for each set.
pub fn Case.facts_given(
  self,
  id: UnitId,
  has_receipt: Bool,
  is_set_all_credit: Bool = false,
) -> Facts {
  bought = @purchase(id.receipt)
  unit = bought.units[id.index]
  Facts {
    age: time.days_between(bought.date, @visit.date),
    has_receipt,
    is_gift: unit.role is :gift(_),
    is_all_credit: if unit.role is :piece(_) { is_set_all_credit } else { unit.is_all_credit() },
  }
}

// The facts about a unit, given what the plan does with all the others.
pub fn Case.facts(self, plan: Plan, id: UnitId) -> Facts {
  claim result.is_all_credit == is_paid_by_credit(@purchase(id.receipt), @unit(id))

  has_receipt = @visit.receipts.any(shown => shown == id.receipt)
  Facts {
    ..@facts_given(id, has_receipt, @purchase(id.receipt).is_in_all_credit_set(id.index)),
    rest_of_set: @rest_of_set(plan, id),
    gift_needs_it: @gift_needs(plan, id),
  }
}

fn Case.rest_of_set(self, plan: Plan, id: UnitId) -> Remedy? {
  claim (result is not none) == (@unit(id).role is :piece(_))
  claim if result == :refund {
    is_whole(@purchase(id.receipt), plan.matches, id, @unit(id).role, :refunded)
  }

  claim if result is some(:refund | :exchange) {
    is_whole(@purchase(id.receipt), plan.matches, id, @unit(id).role, :exchanged)
  }

  :piece(set) = @unit(id).role else return none
  units = @purchase(id.receipt).units
  items = plan.items_in(id.receipt, units.size)
  var worst = Remedy.refund
  for index, piece in units {
    if index == id.index or piece.role != :piece(set) { continue }
    outcome = piece.returned?.outcome else plan.outcome_of(items[index])
    worst = policy.worse(worst, outcome?.remedy else :nothing)
  }

  worst
}

fn Case.gift_needs(self, plan: Plan, id: UnitId) -> Bool {
  claim result or kept_gifts_qualify(@purchase(id.receipt), id.receipt, @visit.items, plan.matches)

  var spend = @spend_after(plan, id.receipt)
  is_deducted = plan.item_for(id) is some(item) and @lowers_spend(plan, item)
  if not is_deducted { spend -= @unit(id).money_part() }
  units = @purchase(id.receipt).units
  items = plan.items_in(id.receipt, units.size)
  for index, unit in units {
    minimum = unit.minimum_spend() else continue
    if spend < minimum and plan.outcome_of(items[index]) != :given_back { return true }
  }

  false
}

// The spending that would still count toward a purchase's gifts once the plan was carried out.
pub fn Case.spend_after(self, plan: Plan, receipt: Str) -> Money {
  claim result.units == cents_left(@purchase(receipt), receipt, @visit.items, plan.matches)

  bought = @purchase(receipt)
  var spend = bought.spend()
  for at, entry in plan.matches {
    id = entry?.unit else continue
    if id.receipt == receipt and @lowers_spend(plan, at) {
      spend -= bought.units[id.index].money_part()
    }
  }

  spend
}

fn Case.lowers_spend(self, plan: Plan, item: Size) -> Bool {
  plan.matches[item] is some(matched)
    and purchase.lowers_spend(matched.outcome, @visit.items[item].reason)
}
