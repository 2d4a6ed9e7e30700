// Finds the refunded items that would be worth more as an exchange, at no cost to any other. Each
// is tried by deciding the visit again, with that item alone marked as preferring one.
import ./history { History }
import ./piles
import ./plan { Case, Match, Plan, Visit }
import ./policy { Item }
import ./purchase { Money, Price }
import ./search
import ./work { Work }

pub data DearerExchange { value: Price, receipt: Text }

// There's an entry for each item. If some trial was too much work, then an offer may be missing.
pub data Exchanges { offers: List<DearerExchange?>, is_cut_short: Bool }

// Whether the offer is what the item gets in the `after` plan, is more than the whole value of the
// refund that it got `before`, and costs no other item anything.
pub spec fn is_kept(
  past: History,
  items: [Item],
  before: [Match?],
  after: [Match?],
  at: Int,
  offer: DearerExchange,
) -> Bool {
  0 <= at < before.size
    and after.size == before.size
    and items.size == before.size
    and before[at]?.outcome == :refunded
    and after[at]?.outcome == :exchanged
    and after[at]?.unit.receipt == offer.receipt
    and cents_for(past, after[at]) == offer.value.units
    and cents_for(past, before[at]) < offer.value.units
    and every other, was in before {
      other == at or is_no_worse(past, items[other], after[other], was)
    }
}

pub spec fn is_no_worse(past: History, item: Item, now: Match?, was: Match?) -> Bool {
  cents_for(past, now) >= cents_for(past, was)
    and cents_in_money(past, item, now) >= cents_in_money(past, item, was)
    and (was?.outcome != :refunded or now?.outcome == :refunded)
    and (was?.outcome != :exchanged or now?.outcome is some(:refunded | :exchanged))
}

pub spec fn cents_for(past: History, entry: Match?) -> Int {
  matched = entry else return 0
  past.unit(matched.unit)?.paid.units else 0
}

pub spec fn cents_in_money(past: History, item: Item, entry: Match?) -> Int {
  some(Match { unit: id, outcome: :refunded }) = entry else return 0
  unit = past.unit(id) else return 0
  if item.reason is :faulty { unit.paid.units } else { unit.paid.units - unit.credit.units }
}

// Whether the search decides the marked visit, and keeps the offer.
pub spec fn works(case: Case, plan: Plan, at: Size, offer: DearerExchange) -> Bool {
  plan_if_preferred(case, at) is some(next)
    and is_kept(case.history, case.visit.items, plan.matches, next.matches, at, offer)
}

pub fn find(case: Case, plan: Plan, take budget: Work) -> Exchanges {
  claim every at, entry in result.offers {
    if entry is some(offer) { works(case, plan, at, offer) }
  }

  dearest = dearest_unused(case, plan)
  var offers: List<DearerExchange?> = List.filled(plan.matches.size, none)
  for at, item in case.visit.items {
    // If this item gains and no other loses, then some dearer unit must come into use.
    if plan.remedy(at) is not :refund
        or (dearest.get(item.product) else 0) <= case.value(plan, at) {
      continue
    }

    next = search.best_plan_within(
      Case { ..case, visit: preferring_exchange(copy case.visit, at) },
      edit budget,
    ) else return Exchanges { offers, is_cut_short: true }
    offers[at] = offer_in(case, plan, next, at)
  }

  Exchanges { offers, is_cut_short: false }
}

// By product, the highest price of the units that the plan leaves, and some item could be taken as.
fn dearest_unused(case: Case, plan: Plan) -> Map<Text, Money> {
  var dearest = Map<Text, Money>(), spent = 0.0
  if plan.matches.all(entry => entry?.outcome != :refunded) { return dearest }

  by_product = piles.sort_items(case.visit.items)
  taken = plan.units_taken()
  shown = Set.of(case.visit.receipts)
  for receipt, _ in case.history.purchases {
    for candidate in piles.candidates_in(
      case,
      receipt,
      shown.has(receipt),
      by_product,
      edit spent,
    ) {
      if taken.has(candidate.id) { continue }
      edit highest = dearest.get_or_insert(candidate.unit.product, 0)
      highest = max(highest, candidate.unit.paid)
    }
  }

  dearest
}

fn offer_in(case: Case, plan: Plan, next: Plan, at: Size) -> DearerExchange? {
  require next.matches.size == plan.matches.size, plan.matches.size == case.visit.items.size
  claim if result is some(offer) and plan.remedy(at) is :refund {
    is_kept(case.history, case.visit.items, plan.matches, next.matches, at, offer)
  }

  matched = try next.matches[at]
  value = case.value(next, at)
  if matched.outcome is not :exchanged or value <= case.value(plan, at) { return none }
  for other in 0..plan.matches.size {
    is_worse = plan.remedy(other).beats(next.remedy(other))
      or case.value(next, other) < case.value(plan, other)
      or case.money_back(next, other) < case.money_back(plan, other)
    if other != at and is_worse { return none }
  }

  DearerExchange { value, receipt: matched.unit.receipt }
}

// The plan that the search finds once the item is marked. It's none if the search fails, panics or
// never ends.
spec fn plan_if_preferred(case: Case, at: Size) -> Plan? {
  if plan_preferring(case, at) returns next { return next }
  none
}

fn plan_preferring(case: Case, at: Size) -> Plan {
  search.best_plan(Case { ..case, visit: preferring_exchange(case.visit, at) })
}

// The same visit, with one item marked as preferring an exchange.
pub fn preferring_exchange(take visit: Visit, at: Size) -> Visit {
  visit.items[at].prefers_exchange = true
  visit
}
