// Says why an item gets no more than the best plan gives it.
import ./history { UnitId }
import ./plan { Case, Match, Plan }
import ./policy { Item, Name, Obstacle }
import ./purchase { Outcome, Price }

pub type Explanation =
  | bought(receipt: Text, obstacles: List<Obstacle>)  // A refund has no obstacles.
  | all_returned  // Each unit has come back before, or explains another of these items.
  | never_bought

// The explanation for each item.
pub fn explain(case: Case, plan: Plan) -> List<Explanation> {
  claim result.size == plan.matches.size

  helpers = find_helpers(case, plan)
  taken = plan.units_taken()
  shown = Set.of(case.visit.receipts)
  var refused = List<Name>()
  for at, item in case.visit.items {
    if plan.matches[at] is none { refused.push(item.product) }
  }

  units = case.units_of(refused)
  var refusals = Map<Item, Explanation>(), explanations = List<Explanation>()
  for at, entry in plan.matches {
    item = case.visit.items[at]
    explanations.push(
      if entry is some(matched) {
        explain_match(case, plan, item, matched, helpers)
      } else {
        refusals.get_or_insert_by(
          item,
          () => explain_refusal(case, plan, item, units[item.product], taken, shown),
        )
      }
    )
  }

  explanations
}

fn explain_match(
  case: Case,
  plan: Plan,
  item: Item,
  matched: Match,
  helpers: Helpers,
) -> Explanation {
  id = matched.unit
  if matched.outcome is :refunded { return :bought(id.receipt, []) }
  if case.unit(id).role is :gift(_) { return :bought(id.receipt, [:free_gift]) }

  facts = case.facts(with_companions(case, plan, id, helpers), id)
  obstacles = case.policy.obstacles(:refund, item, facts)
  if not obstacles.is_empty() { return :bought(id.receipt, obstacles) }

  // It cost nothing, and its refund isn't worth what that would take.
  :bought(id.receipt, case.policy.obstacles(:refund, item, case.facts(plan, id)))
}

// Supposes that a unit's set is refunded and its purchase's gifts go back, as far as what's on the
// counter allows. Otherwise they'd be blamed whenever something else held the refund back.
fn with_companions(case: Case, take plan: Plan, id: UnitId, helpers: Helpers) -> Plan {
  units = case.purchase(id.receipt).units
  (pieces, gifts) = companions(case, id)
  var owners = plan.items_in(id.receipt, units.size), helpers_seen = Map<Text, Size>()
  var missing_pieces = pieces.count(index => owners[index] is none)
  for index in pieces + gifts {
    unit = units[index]
    var chosen = if owners[index] is some(own) and is_fit(case, own) { owners[index] } else { none }
    while chosen is none and next_helper(helpers, unit.product, edit helpers_seen) is some(helper) {
      // By now it may have been used, or its set may be whole.
      if plan.matches[helper] is some(held) and held.unit.receipt == id.receipt {
        is_in_set = not pieces.is_empty() and units[held.unit.index].role == units[id.index].role
        if held.unit == id or held.outcome is not :exchanged { continue }
        if is_in_set and missing_pieces == 0 { continue }
        if is_in_set { missing_pieces += 1 }
        owners[held.unit.index] = none
      }

      chosen = helper
    }

    item = chosen else continue
    outcome: Outcome = if unit.role is :gift(_) { :given_back } else { :refunded }
    if outcome is :refunded and owners[index] is none { missing_pieces -= 1 }
    plan.matches[item] = Match { unit: UnitId { ..id, index }, outcome }
  }

  plan
}

// The held units that a refund may depend on: its set, and the gifts that need the most first.
fn companions(case: Case, id: UnitId) -> (List<Size>, List<Size>) {
  role = case.unit(id).role
  needs_set = role is :piece(_) and case.policy.broken_set is not :refund
  var pieces = List<Size>(), gifts = List<(Price, Size)>()
  for index, unit in case.purchase(id.receipt).units {
    if needs_set and unit.role == role and unit.returned is none { pieces.push(index) }
    if unit.minimum_spend() is some(minimum) { gifts.push((minimum, index)) }
  }

  gifts.sort_with((a, b) => a.0 > b.0)
  (pieces, gifts.map(gift => gift.1))
}

// Whether an item could be refunded as a piece, which is also what it takes to go back as a gift.
fn is_fit(case: Case, at: Size) -> Bool { case.policy.takes_gift_back(case.visit.items[at]) }

// By product, the items that could help a unit to its refund, without losing their own or breaking
// up a set.
type Helpers = Map<Text, List<Size>>

fn find_helpers(case: Case, plan: Plan) -> Helpers {
  var helpers = Map<Text, List<Size>>()
  for at, item in case.visit.items {
    if is_fit(case, at) and is_free_to_help(case, plan, at) {
      helpers.get_or_insert(item.product, []).push(at)
    }
  }

  helpers
}

// Each is looked at once, or a purchase with many gifts would take too long.
fn next_helper(helpers: Helpers, product: Str, edit seen: Map<Text, Size>) -> Size? {
  items = try helpers.get(product)
  edit count = seen.get_or_insert(product, 0)
  count += 1
  items.get(count - 1)
}

fn is_free_to_help(case: Case, plan: Plan, at: Size) -> Bool {
  matched = plan.matches[at] else return true
  matched.outcome is :exchanged
    and (case.policy.broken_set is :refund
      or case.facts(plan, matched.unit).rest_of_set is none | some(:nothing))
}

// Explains by the one of its product's units that came closest.
fn explain_refusal(
  case: Case,
  plan: Plan,
  item: Item,
  units: [UnitId],
  taken: Set<UnitId>,
  shown: Set<Name>,
) -> Explanation {
  if units.is_empty() { return :never_bought }

  free = units.filter(id => case.history.holds(id) and not taken.has(id))
  closest = free.min_by(id => {
    facts = case.facts_given(id, shown.has(id.receipt))
    (facts.is_gift, case.policy.obstacles(:exchange, item, facts).size, facts.age)
  }) else return :all_returned

  // Its set is blamed last, since what stops this piece may be all that stops the others.
  alone = case.facts_given(closest, shown.has(closest.receipt))
  own = case.policy.obstacles(:exchange, item, alone)
  if not own.is_empty() { return :bought(closest.receipt, own) }
  :bought(closest.receipt, case.policy.obstacles(:exchange, item, case.facts(plan, closest)))
}
