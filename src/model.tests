// A slow, plain reading of the policy, which tries every plan. It shares only types with the code.
import time
import ./history { History, UnitId }
import ./plan { Match, Visit }
import ./policy { Item, Policy, Remedy }
import ./purchase { Money, Outcome, Purchase, Return, Unit }

// How favorable a plan is, in the order that NOTES.md gives. Higher is better.
pub data Value {
  refunded: Money = 0,
  exchanged: Money = 0,
  gifts_kept: Int = 0,  // This is minus the number that are given back.
  faults_remedied: Int = 0,
  remedies_allowed: Int = 0,
  days_old: Int = 0,
}

pub Value is Ordered

// The value of the best fair plan that begins with `chosen`, or `best` if that's higher.
pub fn best_value(
  terms: Policy,
  past: History,
  visit: Visit,
  chosen: [Match?] = [],
  take best: Value = Value {},
) -> Value {
  if chosen.size == visit.items.size {
    value = value_of(past, visit, chosen)
    return if value > best and is_fair(terms, past, visit, chosen) { value } else { best }
  }

  var options: List<Match?> = [none]
  for receipt, bought in past.purchases {
    for index, unit in bought.units {
      if unit.product != visit.items[chosen.size].product { continue }
      id = UnitId { receipt, index }
      if chosen.any(earlier => earlier?.unit == id) { continue }
      options.push(Match { unit: id, outcome: :exchanged })
      options.push(Match {
        unit: id,
        outcome: if unit.role is :gift(_) { :given_back } else { :refunded },
      })
    }
  }

  for option in options {
    best = best_value(terms, past, visit, chosen + [option], best)
  }

  best
}

pub fn value_of(past: History, visit: Visit, matches: [Match?]) -> Value {
  var value = Value {}
  for at, entry in matches {
    matched = entry else continue
    bought = past.purchases[matched.unit.receipt]
    Unit { paid, credit, .. } = bought.units[matched.unit.index]
    match matched.outcome {
      :refunded if visit.items[at].reason is :faulty => value.refunded += paid
      :refunded => {
        value.refunded += paid - credit
        value.exchanged += credit
      }
      :exchanged => value.exchanged += paid
      :given_back => {
        value.gifts_kept -= 1
        continue
      }
    }

    // An item that may be refunded may be exchanged too.
    value.remedies_allowed += if matched.outcome is :refunded { 2 } else { 1 }
    if visit.items[at].reason is :faulty { value.faults_remedied += 1 }
    value.days_old += time.days_between(bought.date, visit.date)
  }

  value
}

// Whether no item does better than an identical one that was entered before it.
pub fn is_first_come_first_served(past: History, visit: Visit, matches: [Match?]) -> Bool {
  every later, item in visit.items {
    alone = Visit { ..visit, items: [item] }
    every earlier in 0..later {
      visit.items[earlier] != item
        or matches[later] is none
        or (matches[earlier] is not none
          and value_of(past, alone, [matches[earlier]]) >= value_of(past, alone, [matches[later]]))
    }
  }
}

// Carries the plan out on a copy, and then looks at where that leaves each purchase.
pub fn is_fair(terms: Policy, past: History, visit: Visit, matches: [Match?]) -> Bool {
  var after = copy past.purchases
  for at, item in visit.items {
    matched = matches[at] else continue
    edit unit = after[matched.unit.receipt].units[matched.unit.index]
    if unit.returned is not none or unit.product != item.product { return false }
    unit.returned = Return {
      slip: "now",
      date: visit.date,
      reason: item.reason,
      outcome: matched.outcome,
    }
  }

  for at, item in visit.items {
    matched = matches[at] else continue
    if not is_fair_match(terms, visit, after[matched.unit.receipt], item, matched) { return false }
  }

  true
}

fn is_fair_match(terms: Policy, visit: Visit, after: Purchase, item: Item, matched: Match) -> Bool {
  role = after.units[matched.unit.index].role
  age = time.days_between(after.date, visit.date)
  is_refund = matched.outcome is :refunded
  enough: List<Remedy> = if matched.outcome is :exchanged {
    [:exchange, :refund]
  } else {
    [:refund]
  }

  is_in_condition = match item.condition {
    :sealed => true
    :opened => enough.has(terms.opened)
    :used => enough.has(terms.used)
  }

  if age < 0 { return false }
  if item.prefers_exchange and matched.outcome is not :exchanged { return false }
  if role is :gift(_) {
    if matched.outcome is :given_back { return is_in_condition or item.reason is :faulty }
    return not is_refund and item.reason is :faulty and age <= terms.faulty_days
  }

  if matched.outcome is :given_back { return false }
  if item.reason is :faulty { return age <= terms.faulty_days }

  is_whole = role is :single or after.units.all(unit => {
    unit.role != role or ended(unit, :refunded) or ended(unit, matched.outcome)
  })

  sold_together = if role is :single {
    [after.units[matched.unit.index]].list()
  } else {
    after.units.filter(unit => unit.role == role)
  }

  price: Money = sold_together.sum(unit => unit.paid)
  credit: Money = sold_together.sum(unit => unit.credit)
  if is_refund and price > 0 and credit == price { return false }

  is_in_condition
    and age <= (if is_refund { terms.refund_days } else { terms.exchange_days })
    and (visit.receipts.any(shown => shown == matched.unit.receipt) or enough.has(terms.no_receipt))
    and (is_whole or enough.has(terms.broken_set))
    and (not is_refund or gifts_are_earned(after))
}

fn ended(unit: Unit, outcome: Outcome) -> Bool { unit.returned?.outcome == outcome }

pub fn spend_left(after: Purchase) -> Money {
  kept = after.units.filter(unit => not ended(unit, :refunded) or unit.returned?.reason == :faulty)
  kept.sum(unit => unit.paid - unit.credit)
}

pub fn gifts_are_earned(after: Purchase) -> Bool {
  after.units.all(unit => {
    :gift(minimum) = unit.role else return true
    is_replaced_now = ended(unit, :exchanged) and unit.returned?.slip == "now"
    (unit.returned is not none and not is_replaced_now) or spend_left(after) >= minimum
  })
}
