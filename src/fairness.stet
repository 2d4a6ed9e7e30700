// The return policy as README.md states it, for claims to use. It's written apart from the code
// that applies the policy, and shares only types with it, so that one slip can't change both.
import time
import ./history { History, UnitId }
import ./plan { Match, Visit }
import ./policy { Item, Policy, Remedy }
import ./purchase { Outcome, Purchase, Role, Unit, cents_spent }

// `matches` has an entry for each of the visit's items, which is none if the item isn't taken.
pub spec fn is_fair(terms: Policy, past: History, visit: Visit, matches: [Match?]) -> Bool {
  matches.size == visit.items.size and every at, entry in matches {
    if entry is some(matched) {
      is_fair_match(terms, past, visit, matches, visit.items[at], matched)
    }
  }
}

pub spec fn is_fair_match(
  terms: Policy,
  past: History,
  visit: Visit,
  matches: [Match?],
  item: Item,
  matched: Match,
) -> Bool {
  id = matched.unit
  outcome = matched.outcome
  bought = past.purchases.get(id.receipt) else return false
  unit = bought.units.get(id.index) else return false
  age = time.days_between(bought.date, visit.date)
  is_in_condition = match item.condition {
    :sealed => true
    :opened => leaves_open(terms.opened, outcome)
    :used => leaves_open(terms.used, outcome)
  }

  if bought.date > visit.date { return false }
  if item.prefers_exchange and outcome is not :exchanged { return false }
  if outcome is :given_back {
    return unit.role is :gift(_) and (item.reason is :faulty or is_in_condition)
  }

  if item.reason is :faulty {
    return age <= terms.faulty_days and (outcome is :exchanged or unit.role is not :gift(_))
  }

  unit.role is not :gift(_)
    and is_in_condition
    and age <= (if outcome is :refunded { terms.refund_days } else { terms.exchange_days })
    and (leaves_open(terms.no_receipt, outcome)
      or any shown in visit.receipts { shown == id.receipt })
    and (leaves_open(terms.broken_set, outcome)
      or unit.role is :single
      or is_whole(bought, matches, id, unit.role, outcome))
    and (outcome is :exchanged or kept_gifts_qualify(bought, id.receipt, visit.items, matches))
    and (outcome is :exchanged or not is_paid_by_credit(bought, unit))
}

// Whether credit and no money went into a unit, or into its whole set if it's a piece.
pub spec fn is_paid_by_credit(bought: Purchase, unit: Unit) -> Bool {
  if unit.role is not :piece(_) { return unit.paid > 0 and unit.credit == unit.paid }
  (any piece in bought.units { piece.role == unit.role and piece.credit > 0 })
    and every piece in bought.units { piece.role != unit.role or piece.credit == piece.paid }
}

// Whether a setting allows this outcome. Giving a gift back takes as much as a refund does.
pub spec fn leaves_open(best: Remedy, outcome: Outcome) -> Bool {
  best is :refund or (best is :exchange and outcome is :exchanged)
}

// Whether each other piece of a unit's set has had this outcome or a refund, or gets one now.
pub spec fn is_whole(
  bought: Purchase,
  matches: [Match?],
  id: UnitId,
  set: Role,
  outcome: Outcome,
) -> Bool {
  every index, piece in bought.units {
    if index != id.index and piece.role == set {
      if piece.returned is some(earlier) {
        earlier.outcome is :refunded or earlier.outcome == outcome
      } else {
        gets(matches, id.receipt, index, :refunded) or gets(matches, id.receipt, index, outcome)
      }
    }
  }
}

pub spec fn gets(matches: [Match?], receipt: Str, index: Int, outcome: Outcome) -> Bool {
  any entry in matches {
    entry is some(matched)
      and matched.unit.receipt == receipt
      and matched.unit.index == index
      and matched.outcome == outcome
  }
}

// Whether the spending that's left covers each gift that the customer goes home with.
pub spec fn kept_gifts_qualify(
  bought: Purchase,
  receipt: Str,
  items: [Item],
  matches: [Match?],
) -> Bool {
  every index, unit in bought.units {
    if unit.role is :gift(minimum) and unit.returned is none {
      gets(matches, receipt, index, :given_back)
        or cents_left(bought, receipt, items, matches) >= minimum.units
    }
  }
}

pub spec fn cents_left(bought: Purchase, receipt: Str, items: [Item], matches: [Match?]) -> Int {
  cents_spent(bought)
    - range_list(0, matches.size).sum(at => cents_withdrawn(bought, receipt, items, matches, at))
}

// What an item takes out of a purchase by a change of mind.
pub spec fn cents_withdrawn(
  bought: Purchase,
  receipt: Str,
  items: [Item],
  matches: [Match?],
  at: Int,
) -> Int {
  item = items.get(at) else return 0
  if not (0 <= at < matches.size) { return 0 }
  matched = matches[at] else return 0
  unit = bought.units.get(matched.unit.index) else return 0
  if matched.unit.receipt == receipt and matched.outcome is :refunded and item.reason is :unwanted {
    unit.paid.units - unit.credit.units
  } else {
    0
  }
}

// Whether each faulty item gets all that it's owed. Its condition plays no part in that.
pub spec fn honors_faults(terms: Policy, past: History, visit: Visit, matches: [Match?]) -> Bool {
  matches.size == visit.items.size and every at, item in visit.items {
    if item.reason is :faulty { honors_fault(terms, past, visit, matches, item, matches[at]) }
  }
}

// No unit that was bought in time, and is either its own or left over, would earn the item more. Or
// else it's a gift that has to go back, because it no longer qualifies.
pub spec fn honors_fault(
  terms: Policy,
  past: History,
  visit: Visit,
  matches: [Match?],
  item: Item,
  entry: Match?,
) -> Bool {
  if entry is some(matched) and matched.outcome is :given_back {
    return past.purchases.get(matched.unit.receipt) is some(bought)
      and bought.units.get(matched.unit.index) is some(Unit { role: :gift(minimum), .. })
      and cents_left(bought, matched.unit.receipt, visit.items, matches) < minimum.units
  }

  every receipt, bought in past.purchases {
    if bought.date <= visit.date
        and time.days_between(bought.date, visit.date) <= terms.faulty_days {
      every index, unit in bought.units {
        is_own =
          entry is some(matched) and matched.unit.receipt == receipt and matched.unit.index == index
        if unit.product == item.product
            and unit.returned is none
            and (is_own or not is_taken(matches, matches.size, receipt, index)) {
          entry?.outcome == :refunded
            or (entry?.outcome == :exchanged and (item.prefers_exchange or unit.role is :gift(_)))
        }
      }
    }
  }
}

// Whether one of the first `count` items is taken to be this unit.
pub spec fn is_taken(matches: [Match?], count: Int, receipt: Str, index: Int) -> Bool {
  any at, entry in matches {
    at < count
      and entry is some(matched)
      and matched.unit.receipt == receipt
      and matched.unit.index == index
  }
}
