// Proves that recording a fair plan leaves each gift that's kept or replaced qualifying.
import ./fairness { cents_left, cents_withdrawn, is_fair, is_taken, kept_gifts_qualify }
import ./history { History, UnitId, has_same_sales, is_marked, is_replaced }
import ./plan { Match, Visit }
import ./policy { Item, Name, Policy }
import ./purchase { Purchase, Return, cents_counted, cents_spent, gifts_qualify }

pub spec fn replacements_are_earned(before: History, after: History, matches: [Match?]) -> Bool {
  every entry in matches {
    if entry is some(matched) and is_replaced(before, matched.unit, matched.outcome) {
      after.has_earned(matched.unit)
    }
  }
}

pub proof fn gifts_still_qualify(
  terms: Policy,
  before: History,
  after: History,
  visit: Visit,
  slip: Name,
  matches: [Match?],
) {
  require before.gifts_qualify(),
    is_fair(terms, before, visit, matches),
    has_same_sales(after, before)
  require every at, entry in matches {
    if entry is some(matched) {
      is_marked(before, after, matched.unit, Return {
        slip,
        date: visit.date,
        reason: visit.items[at].reason,
        outcome: matched.outcome,
      }) and every earlier in 0..at { matches[earlier]?.unit != matched.unit }
    }
  }

  require every id: UnitId {
    if matches.all(entry => entry?.unit != id) { after.unit(id) == before.unit(id) }
  }

  claim after.gifts_qualify()
  claim replacements_are_earned(before, after, matches)

  prove every receipt, now in after.purchases {
    gifts_qualify(now)
      and kept_gifts_qualify(before.purchases[receipt], receipt, visit.items, matches)
      and cents_spent(now) == cents_left(before.purchases[receipt], receipt, visit.items, matches)
  } by {
    was = before.purchases[receipt]
    prove every index, unit in was.units {
      is_taken(matches, matches.size, receipt, index) or now.units[index] == unit
    } by {
      prove before.unit(UnitId { receipt, index }) == unit
    }

    spending_is_recorded(was, now, receipt, visit.items, matches)

    // Either some refund from this purchase had its gifts checked, or its spending hasn't changed.
    prove kept_gifts_qualify(was, receipt, visit.items, matches) or every at in 0..matches.size {
      cents_withdrawn(was, receipt, visit.items, matches, at) == 0
    }
  }
}

// Whether a purchase is the same after a visit, but for the record of each unit that was taken.
spec fn is_recorded(
  before: Purchase,
  after: Purchase,
  receipt: Str,
  items: [Item],
  matches: [Match?],
) -> Bool {
  matches.size == items.size
    and after.units.size == before.units.size
    and (every at, entry in matches {
      if entry is some(matched) and matched.unit.receipt == receipt {
        before.units.get(matched.unit.index) is some(was)
          and after.units.get(matched.unit.index) is some(now)
          and was.returned is none
          and now.paid == was.paid
          and now.credit == was.credit
          and now.returned?.reason == items[at].reason
          and now.returned?.outcome == matched.outcome
          and every earlier in 0..at { matches[earlier]?.unit != matched.unit }
      }
    })
    and every index, unit in before.units {
      is_taken(matches, matches.size, receipt, index) or after.units[index] == unit
    }
}

// What a unit counts for once the first `count` items have been recorded.
spec fn cents_midway(
  before: Purchase,
  after: Purchase,
  receipt: Str,
  matches: [Match?],
  count: Int,
  index: Int,
) -> Int {
  units = if is_taken(matches, count, receipt, index) { after.units } else { before.units }
  unit = units.get(index) else return 0
  cents_counted(unit)
}

// A plan's spending is added up by item, and a history's by unit. They agree item by item.
proof fn spending_agrees(
  before: Purchase,
  after: Purchase,
  receipt: Str,
  items: [Item],
  matches: [Match?],
  count: Int,
) {
  require is_recorded(before, after, receipt, items, matches), 0 <= count <= matches.size
  decreases count

  spec indexes = range_list(0, before.units.size)
  claim indexes.sum(index => cents_midway(before, after, receipt, matches, count, index))
    == cents_spent(before)
      - range_list(0, count).sum(at => cents_withdrawn(before, receipt, items, matches, at))

  if count == 0 { return }
  spending_agrees(before, after, receipt, items, matches, count - 1)
  if matches[count - 1] is some(matched) and matched.unit.receipt == receipt {
    sum_differs_at(
      indexes,
      matched.unit.index,
      index => cents_midway(before, after, receipt, matches, count, index),
      index => cents_midway(before, after, receipt, matches, count - 1, index),
    )
  } else {
    sum_same(
      indexes,
      index => cents_midway(before, after, receipt, matches, count, index),
      index => cents_midway(before, after, receipt, matches, count - 1, index),
    )
  }
}

proof fn spending_is_recorded(
  before: Purchase,
  after: Purchase,
  receipt: Str,
  items: [Item],
  matches: [Match?],
) {
  require is_recorded(before, after, receipt, items, matches)
  claim cents_spent(after) == cents_left(before, receipt, items, matches)

  spending_agrees(before, after, receipt, items, matches, matches.size)
}
