// Takes one return back out of a purchase.
import ./history { Terms }
import ./policy { Name, Remedy }
import ./purchase { Money, Price, Purchase, Unit }

// Why a slip that's in the history has to stay there.
pub type Hindrance =
  | credit_spent(Money)
  | settled_by_hand
  | replacement_returned(product: Text, slip: Text)
  | set_needed(product: Text, slip: Text)
  | gift_unearned(receipt: Text, product: Text)

pub Hindrance is Shown {
  fn text(self) -> Text {
    match self {
      :credit_spent(amount) => "{amount} of its credit has been spent"
      :settled_by_hand => "its exchange was settled by hand, before there was credit"
      :replacement_returned(product, slip) => "its replacement {product} came back on slip {slip}"
      :set_needed(product, slip) => "the {product} on slip {slip} needed the rest of its set"
      :gift_unearned(receipt, product) => {
        "the free {product} from receipt {receipt} no longer qualifies, after another refund"
      }
    }
  }
}

// The purchase as it would be if the slip had never been entered.
internal fn without(bought: Purchase, receipt: Str, slip: Name, slips: Map<Name, Terms>) -> Purchase
    fails Hindrance {
  check_sets(bought.units, slip, slips)
  taken_off = replacements(bought.units, slip, slips)
  var units = List<Unit>()
  for at, unit in bought.units {
    if not taken_off.has(at) {
      units.push(if unit.is_on(slip) { Unit { ..unit, returned: none } } else { unit })
    } else if unit.returned is some(later) {
      fail Hindrance.replacement_returned(unit.product, later.slip)
    }
  }

  undone = Purchase { ..bought, units }
  if undone.unearned_gift() is some(gift) { fail Hindrance.gift_unearned(receipt, gift.product) }
  undone
}

// Fails if a piece on another slip got more than a broken set would, and this slip has part of its
// set.
fn check_sets(units: [Unit], slip: Name, slips: Map<Name, Terms>) fails Hindrance {
  var broken = Set<Size>()
  for unit in units {
    if unit.role is :piece(set) and unit.is_on(slip) { broken.add(set) }
  }

  excused = sets_refunded_broken(units, slip)
  for unit in units {
    :piece(set) = unit.role else continue
    other = unit.returned else continue
    if not broken.has(set) or other.slip == slip or other.reason is :faulty { continue }

    // A return with no terms on record is taken to have had the default. But it came before any
    // that has them, so it can't have needed that one's piece.
    assumed: Remedy = if slips.has(slip) or excused.has(set) { :refund } else { :exchange }
    if other.outcome.remedy.beats(slips.get(other.slip)?.broken_set else assumed) {
      fail Hindrance.set_needed(unit.product, other.slip)
    }
  }
}

// The sets of which another slip can only have refunded an unwanted piece because the policy
// refunded broken sets. Under any other, that slip would have been the last, each piece would be
// refunded, and those on this slip would be faulty.
fn sets_refunded_broken(units: [Unit], slip: Name) -> Set<Size> {
  var sets = Set<Size>()
  for unit in units {
    :piece(set) = unit.role else continue
    is_change_of_mind = unit.is_on(slip) and unit.returned?.reason == :unwanted
    if is_change_of_mind or unit.returned?.outcome != :refunded { sets.add(set) }
  }

  sets
}

// The positions of the replacements that a slip gave. Each was added at the end of its purchase, so
// the last of any identical gifts answer to their exchanges, in the order that those were entered.
fn replacements(units: [Unit], slip: Name, slips: Map<Name, Terms>) -> Set<Int> {
  last_on_slip = units.find_last_where(unit => unit.is_on(slip)) else return Set()
  var gifts = Map<(Text, Price), List<Int>>()
  for at, unit in units {
    if unit.role is :gift(minimum) { gifts.get_or_insert((unit.product, minimum), []).push(at) }
  }

  var found = List<Int>()
  for _, alike in gifts {
    var exchanged = alike.filter(at => is_exchanged_gift(units[at]))
    exchanged.sort_by_int(at => turn_of(units[at], slips))
    for turn, replacement in alike.last_items(exchanged.size) {
      if units[exchanged[turn]].is_on(slip) { found.push(replacement) }
    }
  }

  // The oldest histories have exchanges with no replacement. What's found for one was in the sale.
  earliest = max(last_on_slip + 1, units.size - units.count(is_exchanged_gift))
  if found.all(at => at >= earliest) { Set.of(found) } else { Set() }
}

fn is_exchanged_gift(unit: Unit) -> Bool {
  unit.role is :gift(_) and unit.returned?.outcome == :exchanged
}

// When a unit's return was entered. Those with no order on record tie for first.
fn turn_of(unit: Unit, slips: Map<Name, Terms>) -> Int {
  past = unit.returned else panic("the unit has come back")
  slips.position(past.slip) else -1
}
