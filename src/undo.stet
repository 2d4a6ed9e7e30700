// Takes one return back out of a purchase.
import ./history { Terms }
import ./policy { Name }
import ./purchase { Money, Price, Purchase, Unit }

// Why a slip that's in the history has to stay there.
pub type Hindrance =
  | credit_spent(Money)
  | settled_by_hand
  | replacement_returned(product: Text, slip: Text)
  | gift_unearned(receipt: Text, product: Text)

pub Hindrance is Shown {
  fn text(self) -> Text {
    match self {
      :credit_spent(amount) => "{amount} of its credit has been spent"
      :settled_by_hand => "its exchange was settled by hand, before there was credit"
      :replacement_returned(product, slip) => "its replacement {product} came back on slip {slip}"
      :gift_unearned(receipt, product) => {
        "the free {product} from receipt {receipt} no longer qualifies, after another refund"
      }
    }
  }
}

// The purchase as it would be if the slip had never been entered.
internal fn without(bought: Purchase, receipt: Str, slip: Name, slips: Map<Name, Terms>) -> Purchase
    fails Hindrance {
  taken_off = replacements(bought.units, slip, slips)
  var units = List<Unit>()
  for at, unit in bought.units {
    if not taken_off.has(at) {
      units.push(if unit.is_on(slip) { Unit { ..unit, returned: none } } else { unit })
    } else if unit.returned is some(later) {
      fail Hindrance.replacement_returned(unit.product, later.slip)
    }
  }

  undone = Purchase { ..bought, units }
  if undone.unearned_gift() is some(gift) { fail Hindrance.gift_unearned(receipt, gift.product) }
  undone
}

// The positions of the replacements that a slip gave. Each was added at the end of its purchase, so
// the last of any identical gifts answer to their exchanges, in the order that those were entered.
fn replacements(units: [Unit], slip: Name, slips: Map<Name, Terms>) -> Set<Int> {
  last_on_slip = units.find_last_where(unit => unit.is_on(slip)) else return Set()
  var gifts = Map<(Text, Price), List<Int>>()
  for at, unit in units {
    if unit.role is :gift(minimum) { gifts.get_or_insert((unit.product, minimum), []).push(at) }
  }

  var found = List<Int>()
  for _, alike in gifts {
    var exchanged = alike.filter(at => is_exchanged_gift(units[at]))
    exchanged.sort_by_int(at => turn_of(units[at], slips))
    for turn, replacement in alike.last_items(exchanged.size) {
      if units[exchanged[turn]].is_on(slip) { found.push(replacement) }
    }
  }

  // The oldest histories have exchanges with no replacement. What's found for one was in the sale.
  earliest = max(last_on_slip + 1, units.size - units.count(is_exchanged_gift))
  if found.all(at => at >= earliest) { Set.of(found) } else { Set() }
}

fn is_exchanged_gift(unit: Unit) -> Bool {
  unit.role is :gift(_) and unit.returned?.outcome == :exchanged
}

// When a unit's return was entered. Those with no order on record tie for first.
fn turn_of(unit: Unit, slips: Map<Name, Terms>) -> Int {
  past = unit.returned else panic("the unit has come back")
  slips.position(past.slip) else -1
}
