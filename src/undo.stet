// Takes one return back out of a customer's purchases.
import ./books {
  cents_out_of_pocket, cents_unspent, credited_on, exchange_total, net_credit, net_money,
  refund_total, refunded_on,
}
import ./fairness { leaves_open }
import ./guesses { SetGuesses }
import ./history { FollowUp, gifts_are_free }
import ./policy { Name }
import ./purchase { Money, Price, Purchase, Return, Unit }

// Why a slip that's in the history has to stay there.
pub type Hindrance =
  | credit_spent(Money)
  | settled_by_hand
  | replacement_returned(product: Text, slip: Text)
  | set_needed(product: Text, slip: Text)
  | gift_unearned(receipt: Text, product: Text)

pub Hindrance is Shown {
  fn text(self) -> Text {
    match self {
      :credit_spent(amount) => "{amount} of its credit has been spent"
      :settled_by_hand => "its exchange was settled by hand, before there was credit"
      :replacement_returned(product, slip) => "its replacement {product} came back on slip {slip}"
      :set_needed(product, slip) => "the {product} on slip {slip} needed the rest of its set"
      :gift_unearned(receipt, product) => {
        "the free {product} from receipt {receipt} no longer qualifies, after another refund"
      }
    }
  }
}

// Whether the slip's units are held again, and each other unit is as it was, in the same order.
// That leaves out how many are held of a gift that the slip exchanged.
pub spec fn is_undone(before: Purchase, after: Purchase, slip: Str) -> Bool {
  after.date == before.date
    and after.units.filter(unit => not is_like_replacement(before.units, slip, unit))
      == before.units
        .map(unit => held_again(unit, slip))
        .filter(unit => not is_like_replacement(before.units, slip, unit))
}

pub spec fn held_again(unit: Unit, slip: Str) -> Unit {
  if unit.returned is some(past) and past.slip == slip {
    Unit { ..unit, returned: none }
  } else {
    unit
  }
}

spec fn is_like_replacement(units: [Unit], slip: Str, unit: Unit) -> Bool {
  unit.returned is none and is_like_exchanged_gift(units, slip, unit)
}

spec fn is_like_exchanged_gift(units: [Unit], slip: Str, unit: Unit) -> Bool {
  unit.role is :gift(_) and any gift in units {
    gift.returned is some(past)
      and past.slip == slip
      and past.outcome is :exchanged
      and gift.product == unit.product
      and gift.role == unit.role
  }
}

// Whether each unwanted piece that shares a set with one of the slip's could have had its remedy as
// a broken set. It says nothing of a return that isn't a follow-up.
internal spec fn no_piece_rests_on(
  units: [Unit],
  slip: Str,
  follow_ups: Map<Name, FollowUp>,
) -> Bool {
  every unit in units {
    if unit.role is :piece(_)
        and unit.returned is some(Return { slip: other, reason: :unwanted, outcome, .. })
        and other != slip
        and outcome is not :given_back
        and follow_ups.get(other) is some(later)
        and not leaves_open(later.broken_set, outcome) {
      every piece in units { piece.role != unit.role or piece.returned?.slip != slip }
    }
  }
}

// The purchases as they would be if the slip had never been entered. It makes new ones, since any
// of them may refuse.
internal fn all_without(
  purchases: Map<Name, Purchase>,
  slip: Name,
  follow_ups: Map<Name, FollowUp>,
) -> Map<Name, Purchase> fails Hindrance {
  proved require every _, bought in purchases { gifts_are_free(bought) }
  claim if succeeds { result.keys() == purchases.keys() }
  claim if succeeds {
    every _, bought in purchases { no_piece_rests_on(bought.units, slip, follow_ups) }
  }

  claim if succeeds {
    every receipt, bought in result {
      is_undone(purchases[receipt], bought, slip) and is_sound_without(bought, slip)
    }
  }

  claim if succeeds {
    cents_out_of_pocket(result) == cents_out_of_pocket(purchases) + refund_total(purchases, slip)
      and cents_unspent(result) == cents_unspent(purchases) - exchange_total(purchases, slip)
  }

  var undone = Map<Name, Purchase>()
  for at in 0..purchases.size {
    invariant undone.keys() == purchases.keys()[..at]
    invariant every receipt, bought in undone {
      purchases.has(receipt)
        and is_undone(purchases[receipt], bought, slip)
        and is_sound_without(bought, slip)
    }

    invariant cents_out_of_pocket(undone)
      == purchases.values()[..at].sum(bought => bought.units.sum(unit => net_money(unit)))
        + purchases.values()[..at].sum(bought => bought.units.sum(unit => refunded_on(unit, slip)))
    invariant cents_unspent(undone)
      == purchases.values()[..at].sum(bought => bought.units.sum(unit => net_credit(unit)))
        - purchases.values()[..at].sum(bought => bought.units.sum(unit => credited_on(unit, slip)))

    receipt = purchases.key_at(at)
    undone[receipt] = without(purchases.value_at(at), receipt, slip, follow_ups)
  }

  undone
}

spec fn is_sound_without(bought: Purchase, slip: Str) -> Bool {
  gifts_are_free(bought)
    and purchase.gifts_qualify(bought)
    and every unit in bought.units { unit.returned?.slip != slip }
}

fn without(bought: Purchase, receipt: Str, slip: Name, follow_ups: Map<Name, FollowUp>) -> Purchase
    fails Hindrance {
  proved require gifts_are_free(bought)
  claim if succeeds { no_piece_rests_on(bought.units, slip, follow_ups) }
  claim if succeeds {
    is_undone(bought, result, slip) and is_sound_without(result, slip)
  }

  claim if succeeds {
    result.units.sum(unit => net_money(unit))
        == bought.units.sum(unit => net_money(unit))
          + bought.units.sum(unit => refunded_on(unit, slip))
      and result.units.sum(unit => net_credit(unit))
        == bought.units.sum(unit => net_credit(unit))
          - bought.units.sum(unit => credited_on(unit, slip))
  }

  check_sets(bought.units, slip, follow_ups)
  taken_off = to_take_off(bought.units, slip, follow_ups)
  var units = List<Unit>()
  for at, unit in bought.units {
    if not taken_off.has(at) {
      units.push(if unit.is_on(slip) { Unit { ..unit, returned: none } } else { unit })
    } else if unit.returned is some(later) {
      fail Hindrance.replacement_returned(unit.product, later.slip)
    }
  }

  undone = Purchase { ..bought, units }
  if undone.unearned_gift() is some(gift) { fail Hindrance.gift_unearned(receipt, gift.product) }
  undone
}

// Fails if a piece on another slip got more than a broken set would, and this slip has part of its
// set.
fn check_sets(units: [Unit], slip: Name, follow_ups: Map<Name, FollowUp>) fails Hindrance {
  claim if succeeds { no_piece_rests_on(units, slip, follow_ups) }

  var broken = Set<Size>()
  for at, unit in units {
    invariant every done in units[..at] {
      if done.role is :piece(set) and done.is_on(slip) { broken.has(set) }
    }

    if unit.role is :piece(set) and unit.is_on(slip) { broken.add(set) }
  }

  guessed = SetGuesses.new(units, slip)
  for unit in units {
    :piece(set) = unit.role else continue
    other = unit.returned else continue
    if not broken.has(set) or other.slip == slip or other.reason is :faulty { continue }

    broken_set = if follow_ups.get(other.slip) is some(later) {
      later.broken_set
    } else if follow_ups.has(slip) {
      continue  // The other return came first, so it didn't need this one's piece.
    } else {
      guessed.broken_set(set)  // Both were saved before there was cancelling.
    }

    if other.outcome.remedy.beats(broken_set) {
      fail Hindrance.set_needed(unit.product, other.slip)
    }
  }
}

// The positions of the units that a slip added.
fn to_take_off(units: [Unit], slip: Name, follow_ups: Map<Name, FollowUp>) -> Set<Int> {
  claim every at in result {
    0 <= at < units.size and is_like_exchanged_gift(units, slip, units[at])
  }

  found = replacements(units, slip, follow_ups)
  if guesses.any_was_sold(units, slip, found) { Set() } else { Set.of(found) }
}

// The positions of the replacements that a slip gave. Each was added at the end of its purchase, so
// the last of any identical gifts answer to their exchanges, in the order that those were entered.
fn replacements(units: [Unit], slip: Name, follow_ups: Map<Name, FollowUp>) -> List<Int> {
  claim every at in result {
    0 <= at < units.size and is_like_exchanged_gift(units, slip, units[at])
  }

  if not units.any(unit => unit.is_on(slip)) { return [] }
  var found = List<Int>()
  for _, alike in identical_gifts(units) {
    invariant every at in found {
      0 <= at < units.size and is_like_exchanged_gift(units, slip, units[at])
    }

    var exchanged = alike.filter(at => units[at].is_exchanged_gift())
    exchanged.sort_by_int(at => turn_of(units[at], follow_ups))
    for turn, replacement in alike.last_items(exchanged.size) {
      if units[exchanged[turn]].is_on(slip) { found.push(replacement) }
    }
  }

  found
}

// The positions of the gifts, by product and minimum.
fn identical_gifts(units: [Unit]) -> Map<(Text, Price), List<Int>> {
  claim every kind, alike in result {
    every at in alike {
      0 <= at < units.size and units[at].product == kind.0 and units[at].role == :gift(kind.1)
    }
  }

  var gifts = Map<(Text, Price), List<Int>>()
  for at, unit in units {
    if unit.role is :gift(minimum) { gifts.get_or_insert((unit.product, minimum), []).push(at) }
  }

  gifts
}

// When a unit's return was entered. Those that aren't follow-ups tie for first, and keep the order
// of their units.
fn turn_of(unit: Unit, follow_ups: Map<Name, FollowUp>) -> Int {
  past = unit.returned else panic("the unit has come back")
  follow_ups.position(past.slip) else -1
}
