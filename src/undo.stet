// Takes one return back out of a purchase.
import ./policy { Name }
import ./purchase { Money, Purchase, Unit }

// Why a slip that's in the history has to stay there.
pub type Hindrance =
  | credit_spent(Money)
  | settled_by_hand
  | gift_unearned(receipt: Text, product: Text)

pub Hindrance is Shown {
  fn text(self) -> Text {
    match self {
      :credit_spent(amount) => "{amount} of its credit has been spent"
      :settled_by_hand => "its exchange was settled by hand, before there was credit"
      :gift_unearned(receipt, product) => {
        "the free {product} from receipt {receipt} no longer qualifies, after another refund"
      }
    }
  }
}

// The purchase as it would be if the slip had never been entered.
pub fn without(bought: Purchase, receipt: Str, slip: Name) -> Purchase fails Hindrance {
  var units = List<Unit>()
  for unit in bought.units {
    units.push(if unit.is_on(slip) { Unit { ..unit, returned: none } } else { unit })
  }

  undone = Purchase { ..bought, units }
  if undone.unearned_gift() is some(gift) { fail Hindrance.gift_unearned(receipt, gift.product) }
  undone
}
