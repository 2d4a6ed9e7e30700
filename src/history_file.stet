// A history as it's saved. A file may have been edited, so it's audited as it's opened.
part of history

import json { Json }
import ./credit_audit

data Saved {
  purchases: Map<Name, Purchase>,
  credits: Map<Name, Credit> = Map(),
  follow_ups: Map<Name, FollowUp> = Map(),
}

Saved is Json {
  is_saved = true
  omits_defaults = true
  follow_ups as "slips"
}

pub fn History.to_json(self) -> Text {
  json.pretty(json.encode(Saved {
    purchases: @purchases,
    credits: @credits,
    follow_ups: @follow_ups,
  })) + "\n"
}

pub fn History.from_json(source: [u8]) -> History fails Problem | json.Error {
  claim if succeeds { result.gifts_qualify() and cents_unclaimed(result) >= 0 }

  Saved { purchases, credits, follow_ups } = json.decode_saved<Saved>(source)
  var history = History { purchases: Map(), credits, follow_ups }
  for receipt, bought in purchases {
    // No sale makes such a gift, and exchanging it would outrank a faulty item's refund of 0.00.
    if bought.units.first_where(unit => unit.role is :gift(_) and unit.paid > 0) is some(gift) {
      fail Problem.gift_not_free(receipt, gift.product)
    }

    history.add(receipt, bought)
  }

  if not credit_audit.passes(history.purchases, history.credits) { fail Problem.credit_not_given }
  history
}
