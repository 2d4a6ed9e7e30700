// A customer's money and credit, added up for claims to use. It's written apart from the code that
// pays them out, so that one slip can't change both.
import ./history { Entry, History }
import ./ledger { cents_on_all }
import ./policy { Name, Reason }
import ./purchase { Outcome, Purchase, Unit }

// The money that a unit's return pays.
pub spec fn cents_refunded(unit: Unit, outcome: Outcome, reason: Reason) -> Int {
  match outcome {
    :refunded => unit.paid.units - (if reason is :faulty { 0 } else { unit.credit.units })
    :exchanged | :given_back => 0
  }
}

// The credit that it gives.
pub spec fn cents_credited(unit: Unit, outcome: Outcome, reason: Reason) -> Int {
  match outcome {
    :refunded => if reason is :faulty { 0 } else { unit.credit.units }
    :exchanged => unit.paid.units
    :given_back => 0
  }
}

pub spec fn refunded_by(past: History, entry: Entry) -> Int {
  unit = past.unit(entry.unit) else return 0
  cents_refunded(unit, entry.outcome, entry.reason)
}

pub spec fn credited_by(past: History, entry: Entry) -> Int {
  unit = past.unit(entry.unit) else return 0
  cents_credited(unit, entry.outcome, entry.reason)
}

// The money that a unit's return paid, if it was on this slip.
pub spec fn refunded_on(unit: Unit, slip: Str) -> Int {
  past = unit.returned else return 0
  if past.slip == slip { cents_refunded(unit, past.outcome, past.reason) } else { 0 }
}

// The credit that it gave.
pub spec fn credited_on(unit: Unit, slip: Str) -> Int {
  past = unit.returned else return 0
  if past.slip == slip { cents_credited(unit, past.outcome, past.reason) } else { 0 }
}

pub spec fn refund_total(purchases: Map<Name, Purchase>, slip: Str) -> Int {
  purchases.values().sum(bought => bought.units.sum(unit => refunded_on(unit, slip)))
}

pub spec fn exchange_total(purchases: Map<Name, Purchase>, slip: Str) -> Int {
  purchases.values().sum(bought => bought.units.sum(unit => credited_on(unit, slip)))
}

// The money that went into a unit, less what came out of it.
pub spec fn net_money(unit: Unit) -> Int {
  back = if unit.returned is some(past) {
    cents_refunded(unit, past.outcome, past.reason)
  } else {
    0
  }

  unit.paid.units - unit.credit.units - back
}

// The credit that came out of a unit, less what went into it.
pub spec fn net_credit(unit: Unit) -> Int {
  given = if unit.returned is some(past) {
    cents_credited(unit, past.outcome, past.reason)
  } else {
    0
  }

  given - unit.credit.units
}

pub proof fn new_units_add_up(units: [Unit]) {
  require every unit in units { unit.returned is none }
  decreases units.size
  claim units.sum(unit => net_credit(unit)) == -units.sum(unit => unit.credit.units)
  claim units.sum(unit => net_money(unit))
    == units.sum(unit => unit.paid.units) - units.sum(unit => unit.credit.units)

  if units.size > 0 { new_units_add_up(units[..units.size - 1]) }
}

// All the money that the customer has paid, less all that they've had back.
pub spec fn cents_out_of_pocket(purchases: Map<Name, Purchase>) -> Int {
  purchases.values().sum(bought => bought.units.sum(unit => net_money(unit)))
}

// All that they've been given in exchanges, less all the credit that they've spent.
pub spec fn cents_unspent(purchases: Map<Name, Purchase>) -> Int {
  purchases.values().sum(bought => bought.units.sum(unit => net_credit(unit)))
}

// What was exchanged, and is neither spent nor on a slip. That's what was settled by hand, before
// there was credit. It would be below zero if credit had been spent twice.
pub spec fn cents_unclaimed(past: History) -> Int {
  cents_unspent(past.purchases) - cents_on_all(past.credits)
}

// However many exchanges lie between, the customer has had back no more money than they paid. That
// would still be so if their credit were paid out too.
pub proof fn money_back_was_paid(past: History) {
  require cents_unclaimed(past) >= 0
  claim cents_out_of_pocket(past.purchases) >= cents_on_all(past.credits) >= 0
}
