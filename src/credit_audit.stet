// Checks that a saved history has neither spent nor kept more credit than it was given.
import ./books { cents_unspent, net_credit }
import ./ledger { Credit, cents_on_all }
import ./policy { Name }
import ./purchase { Money, Purchase }

// The credit that each slip was given, and what all of that comes to, less what has been spent.
data Audit { given: Map<Text, Money> = Map(), unspent: Money = 0 }

pub fn passes(purchases: Map<Name, Purchase>, credits: Map<Name, Credit>) -> Bool {
  claim if result { cents_on_all(credits) <= cents_unspent(purchases) }

  var audit = Audit {}
  for at in 0..purchases.size {
    invariant audit.unspent.units
      <= purchases.values()[..at].sum(bought => bought.units.sum(unit => net_credit(unit)))

    audit.add(purchases.value_at(at), credits)
  }

  // Each slip is checked first, so that a huge one can't overflow the total.
  credits.all((slip, credit) => credit.left <= (audit.given.get(slip) else 0))
    and credits.values().sum(credit => credit.left) <= audit.unspent
}

// An exchange whose slip isn't among the credits was settled by hand, and gave none.
fn Audit.add(edit self, bought: Purchase, credits: Map<Name, Credit>) {
  claim @unspent.units <= (old @unspent).units + bought.units.sum(unit => net_credit(unit))

  for at, unit in bought.units {
    invariant @unspent.units
      <= (old @unspent).units + bought.units[..at].sum(done => net_credit(done))

    @unspent -= unit.credit
    if unit.returned is some(past) and credits.has(past.slip) {
      earned = unit.credit_earned(past.outcome, past.reason)
      @given.get_or_insert(past.slip, 0) += earned
      @unspent += earned
    }
  }
}
