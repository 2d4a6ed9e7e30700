// A sale as the till rang it up, and the purchased units that it becomes.
import json { Json }
import time { Date }
import ./policy { Name, Reason, Remedy }

pub type Money = Decimal(2)

// These two ranges keep totals from overflowing, and a mistyped quantity from filling memory.
pub type Price = Money where 0 <= it <= 1_000_000_000
pub type Quantity = Int where 1 <= it <= 1_000

// An amount of credit. Many prices can add up to more than one Price.
pub type Balance = Money where it >= 0

pub data Sale {
  receipt: Name,
  date: Date,
  items: List<SoldItem> = [],
  sets: List<SoldSet> = [],
  gifts: List<Gift> = [],
  slips: List<Name> = [],  // Their credit is spent in this order, before any money.
}

pub Sale is Json

// A price is what was paid for one, after discounts and with tax.
pub data SoldItem { product: Name, price: Price, quantity: Quantity = 1 }
pub data SoldSet { price: Price, pieces: Pieces, quantity: Quantity = 1 }
pub type Pieces = List<Piece> where it.size > 0, "can't be empty"

// A set's price is shared among its pieces in proportion to their worth.
pub data Piece { product: Name, worth: Worth = 1 }
pub type Worth = Money where 0 < it <= 1_000_000_000

pub data Gift { product: Name, minimum_spend: Price }

// The pieces of one set share a number, which no other set in the purchase has.
pub type Role = single | piece(set: Size) | gift(minimum_spend: Price)

// How a unit came back. A gift is given back, for nothing, so that other items can be refunded.
pub table Outcome | remedy: Remedy {
  refunded        | :refund
  exchanged       | :exchange
  given_back      | :nothing
}

pub data Return { slip: Name, date: Date, reason: Reason, outcome: Outcome }

// One physical thing that left the store. `paid` is its whole price, and `credit` is part of that.
pub data Unit {
  product: Name,
  paid: Price,
  role: Role,
  returned: Return? = none,
  credit: Price = 0,
} where credit <= paid, "has a credit part that's more than its price"

// A unit with no credit part is saved just as it was before there was credit.
pub Unit is Json { omits_defaults = true }

pub data Purchase { date: Date, units: List<Unit> }

pub spec fn Sale.cents_paid(self) -> Int {
  @items.sum(item => item.price.units * item.quantity)
    + @sets.sum(set => set.price.units * set.quantity)
}

pub fn Sale.purchase(self) -> Purchase {
  // Returning every unit would pay back just what the sale cost, and nothing for a gift.
  claim result.units.sum(unit => unit.paid.units) == @cents_paid()
  claim every unit in result.units {
    unit.returned is none and (unit.role is not :gift(_) or unit.paid == 0)
  }

  claim result.date == @date

  var units = List<Unit>()
  for line, item in @items {
    invariant units.sum(unit => unit.paid.units)
      == @items[..line].sum(done => done.price.units * done.quantity)

    units.grow_by(item.quantity, Unit { product: item.product, paid: item.price, role: :single })
  }

  var set_number: Size = 0
  for line, set in @sets {
    invariant units.sum(unit => unit.paid.units)
      == @items.sum(item => item.price.units * item.quantity)
        + @sets[..line].sum(done => done.price.units * done.quantity)

    shares = set.shares()
    spec before_line = units.sum(unit => unit.paid.units)
    for copies in 0..set.quantity {
      invariant units.sum(unit => unit.paid.units) == before_line + set.price.units * copies

      set_number += 1
      for at, piece in set.pieces {
        invariant units.sum(unit => unit.paid.units)
          == before_line + set.price.units * copies + shares[..at].sum(share => share.units)

        units.push(Unit { product: piece.product, paid: shares[at], role: :piece(set_number) })
      }
    }
  }

  for gift in @gifts {
    units.push(Unit { product: gift.product, paid: 0, role: :gift(gift.minimum_spend) })
  }

  Purchase { date: @date, units }
}

fn SoldSet.shares(self) -> List<Money> {
  // Returning a set piece by piece can't gain or lose a cent.
  claim result.size == @pieces.size and result.sum(share => share.units) == @price.units

  price: Money = @price
  price.split_by_weights(@pieces.map(piece => piece.worth.units))
    else panic("every piece is worth something")
}

// Credit pays for each unit in full before the next, as far as it goes.
pub fn Purchase.paid_with(take self, credit: Balance) -> Purchase {
  claim result.date == (old self).date and result.units.size == (old self).units.size
  claim every at, was in (old self).units {
    result.units[at] == (Unit { ..was, credit: result.units[at].credit })
      and result.units[at].credit.units == cents_due((old self).units, credit, at)
  }

  claim result.units.sum(unit => unit.credit.units)
    == min(credit.units, (old self).units.sum(unit => unit.paid.units))
  claim result.units.sum(unit => unit.paid.units) == (old self).units.sum(unit => unit.paid.units)

  var left = credit
  for at, edit unit in @units {
    invariant left.units
      == max(credit.units - (old self).units[..at].sum(done => done.paid.units), 0)
    invariant @units[..at].sum(done => done.credit.units) == credit.units - left.units

    unit.credit = min(unit.paid, left)
    left -= unit.credit
  }

  self
}

// As much of a unit's price as is covered by the credit that the units before it leave.
pub spec fn cents_due(units: [Unit], credit: Money, at: Int) -> Int {
  unit = units.get(at) else return 0
  min(unit.paid.units, max(credit.units - units[..at].sum(earlier => earlier.paid.units), 0))
}

pub fn Unit.money_part(self) -> Price { @paid - @credit }

// Whether it came back on this slip.
pub fn Unit.is_on(self, slip: Str) -> Bool { @returned?.slip == slip }

internal fn Unit.is_exchanged_gift(self) -> Bool {
  @role is :gift(_) and @returned?.outcome == :exchanged
}

// What paid for a unit. It's money if any money did, and nothing if the unit cost nothing.
type Tender = nothing | credit | money

fn Unit.tender(self) -> Tender {
  if @credit < @paid { :money } else if @credit > 0 { :credit } else { :nothing }
}

// Whether credit, and no money, paid for some things that were sold together.
fn are_all_credit<T>(things: [T], tender_of: fn(T) -> Tender) -> Bool {
  things.all(thing => tender_of(thing) is not :money)
    and things.any(thing => tender_of(thing) is :credit)
}

// Something that cost nothing wasn't paid for with credit.
pub fn Unit.is_all_credit(self) -> Bool { @tender() is :credit }

// The same for a whole set, by the positions of its pieces.
pub fn Purchase.is_all_credit(self, pieces: [Size]) -> Bool {
  are_all_credit(pieces, at => @units[at].tender())
}

// The same for the set that a unit is in, if any. That may have many thousands of pieces, so they
// aren't listed first.
internal fn Purchase.is_in_all_credit_set(self, index: Size) -> Bool {
  own = @units[index]
  own.role is :piece(_)
    and own.tender() is not :money
    and are_all_credit(@units, unit => if unit.role == own.role { unit.tender() } else { :nothing })
}

// Refunding a faulty item never costs the customer a gift, and an exchange leaves the money spent.
pub fn lowers_spend(outcome: Outcome, reason: Reason) -> Bool {
  outcome is :refunded and reason is :unwanted
}

// The money that was paid for a purchase, less what has been refunded for a change of mind. Credit
// is left out, since it still counts toward the gifts of the purchase that it came from.
pub spec fn cents_spent(bought: Purchase) -> Int { bought.units.sum(unit => cents_counted(unit)) }

pub spec fn cents_counted(unit: Unit) -> Int {
  if unit.returned is some(Return { outcome: :refunded, reason: :unwanted, .. }) {
    0
  } else {
    unit.paid.units - unit.credit.units
  }
}

// Whether each gift that the customer still has is covered by the spending that still counts.
pub spec fn gifts_qualify(bought: Purchase) -> Bool {
  every unit in bought.units {
    if unit.role is :gift(minimum) and unit.returned is none {
      cents_spent(bought) >= minimum.units
    }
  }
}

// The spending that still counts toward this purchase's gifts.
pub fn Purchase.spend(self) -> Money {
  claim result.units == cents_spent(self)

  var spend: Money = 0
  for unit in @units {
    if unit.returned is some(past) and lowers_spend(past.outcome, past.reason) { continue }
    spend += unit.money_part()
  }

  spend
}

// The first gift that the customer has, and that the spending doesn't cover.
pub fn Purchase.unearned_gift(self) -> read Unit? {
  claim (result is none) == gifts_qualify(self)

  spend = @spend()
  @units.first_where(unit => unit.minimum_spend() is some(minimum) and spend < minimum)
}

// The positions of each set's pieces, by the set's number.
pub fn Purchase.sets(self) -> Map<Size, List<Size>> {
  var sets = Map<Size, List<Size>>()
  for index, unit in @units {
    if unit.role is :piece(set) { sets.get_or_insert(set, []).push(index) }
  }

  sets
}

// The part of its price that a refund doesn't pay in money.
pub fn Unit.stays_credit(self, outcome: Outcome, reason: Reason) -> Price {
  if outcome is :refunded and reason is :unwanted { @credit } else { 0 }
}

// What coming back in this way pays in money.
pub fn Unit.money_back(self, outcome: Outcome, reason: Reason) -> Price {
  if outcome is :refunded { @paid - @stays_credit(outcome, reason) } else { 0 }
}

// What it puts on the return's slip.
pub fn Unit.credit_earned(self, outcome: Outcome, reason: Reason) -> Price {
  if outcome is :exchanged { @paid } else { @stays_credit(outcome, reason) }
}

// The spending that this unit needs, if it's a gift that the customer still has.
pub fn Unit.minimum_spend(self) -> Price? {
  if @role is :gift(minimum) and @returned is none { minimum } else { none }
}
