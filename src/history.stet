// One customer's purchases, and what has come back from them.
part history_file

import time { Date }
import ./books {
  cents_out_of_pocket, cents_unclaimed, cents_unspent, credited_by, exchange_total, refund_total,
  refunded_by,
}
import ./ledger { Credit, cents_of, cents_on, cents_on_all, is_drawn }
import ./policy { Name, Reason, Remedy }
import ./purchase { Balance, Money, Outcome, Purchase, Return, Sale, Unit }
import ./undo { Hindrance }

pub data UnitId { receipt: Text, index: Size }

// A return that took a piece or a gift from a purchase after another had. It may rest on that one,
// so cancelling needs to know what its policy gave a broken set.
internal data FollowUp { broken_set: Remedy }

// `credits` has each slip that was given any, even once that's spent. So a slip that isn't there
// gave none, or was settled by hand before there was credit. `follow_ups` are by slip too, in the
// order that they were entered. Any other return came before the follow-ups in its purchases, as
// did any that was saved before there was cancelling.
pub type History {
  pub readonly purchases: Map<Name, Purchase>,
  pub readonly credits: Map<Name, Credit>,
  follow_ups: Map<Name, FollowUp>,
}
  // A unit that has come back stays that way, with the same record, until its slip is cancelled.
  claim every method except [cancel] {
    every id: UnitId {
      if (old self).has_returned(id) { @unit(id) == (old self).unit(id) }
    }
  }

  // Every gift that the customer has still qualifies. `counter.accept` proves it for the rest.
  claim every method except [record, mark, replace_gifts, replace_gift] {
    if (old self).gifts_qualify() { @gifts_qualify() }
  }

  // No credit is made or lost: what's given is put on a slip, and what's spent comes off one.
  claim every method except [add] { cents_unclaimed(self) == cents_unclaimed(old self) }

  // Gifts are free, so replacing one moves no money or credit.
  claim every _, bought in @purchases { gifts_are_free(bought) }

pub spec fn gifts_are_free(bought: Purchase) -> Bool {
  every unit in bought.units { unit.role is not :gift(_) or unit.paid == 0 }
}

pub spec fn History.gifts_qualify(self) -> Bool {
  every _, bought in @purchases { purchase.gifts_qualify(bought) }
}

pub type Problem =
  | receipt_repeated(Text)
  | gift_not_earned(receipt: Text, product: Text)
  | gift_not_free(receipt: Text, product: Text)
  | slip_repeated(Text)
  | slip_unknown(Text)
  | slip_listed_twice(Text)
  | slip_after_sale(Text)
  | slip_empty(Text)
  | not_cancellable(slip: Text, why: Hindrance)
  | unit_not_held
  | credit_not_given

pub Problem is Shown {
  fn text(self) -> Text {
    match self {
      :receipt_repeated(receipt) => "receipt {receipt} is already recorded"
      :gift_not_earned(receipt, product) => "receipt {receipt} is too small for the gift {product}"
      :gift_not_free(receipt, product) => "receipt {receipt} has a price for the gift {product}"
      :slip_repeated(slip) => "slip {slip} is already recorded"
      :slip_unknown(slip) => "slip {slip} isn't in this customer's history"
      :slip_listed_twice(slip) => "slip {slip} is listed twice"
      :slip_after_sale(slip) => "slip {slip} is dated after the sale"
      :slip_empty(slip) => "slip {slip} has nothing left"
      :not_cancellable(slip, why) => "slip {slip} can't be cancelled, as {why}"
      :unit_not_held => "a unit was never bought, or would be returned twice"
      :credit_not_given => "more credit is spent or left than was given"
    }
  }
}

pub fn History.new() -> History {
  claim result.gifts_qualify()
  claim cents_unclaimed(result) == 0 and cents_out_of_pocket(result.purchases) == 0

  History { purchases: Map(), credits: Map(), follow_ups: Map() }
}

pub fn History.unit(self, id: UnitId) -> read Unit? {
  (try @purchases.get(id.receipt)).units.get(id.index)
}

// Whether the customer bought this unit and hasn't returned it.
pub fn History.holds(self, id: UnitId) -> Bool { @unit(id) is some(unit) and unit.returned is none }

pub fn History.has_returned(self, id: UnitId) -> Bool {
  @unit(id) is some(unit) and unit.returned is not none
}

pub fn History.credit_left(self, slip: Str) -> Balance { @credits.get(slip)?.left else 0 }

// How a sale was paid for. `credit_left` is what the slips that it listed still hold.
pub data Payment { credit_used: Money, to_pay: Money, credit_left: Money }

pub fn History.add_sale(edit self, sale: Sale) -> ignorable Payment fails Problem {
  spec paid_for = sale.purchase().paid_with((old self).credit_on(sale.slips))

  claim succeeds
    == (not (old @purchases).has(sale.receipt)
      and (old self).may_spend(sale.slips, sale.date)
      and purchase.gifts_qualify(paid_for))
  claim if succeeds { @purchases.get(sale.receipt) == paid_for }

  // Credit pays as much as it can, and money the rest. The slips lose just what the units gain.
  claim if succeeds {
    result.credit_used.units == min(cents_on(old @credits, sale.slips), sale.cents_paid())
      and result.credit_used.units + result.to_pay.units == sale.cents_paid()
      and result.credit_used.units == paid_for.units.sum(unit => unit.credit.units)
      and result.credit_left.units == cents_on(@credits, sale.slips)
      and is_drawn(old @credits, @credits, sale.slips, result.credit_used.units)
  }

  claim if succeeds {
    cents_out_of_pocket(@purchases) == cents_out_of_pocket(old @purchases) + result.to_pay.units
  }

  claim every other: Text {
    other == sale.receipt or @purchases.get(other) == (old @purchases).get(other)
  }

  claim if fails { identical(self, old self) }

  // This comes first, since a sale that's entered again may have emptied its own slips.
  if @purchases.has(sale.receipt) { fail Problem.receipt_repeated(sale.receipt) }
  @check_slips(sale.slips, sale.date)

  available = @credit_on(sale.slips)
  bought = sale.purchase().paid_with(available)
  credit_used: Money = bought.units.sum(unit => unit.credit)
  to_pay: Money = bought.units.sum(unit => unit.money_part())
  proof books.new_units_add_up(bought.units)
  @add(sale.receipt, bought)
  ledger.draw(edit @credits, sale.slips, credit_used)
  Payment { credit_used, to_pay, credit_left: available - credit_used }
}

// Whether each slip is listed once, and holds credit that was given by the day of the sale.
pub spec fn History.may_spend(self, slips: [Name], date: Date) -> Bool {
  every at, slip in slips {
    @credits.get(slip) is some(credit)
      and credit.left > 0
      and credit.date <= date
      and every earlier in 0..at { slips[earlier] != slip }
  }
}

fn History.check_slips(self, slips: [Name], date: Date) fails Problem {
  claim succeeds == @may_spend(slips, date)

  var seen = Set<Text>()
  for at, slip in slips {
    invariant every name in seen { slips[..at].has(name) }
    invariant every done in slips[..at] { seen.has(done) }

    if seen.has(slip) { fail Problem.slip_listed_twice(slip) }
    seen.add(slip)
    credit = @credits.get(slip) else {
      fail if @has_slip(slip) { Problem.slip_empty(slip) } else { Problem.slip_unknown(slip) }
    }

    if credit.date > date { fail Problem.slip_after_sale(slip) }
    if credit.left == 0 { fail Problem.slip_empty(slip) }
  }
}

fn History.credit_on(self, slips: [Name]) -> Balance {
  claim result.units == cents_on(@credits, slips)

  var total: Balance = 0
  for slip in slips { total += @credit_left(slip) }
  total
}

fn History.add(edit self, receipt: Name, take bought: Purchase) {
  proved require gifts_are_free(bought)
  claim succeeds == (not (old @purchases).has(receipt) and purchase.gifts_qualify(old bought))
  claim if succeeds { @purchases.get(receipt) == old bought }
  claim identical(@credits, old @credits)
  claim if succeeds {
    cents_out_of_pocket(@purchases)
        == cents_out_of_pocket(old @purchases)
          + (old bought).units.sum(unit => books.net_money(unit))
      and cents_unspent(@purchases)
        == cents_unspent(old @purchases) + (old bought).units.sum(unit => books.net_credit(unit))
  }

  claim every other: Text {
    other == receipt or @purchases.get(other) == (old @purchases).get(other)
  }

  claim if fails { identical(self, old self) }

  if @purchases.has(receipt) { fail Problem.receipt_repeated(receipt) }
  if bought.unearned_gift() is some(gift) { fail Problem.gift_not_earned(receipt, gift.product) }
  @purchases[receipt] = bought
}

pub data Entry { unit: UnitId, reason: Reason, outcome: Outcome }

// Whether both have the same receipts, each with the same date and number of units.
pub spec fn has_same_sales(a: History, b: History) -> Bool {
  every receipt: Text {
    a.purchases.get(receipt)?.date == b.purchases.get(receipt)?.date
      and a.purchases.get(receipt)?.units.size == b.purchases.get(receipt)?.units.size
  }
}

// Whether a unit that was held now has this record, and is otherwise as it was.
pub spec fn is_marked(before: History, after: History, id: UnitId, record: Return) -> Bool {
  before.unit(id) is some(unit)
    and unit.returned is none
    and after.unit(id) == (Unit { ..unit, returned: record })
}

// Marks units as returned, and puts what they earn on the slip. It doesn't apply the policy, so
// callers use `counter.accept`.
internal fn History.record(
  edit self,
  slip: Name,
  date: Date,
  entries: [Entry],
  broken_set: Remedy,
) {
  // It needs a new slip, and units that are held and named once.
  claim succeeds
    == (not (old self).has_slip(slip) and every at, entry in entries {
      (old self).holds(entry.unit)
        and every earlier in 0..at { entries[earlier].unit != entry.unit }
    })

  // Each unit gets its entry's record. Nothing else changes.
  claim if succeeds {
    every entry in entries {
      is_marked(old self, self, entry.unit, Return {
        slip,
        date,
        reason: entry.reason,
        outcome: entry.outcome,
      })
    }
  }

  claim every id: UnitId {
    if entries.all(entry => entry.unit != id) { @unit(id) == (old self).unit(id) }
  }

  // The slip gains the credit that they earn, and no other changes.
  claim if succeeds {
    cents_of(@credits, slip)
        == cents_of(old @credits, slip) + entries.sum(entry => credited_by(old self, entry))
      and cents_out_of_pocket(@purchases)
        == cents_out_of_pocket(old @purchases) - entries.sum(entry => refunded_by(old self, entry))
  }

  claim every other: Text {
    other == slip or @credits.get(other) == (old @credits).get(other)
  }

  claim has_same_sales(self, old self)
  claim if fails { identical(self, old self) }

  if @has_slip(slip) { fail Problem.slip_repeated(slip) }
  for at, entry in entries {
    is_repeated = entries[..at].any(earlier => earlier.unit == entry.unit)
    if is_repeated or not @holds(entry.unit) { fail Problem.unit_not_held }
  }

  is_follow_up = @follows_another(entries)
  for at, entry in entries {
    invariant every done in entries[..at] {
      is_marked(old self, self, done.unit, Return {
        slip,
        date,
        reason: done.reason,
        outcome: done.outcome,
      })
    }

    invariant every id: UnitId {
      if entries[..at].all(done => done.unit != id) { @unit(id) == (old self).unit(id) }
    }

    invariant cents_of(@credits, slip)
      == cents_of(old @credits, slip) + entries[..at].sum(done => credited_by(old self, done))
    invariant cents_out_of_pocket(@purchases)
      == cents_out_of_pocket(old @purchases)
        - entries[..at].sum(done => refunded_by(old self, done))
    invariant cents_unclaimed(self) == cents_unclaimed(old self)

    prove (old self).holds(entry.unit) and entries[..at].all(done => done.unit != entry.unit)
    @mark(slip, date, entry)
  }

  if is_follow_up { @follow_ups[slip] = FollowUp { broken_set } }
}

// Whether these entries take a piece or a gift from a purchase of which one has already come back.
// No other return needs to be kept as a follow-up, and an older program can't open a history that
// has any.
fn History.follows_another(self, entries: [Entry]) -> Bool {
  tied = entries.filter(entry => @unit(entry.unit)?.role != :single)
  Set.of(tied.map(entry => entry.unit.receipt)).any(receipt => {
    @purchases[receipt].units.any(unit => unit.role is not :single and unit.returned is not none)
  })
}

fn History.mark(edit self, slip: Name, date: Date, entry: Entry) {
  proved require @holds(entry.unit)

  claim is_marked(old self, self, entry.unit, Return {
    slip,
    date,
    reason: entry.reason,
    outcome: entry.outcome,
  })

  claim every id: UnitId { id == entry.unit or @unit(id) == (old self).unit(id) }
  claim has_same_sales(self, old self)
  claim cents_of(@credits, slip) == cents_of(old @credits, slip) + credited_by(old self, entry)
  claim every other: Text {
    other == slip or @credits.get(other) == (old @credits).get(other)
  }

  claim cents_out_of_pocket(@purchases)
    == cents_out_of_pocket(old @purchases) - refunded_by(old self, entry)

  edit bought = @purchases.get(entry.unit.receipt) else panic("the unit is held")
  edit unit = bought.units[entry.unit.index]
  unit.returned = Return { slip, date, reason: entry.reason, outcome: entry.outcome }
  earned = unit.credit_earned(entry.outcome, entry.reason)
  prove cents_unspent(@purchases) == cents_unspent(old @purchases) + earned.units
  if earned > 0 {
    @credits.get_or_insert(slip, Credit { date, left: 0 }).left += earned
  }

  prove cents_on_all(@credits) == cents_on_all(old @credits) + earned.units
}

// Whether a unit with this outcome is a gift that the customer gets a new one of.
pub spec fn is_replaced(before: History, id: UnitId, outcome: Outcome) -> Bool {
  outcome is :exchanged and before.unit(id)?.role is some(:gift(_))
}

// Whether a unit has been added to the gift's purchase, and is held on the same terms.
pub spec fn stands_for(before: History, after: History, added: UnitId, gift: UnitId) -> Bool {
  added.receipt == gift.receipt
    and before.unit(added) is none
    and before.unit(gift) is some(unit)
    and after.unit(added) == (Unit { ..unit, returned: none })
}

// Whether a gift's purchase still covers its minimum, even if the gift has come back.
pub spec fn History.has_earned(self, gift: UnitId) -> Bool {
  @unit(gift)?.role is some(:gift(minimum))
    and @purchases.get(gift.receipt) is some(bought)
    and purchase.cents_spent(bought) >= minimum.units
}

// Whether both have the same receipts, each with the same date.
pub spec fn has_same_dates(a: History, b: History) -> Bool {
  every receipt: Text {
    a.purchases.get(receipt)?.date == b.purchases.get(receipt)?.date
  }
}

// Adds a unit for the replacement of each gift that these entries exchanged.
internal fn History.replace_gifts(edit self, entries: [Entry]) {
  require entries.all(entry => @unit(entry.unit) is not none)

  spec are_earned = every entry in entries {
    if is_replaced(old self, entry.unit, entry.outcome) { (old self).has_earned(entry.unit) }
  }

  claim if (old self).gifts_qualify() and are_earned { @gifts_qualify() }

  claim every entry in entries {
    if is_replaced(old self, entry.unit, entry.outcome) {
      any added: UnitId { stands_for(old self, self, added, entry.unit) }
    }
  }

  // Nothing else changes.
  claim every id: UnitId {
    @unit(id) == (old self).unit(id) or any entry in entries {
      is_replaced(old self, entry.unit, entry.outcome)
        and stands_for(old self, self, id, entry.unit)
    }
  }

  claim has_same_dates(self, old self)
  claim identical(@credits, old @credits)
  claim cents_out_of_pocket(@purchases) == cents_out_of_pocket(old @purchases)

  for at, entry in entries {
    invariant every done in entries[..at] {
      if is_replaced(old self, done.unit, done.outcome) {
        any added: UnitId { stands_for(old self, self, added, done.unit) }
      }
    }

    invariant every id: UnitId {
      @unit(id) == (old self).unit(id) or any done in entries {
        is_replaced(old self, done.unit, done.outcome) and stands_for(old self, self, id, done.unit)
      }
    }

    invariant has_same_dates(self, old self)
    invariant if (old self).gifts_qualify() and are_earned { @gifts_qualify() }
    invariant every id: UnitId {
      if (old self).has_earned(id) { @has_earned(id) }
    }

    if entry.outcome is :exchanged and @unit(entry.unit)?.role is some(:gift(_)) {
      spec added = UnitId { ..entry.unit, index: @purchases[entry.unit.receipt].units.size }
      @replace_gift(entry.unit)
      prove stands_for(old self, self, added, entry.unit)
    }
  }
}

fn History.replace_gift(edit self, gift: UnitId) {
  require @unit(gift)?.role is some(:gift(_))

  spec added = UnitId { ..gift, index: (old @purchases)[gift.receipt].units.size }

  claim stands_for(old self, self, added, gift)
  claim every id: UnitId { id == added or @unit(id) == (old self).unit(id) }
  claim every id: UnitId {
    if (old self).has_earned(id) { @has_earned(id) }
  }

  claim if (old self).gifts_qualify() and (old self).has_earned(gift) { @gifts_qualify() }
  claim has_same_dates(self, old self)
  claim identical(@credits, old @credits)
  claim cents_out_of_pocket(@purchases) == cents_out_of_pocket(old @purchases)

  edit units = @purchases[gift.receipt].units
  units.push(Unit { ..units[gift.index], returned: none })
}

pub fn History.has_slip(self, slip: Str) -> Bool {
  claim every id: UnitId {
    if @unit(id)?.returned?.slip == slip { result }
  }

  claim if result {
    any receipt, bought in @purchases {
      any index in 0..bought.units.size { @unit(UnitId { receipt, index })?.returned?.slip == slip }
    }
  }

  @purchases.any((_, bought) => bought.units.any(unit => unit.returned?.slip == slip))
}

// A cancelled return's refund total and exchange total.
pub data Cancellation { take_back: Money, credit_withdrawn: Money }

// Takes a whole return out, as if it had never been entered.
pub fn History.cancel(edit self, slip: Name) -> Cancellation fails Problem {
  claim (fails :slip_unknown(_)) == not (old self).has_slip(slip)
  claim if fails { identical(self, old self) }

  // It can't happen twice, and the name is free again.
  claim if succeeds { not @has_slip(slip) and not @credits.has(slip) }

  // Every sale and every other return is as it was.
  claim identical(@purchases.keys(), (old @purchases).keys())
  claim if succeeds {
    every receipt, bought in @purchases { undo.is_undone((old @purchases)[receipt], bought, slip) }
  }

  claim every other: Text {
    other == slip or @credits.get(other) == (old @credits).get(other)
  }

  // No other return is left with more than its policy gave a broken set.
  claim if succeeds {
    every _, bought in old @purchases {
      undo.no_piece_rests_on(bought.units, slip, old @follow_ups)
    }
  }

  // The clerk takes back just what was paid out, and all the credit that was given is still there.
  claim if succeeds {
    result.take_back.units == refund_total(old @purchases, slip)
      and result.credit_withdrawn.units == exchange_total(old @purchases, slip)
      and result.credit_withdrawn.units == cents_of(old @credits, slip)
      and cents_out_of_pocket(@purchases)
        == cents_out_of_pocket(old @purchases) + result.take_back.units
  }

  if not @has_slip(slip) { fail Problem.slip_unknown(slip) }

  totals = @totals_of(slip)
  spent = totals.credit_withdrawn - @credit_left(slip)
  if spent != 0 {
    why: Hindrance = if @credits.has(slip) { :credit_spent(spent) } else { :settled_by_hand }
    fail Problem.not_cancellable(slip, why)
  }

  @purchases = undo.all_without(@purchases, slip, @follow_ups) catch why {
    fail Problem.not_cancellable(slip, why)
  }

  @credits.retain((name, _) => name != slip)
  @follow_ups.retain((name, _) => name != slip)

  // The ledger loses just what the units no longer give.
  prove cents_on_all(@credits) == cents_on_all(old @credits) - totals.credit_withdrawn.units
  totals
}

fn History.totals_of(self, slip: Str) -> Cancellation {
  claim result.take_back.units == refund_total(@purchases, slip)
  claim result.credit_withdrawn.units == exchange_total(@purchases, slip)

  var totals = Cancellation { take_back: 0, credit_withdrawn: 0 }
  for _, bought in @purchases {
    for unit in bought.units {
      if unit.returned is some(past) and past.slip == slip {
        totals.take_back += unit.money_back(past.outcome, past.reason)
        totals.credit_withdrawn += unit.credit_earned(past.outcome, past.reason)
      }
    }
  }

  totals
}
