// The credit that's left on a customer's slips, and how a sale draws on it.
import time { Date }
import ./policy { Name }
import ./purchase { Balance }

// What's left of a return's exchange total.
pub data Credit { date: Date, left: Balance }

pub spec fn cents_of(credits: Map<Name, Credit>, slip: Str) -> Int {
  credits.get(slip)?.left.units else 0
}

pub spec fn cents_on(credits: Map<Name, Credit>, slips: [Name]) -> Int {
  slips.sum(slip => cents_of(credits, slip))
}

pub spec fn cents_on_all(credits: Map<Name, Credit>) -> Int {
  credits.values().sum(credit => credit.left.units)
}

// Whether each of these slips gave what those before it couldn't cover, and no other was touched.
pub spec fn is_drawn(
  before: Map<Name, Credit>,
  after: Map<Name, Credit>,
  slips: [Name],
  cents: Int,
) -> Bool {
  (every at, slip in slips {
    cents_of(after, slip)
      == max(cents_of(before, slip) - max(cents - cents_on(before, slips[..at]), 0), 0)
  })
    and every other: Text {
      after.get(other)?.date == before.get(other)?.date
        and (slips.any(slip => slip == other) or after.get(other) == before.get(other))
    }
}

// Takes an amount from the slips, and empties each before the next.
pub fn draw(edit credits: Map<Name, Credit>, slips: [Name], amount: Balance) {
  proved require amount.units <= cents_on(credits, slips)
  proved require every at, slip in slips {
    every earlier in 0..at { slips[earlier] != slip }
  }

  claim is_drawn(old credits, credits, slips, amount.units)
  claim cents_on(credits, slips) == cents_on(old credits, slips) - amount.units
  claim cents_on_all(credits) == cents_on_all(old credits) - amount.units

  var owed = amount
  for at, slip in slips {
    invariant owed.units == max(amount.units - cents_on(old credits, slips[..at]), 0)
    invariant is_drawn(old credits, credits, slips[..at], amount.units)
    invariant cents_on_all(credits) == cents_on_all(old credits) - amount.units + owed.units

    edit credit = credits.get(slip) else panic("the slips were checked")
    drawn = min(credit.left, owed)
    credit.left -= drawn
    owed -= drawn
  }

  proof drawing_adds_up(old credits, credits, slips, amount.units, slips.size)
}

proof fn drawing_adds_up(
  before: Map<Name, Credit>,
  after: Map<Name, Credit>,
  slips: [Name],
  cents: Int,
  count: Int,
) {
  require is_drawn(before, after, slips, cents), cents >= 0, 0 <= count <= slips.size
  decreases count
  claim cents_on(after, slips[..count]) == max(cents_on(before, slips[..count]) - cents, 0)

  if count > 0 { drawing_adds_up(before, after, slips, cents, count - 1) }
}
