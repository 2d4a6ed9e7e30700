// Small random stores and customers. With so few products, purchases often explain the same item.
import random { Rng }
import ./counter
import ./history { History }
import ./plan { Visit }
import ./policy { Condition, Days, Item, Name, Policy, Remedy }
import ./purchase { Money, Price, Sale }
import ./samples { gift, one, opened, sale, set_of, today }

const products: List<Name> = ["cream", "soap", "toner", "tote"]
const prices: List<Price> = [0, 10, 10, 20, 25.01, 45]
const credits: List<Price> = [5, 10, 10, 15, 20, 25.01, 45, 200]
const ages = [-1, 0, 0, 5, 5, 20, 30, 30, 31, 60, 61, 365, 366]
const windows: List<Days> = [0, 5, 6, 20, 31, 61, 366]

// A visit is this many days after `today`. Each is drawn afresh, so a later one may be backdated.
const delays = [-1, 0, 0, 0, 0, 0, 1, 1, 10, 26]
const conditions: List<Condition> = [:sealed, :sealed, :sealed, :sealed, :sealed, :opened, :used]

fn pick<T: Copy + Owned>(edit rng: Rng, options: [T]) -> T { options[rng.below(options.size)] }

pub fn any_policy(edit rng: Rng) -> Policy {
  if rng.below(2) == 0 { return Policy {} }
  days = List.filled_by(3, _ => pick(edit rng, windows)).sorted()
  Policy {
    refund_days: days[0],
    exchange_days: days[1],
    faulty_days: days[2],
    opened: pick(edit rng, Remedy.all),
    used: pick(edit rng, Remedy.all),
    no_receipt: pick(edit rng, Remedy.all),
    broken_set: pick(edit rng, Remedy.all),
  }
}

pub fn any_history(edit rng: Rng, has_credit: Bool = false, max_sales: Int = 3) -> History {
  sales = any_sales(edit rng, max_sales)
  history_with(sales, if has_credit { any_credit(edit rng, sales) } else { Map() })
}

// The credit that most of these sales are given to spend, by receipt.
pub fn any_credit(edit rng: Rng, sales: [Sale]) -> Map<Text, Price> {
  var credit = Map<Text, Price>()
  for sold in sales {
    if rng.below(4) > 0 { credit[sold.receipt] = pick(edit rng, credits) }
  }

  credit
}

// A sale's credit comes from exchanging a voucher that day, and its gifts need that much less.
pub fn history_with(take sales: List<Sale>, credit: Map<Text, Price>) -> History {
  var past = History.new()
  for edit sold in sales {
    if credit.get(sold.receipt) is some(amount) {
      name: Name = "before {sold.receipt}"
      past.add_sale(Sale { receipt: name, date: sold.date, items: [one("voucher", amount)] })
      visit = Visit { date: sold.date, items: [opened("voucher")] }
      _ = counter.accept(Policy {}, edit past, visit, name)
      sold.slips.push(name)
      for edit free in sold.gifts { free.minimum_spend = max(free.minimum_spend - amount, 0) }
    }

    past.add_sale(sold)
  }

  past
}

pub fn any_sales(edit rng: Rng, max_sales: Int) -> List<Sale> {
  count = 1 + rng.below(max_sales)
  List.filled_by(count, number => any_sale(edit rng, "R{number}"))
}

fn any_sale(edit rng: Rng, receipt: Str) -> Sale {
  var sold = sale(receipt, pick(edit rng, ages)), total: Money = 0
  for _ in 0..=rng.below(2) {
    price = pick(edit rng, prices)
    quantity = pick(edit rng, [1, 1, 2])
    total += price * quantity
    size = pick(edit rng, [1, 1, 1, 2, 2, 3])
    names = List.filled_by(size, _ => pick(edit rng, products))
    if names is [name] {
      sold.items.push(one(name, price, quantity))
    } else {
      var set = set_of(names.map(name => name[..]), price, quantity)
      set.pieces[0].worth = pick(edit rng, [1, 1, 3])
      sold.sets.push(set)
    }
  }

  for _ in 0..rng.below(3) {
    sold.gifts.push(gift(pick(edit rng, products[2..]), max(total - pick(edit rng, prices), 0)))
  }

  sold
}

// Recent sales in which the same few products are items, pieces and gifts. So one more thing on the
// counter often changes what the others are taken to be.
pub fn any_tangle(edit rng: Rng, max_sales: Int) -> History {
  var past = History.new()
  for number in 0..=rng.below(max_sales) {
    var sold = sale("R{number}", pick(edit rng, [5, 5, 5, 10, 40])), total = 0
    for _ in 0..=1 + rng.below(2) {
      price = 10 * (1 + rng.below(9))
      total += price
      names = List.filled_by(1 + rng.below(3), _ => pick(edit rng, products))
      if names is [name] {
        sold.items.push(one(name, Price(price)))
      } else {
        var set = set_of(names.map(name => name[..]), Price(price))
        set.pieces[0].worth = pick(edit rng, [1, 2, 3])
        sold.sets.push(set)
      }
    }

    for _ in 0..rng.below(4) {
      sold.gifts.push(gift(pick(edit rng, products + ["pouch"]), Price(total - rng.below(total))))
    }

    past.add_sale(sold)
  }

  past
}

// Mostly things that the customer bought, though perhaps more of them than were bought.
pub fn any_visit(edit rng: Rng, past: History, max_items: Int) -> Visit {
  bought = past.purchases.values()
    .flat_map(each => each.units.map(unit => unit.product))
    .filter(product => product != "voucher")
  count = 1 + rng.below(max_items)
  items = List.filled_by(count, _ => Item {
    product: pick(edit rng, bought + [products[0]]),
    condition: pick(edit rng, conditions),
    reason: if rng.below(5) == 0 { :faulty } else { :unwanted },
    prefers_exchange: rng.below(10) == 0,
  })

  var receipts = List<Name>()
  for receipt, _ in past.purchases {
    if rng.below(4) > 0 { receipts.push(receipt) }
  }

  date = today.plus_days(pick(edit rng, delays)) else panic("the date is in range")
  Visit { date, receipts, items }
}

// A visit whose faulty items are entered as they're judged, so that identical ones look it.
pub fn any_judged_visit(edit rng: Rng, past: History, max_items: Int) -> Visit {
  var visit = any_visit(edit rng, past, max_items)
  for edit item in visit.items {
    if item.reason is :faulty { item.condition = :sealed }
  }

  visit
}
