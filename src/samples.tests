// Short ways to write the sales and items that the tests use.
import time { Date }
import ./history { History }
import ./plan { Visit }
import ./policy { Item, Name }
import ./purchase { Gift, Piece, Price, Quantity, Sale, SoldItem, SoldSet }

pub const today = Date { year: 2027, month: 1, day: 8 }

pub fn date_of(days_ago: Int) -> Date {
  today.plus_days(-days_ago) else panic("the date is in range")
}

pub fn sale(
  receipt: Str,
  days_ago: Int,
  items: [SoldItem] = [],
  sets: [SoldSet] = [],
  gifts: [Gift] = [],
) -> Sale {
  Sale { receipt, date: date_of(days_ago), items, sets, gifts }
}

// A sale of today's that lists slips.
pub fn credit_sale(
  receipt: Str,
  items: [SoldItem] = [],
  sets: [SoldSet] = [],
  gifts: [Gift] = [],
  slips: [Name] = ["S-1"],
) -> Sale {
  Sale { ..sale(receipt, 0, items, sets, gifts), slips }
}

pub fn history_of(sales: [Sale]) -> History {
  var past = History.new()
  for sold in sales { past.add_sale(sold) }
  past
}

pub fn one(product: Str, price: Price, quantity: Quantity = 1) -> SoldItem {
  SoldItem { product, price, quantity }
}

pub fn set_of(products: [Str], price: Price, quantity: Quantity = 1) -> SoldSet {
  SoldSet { price, pieces: products.map(product => Piece { product }), quantity }
}

pub fn gift(product: Str, minimum_spend: Price) -> Gift { Gift { product, minimum_spend } }

pub fn visit_with(items: [Item], receipts: [Name] = []) -> Visit {
  Visit { date: today, receipts, items }
}

pub fn sealed(product: Str) -> Item { Item { product, condition: :sealed, reason: :unwanted } }
pub fn opened(product: Str) -> Item { Item { product, condition: :opened, reason: :unwanted } }
pub fn used(product: Str) -> Item { Item { product, condition: :used, reason: :unwanted } }
pub fn faulty(product: Str) -> Item { Item { product, condition: :opened, reason: :faulty } }
