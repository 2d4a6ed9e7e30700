import ./purchase { Sale }
import ./samples { faulty, gift, history_of, one, opened, sale, sealed, set_of, visit_with }

// Each row is an item, the unit of receipt A that it's taken to be, and its outcome.
fn is_allowed(sold: Sale, rows: [(Item, Size, Outcome)]) -> Bool {
  past = history_of([sold])
  visit = visit_with(rows.map(row => row.0), ["A"])
  var matches = List<Match?>()
  for (_, index, outcome) in rows {
    matches.push(Match { unit: UnitId { receipt: "A", index }, outcome })
  }

  Case { policy: Policy {}, history: past, visit }.allows(Plan { matches })
}

test "each item needs its own unit, of its own product, that was bought by then" {
  creams = sale("A", 0, [one("cream", 40, 2)])
  cream = sealed("cream")
  expect is_allowed(creams, [(cream, 0, :refunded), (cream, 1, :refunded)])
  expect not is_allowed(creams, [(cream, 0, :refunded), (cream, 0, :exchanged)])
  expect not is_allowed(creams, [(cream, 2, :refunded)])
  expect not is_allowed(creams, [(cream, 0, :given_back)])
  expect not is_allowed(creams, [(sealed("soap"), 0, :refunded)])
  expect not is_allowed(creams, [(opened("cream"), 0, :refunded)])
  expect not is_allowed(sale("A", -1, [one("cream", 40)]), [(cream, 0, :refunded)])
}

test "a piece is refunded only along with the rest of its own set" {
  sets = sale("A", 0, sets: [set_of(["soap", "toner"], 30, 2)])
  soap = sealed("soap")
  expect is_allowed(sets, [(soap, 0, :refunded), (sealed("toner"), 1, :refunded)])
  expect is_allowed(sets, [(soap, 0, :exchanged)])
  expect not is_allowed(sets, [(soap, 0, :refunded)])
  expect not is_allowed(sets, [(soap, 0, :refunded), (sealed("toner"), 1, :exchanged)])
  expect not is_allowed(sets, [(soap, 0, :refunded), (sealed("toner"), 3, :refunded)])
}

test "refunds stop at a gift's minimum, unless the gift is given back" {
  sold = sale("A", 0, [one("cream", 40, 2)], gifts: [gift("tote", 40)])
  first: (Item, Size, Outcome) = (sealed("cream"), 0, :refunded)
  second: (Item, Size, Outcome) = (sealed("cream"), 1, :refunded)
  expect is_allowed(sold, [first])
  expect is_allowed(sold, [first, (faulty("cream"), 1, :refunded)])
  expect is_allowed(sold, [first, second, (sealed("tote"), 2, :given_back)])
  expect not is_allowed(sold, [first, second])
  expect not is_allowed(sold, [first, second, (opened("tote"), 2, :given_back)])
  expect not is_allowed(sold, [first, second, (faulty("tote"), 2, :exchanged)])
}
