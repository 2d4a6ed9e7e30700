import ./purchase { Sale }
import ./samples { faulty, gift, history_of, one, opened, sale, sealed, set_of, visit_with }

// Each row is an item, the unit of receipt A that it's taken to be, and its outcome.
fn is_allowed(sold: Sale, rows: [(Item, Size, Outcome)]) -> Bool {
  past = history_of([sold])
  visit = visit_with(rows.map(row => row.0), ["A"])
  var matches = List<Match?>()
  for (_, index, outcome) in rows {
    matches.push(Match { unit: UnitId { receipt: "A", index }, outcome })
  }

  Case { policy: Policy {}, history: past, visit }.allows(Plan { matches })
}

test "each item needs its own unit, of its own product, that was bought by then" {
  creams = sale("A", 0, [one("cream", 40, 2)])
  cream = sealed("cream")
  expect is_allowed(creams, [(cream, 0, :refunded), (cream, 1, :refunded)])
  expect not is_allowed(creams, [(cream, 0, :refunded), (cream, 0, :exchanged)])
  expect not is_allowed(creams, [(cream, 2, :refunded)])
  expect not is_allowed(creams, [(cream, 0, :given_back)])
  expect not is_allowed(creams, [(sealed("soap"), 0, :refunded)])
  expect not is_allowed(creams, [(opened("cream"), 0, :refunded)])
  expect not is_allowed(sale("A", -1, [one("cream", 40)]), [(cream, 0, :refunded)])
}

test "a piece is refunded only along with the rest of its own set" {
  sets = sale("A", 0, sets: [set_of(["soap", "toner"], 30, 2)])
  soap = sealed("soap")
  expect is_allowed(sets, [(soap, 0, :refunded), (sealed("toner"), 1, :refunded)])
  expect is_allowed(sets, [(soap, 0, :exchanged)])
  expect not is_allowed(sets, [(soap, 0, :refunded)])
  expect not is_allowed(sets, [(soap, 0, :refunded), (sealed("toner"), 1, :exchanged)])
  expect not is_allowed(sets, [(soap, 0, :refunded), (sealed("toner"), 3, :refunded)])
}

test "refunds stop at a gift's minimum, unless the gift is given back" {
  sold = sale("A", 0, [one("cream", 40, 2)], gifts: [gift("tote", 40)])
  first: (Item, Size, Outcome) = (sealed("cream"), 0, :refunded)
  second: (Item, Size, Outcome) = (sealed("cream"), 1, :refunded)
  expect is_allowed(sold, [first])
  expect is_allowed(sold, [first, (faulty("cream"), 1, :refunded)])
  expect is_allowed(sold, [first, second, (sealed("tote"), 2, :given_back)])
  expect not is_allowed(sold, [first, second])
  expect not is_allowed(sold, [first, second, (opened("tote"), 2, :given_back)])
  expect not is_allowed(sold, [first, second, (faulty("tote"), 2, :exchanged)])
}

// Whether a faulty cream gets enough. Unit 0 is a cream that was paid for, and unit 1 a free one.
fn is_honored(days_ago: Int, own: Match?, other: Match? = none) -> Bool {
  past = history_of([sale("A", days_ago, [one("cream", 40)], gifts: [gift("cream", 40)])])
  visit = visit_with([faulty("cream"), sealed("cream")], ["A"])
  Case { policy: Policy {}, history: past, visit }.honors_faults(Plan { matches: [own, other] })
}

fn unit_gets(index: Size, outcome: Outcome) -> Match {
  Match { unit: UnitId { receipt: "A", index }, outcome }
}

test "a fault that's reported in time has to get the best remedy that's left" {
  expect is_honored(365, unit_gets(0, :refunded))
  expect is_honored(each(-1, 366), none)
  expect not is_honored(each(0, 365), none)
  expect not is_honored(0, unit_gets(0, :exchanged))
  expect not is_honored(0, unit_gets(1, :exchanged))
  expect not is_honored(0, none, unit_gets(0, :exchanged))
  expect is_honored(0, unit_gets(1, :exchanged), unit_gets(0, :exchanged))
}

test "a faulty gift goes back for nothing only if it no longer qualifies" {
  expect is_honored(0, unit_gets(1, :given_back), unit_gets(0, :refunded))
  expect not is_honored(0, unit_gets(1, :given_back), unit_gets(0, :exchanged))
}
