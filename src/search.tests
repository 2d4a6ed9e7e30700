import random
import ./model
import ./policy { Item, Policy }
import ./purchase { Sale }
import ./samples { faulty, gift, history_of, one, opened, sale, sealed, set_of, visit_with }
import ./worlds

// Each item's outcome and receipt, when the customer has every receipt.
fn outcomes(sales: [Sale], items: [Item]) -> Text {
  past = history_of(sales)
  visit = visit_with(items, sales.map(sold => sold.receipt))
  best_plan(Case { policy: Policy {}, history: past, visit }).matches
    .map(entry => if entry is some(found) {
      "{found.outcome.name} {found.unit.receipt}"
    } else {
      "-"
    })
    .join(", ")
}

test "a refund beats a dearer exchange, then the price decides, and then the older purchase is used" {
  sales = [
    sale("A", 45, [one("cream", 90)]),
    sale("B", 20, [one("cream", 30)]),
    sale("C", 1, [one("cream", 40)]),
    sale("D", 9, [one("cream", 40)]),
  ]
  expect outcomes(sales, [sealed("cream")]) == "refunded D"
  expect outcomes(sales, [opened("cream")]) == "exchanged A"
  expect outcomes(sales, List.filled(5, sealed("cream")))
    == "refunded D, refunded C, refunded B, exchanged A, -"
}

test "a faulty item leaves the recent purchase for the item that needs it" {
  sales = [sale("A", 200, [one("cream", 30)]), sale("B", 5, [one("cream", 50)])]
  expect outcomes(sales, [faulty("cream"), sealed("cream")]) == "refunded A, refunded B"
  expect outcomes(sales[1..], [sealed("cream"), faulty("cream")]) == "-, refunded B"
}

test "an item that cost nothing gets its remedy, and a faulty one is taken first" {
  sales = [sale("A", 5, [one("sample", 0)])]
  to_exchange = Item { ..faulty("sample"), prefers_exchange: true }
  expect outcomes(sales, [sealed("sample")]) == "refunded A"
  expect outcomes(sales, [opened("sample"), sealed("sample")]) == "-, refunded A"
  expect outcomes(sales, [sealed("sample"), to_exchange]) == "-, exchanged A"
}

test "an item completes a set if that beats its own dearer purchase" {
  sales = [sale("A", 5, [one("soap", 25)]), sale("B", 5, sets: [set_of(["soap", "toner"], 30)])]
  expect outcomes(sales, [sealed("soap"), sealed("toner")]) == "refunded B, refunded B"
  expect outcomes(sales, [sealed("soap"), opened("toner")]) == "refunded A, exchanged B"
}

test "a dearer set is refunded in place of an earlier one with the same pieces" {
  sales = [sale("A", 5, sets: [set_of(["soap", "toner"], 30), set_of(["soap", "toner"], 50)])]
  past = history_of(sales)
  visit = visit_with([sealed("soap"), sealed("toner")], ["A"])
  found = best_plan(Case { policy: Policy {}, history: past, visit })
  expect model.value_of(past, visit, found.matches).refunded == 50
}

test "the refunds that fit beside a gift are the largest total, and not the dearest item" {
  sales = [
    sale("A", 5, [one("cream", 30), one("soap", 20), one("toner", 20)], gifts: [gift("tote", 30)]),
  ]
  expect outcomes(sales, [sealed("cream"), sealed("soap"), sealed("toner")])
    == "exchanged A, refunded A, refunded A"
}

test "a gift is given back only if a refund needs it" {
  sales = [sale("A", 5, [one("cream", 40), one("soap", 10)], gifts: [gift("tote", 40)])]
  expect outcomes(sales, [sealed("soap"), sealed("tote")]) == "refunded A, -"
  expect outcomes(sales, [sealed("cream"), sealed("tote")]) == "refunded A, given_back A"
}

fn expect_most_favorable(seed: Int, has_credit: Bool) {
  var rng = random.new(seed)
  terms = worlds.any_policy(edit rng)
  past = worlds.any_history(edit rng, has_credit)
  visit = worlds.any_visit(edit rng, past, 5)
  found = best_plan(Case { policy: terms, history: past, visit })
  expect model.is_fair(terms, past, visit, found.matches)
  expect model.value_of(past, visit, found.matches) == model.best_value(terms, past, visit)
  expect model.is_first_come_first_served(past, visit, found.matches)
}

test "no fair plan is more favorable than the one that's found" {
  set_time_limit(120s)
  expect_most_favorable(each(0..3000), has_credit: false)
}

test "nor is one where credit has been spent" {
  set_time_limit(120s)
  expect_most_favorable(each(0..3000), has_credit: true)
}

// These are too large for the model, and often need a wider sweep than its small worlds do.
test "the order of the sales and the items doesn't change how favorable a large plan is" {
  set_time_limit(120s)
  var rng = random.new(each(0..300))
  terms = worlds.any_policy(edit rng)
  var sales = worlds.any_sales(edit rng, 10)
  credit = if each(false, true) { worlds.any_credit(edit rng, sales) } else { Map() }
  past = worlds.history_with(sales, credit)
  visit = worlds.any_visit(edit rng, past, 14)
  found = best_plan(Case { policy: terms, history: past, visit })
  expect model.is_fair(terms, past, visit, found.matches)

  var shuffled = copy visit
  rng.shuffle(edit shuffled.items)
  rng.shuffle(edit sales)
  reordered = worlds.history_with(sales, credit)
  other = best_plan(Case { policy: terms, history: reordered, visit: shuffled })
  expect model.value_of(past, shuffled, other.matches) == model.value_of(past, visit, found.matches)
}
