// Follows credit from an exchange, through the sale that spends it, and back again.
import json
import random
import ./counter
import ./history { History, Payment, Problem }
import ./model
import ./plan { Visit }
import ./policy { Item, Name, Policy }
import ./purchase { Money, Price, Sale }
import ./quotes { quoted, totals_in, with_receipts }
import ./report
import ./samples {
  credit_sale, date_of, faulty, gift, history_of, one, opened, sale, sealed, set_of, today,
  visit_with,
}
import ./worlds

// A foundation at 40.00 came back opened today, and was exchanged on slip S-1.
fn after_exchange() -> History {
  var past = history_of([sale("A", 5, [one("foundation", 40)])])
  _ = counter.accept(Policy {}, edit past, visit_with([opened("foundation")], ["A"]), "S-1")
  past
}

fn after_sales(sales: [Sale]) -> History {
  var past = after_exchange()
  for sold in sales { past.add_sale(sold) }
  past
}

// Another exchange put 10.00 on S-2.
fn with_second_slip() -> History {
  var past = after_sales([sale("B", 5, [one("kohl", 10)])])
  _ = counter.accept(Policy {}, edit past, visit_with([opened("kohl")], ["B"]), "S-2")
  past
}

fn payment(credit_used: Money, to_pay: Money, credit_left: Money) -> Payment {
  Payment { credit_used, to_pay, credit_left }
}

fn credit_parts(past: History) -> List<Price> { past.purchases["X"].units.map(unit => unit.credit) }

test "unused credit stays on its slip, until the slip is empty" {
  var past = after_exchange()
  expect past.add_sale(credit_sale("X", [one("lipstick", 25)])) == payment(25, 0, 15)
  expect past.add_sale(credit_sale("Y", [one("soap", 20)])) == payment(15, 5, 0)
  expect past.add_sale(credit_sale("Z", [one("soap", 20)])) fails :slip_empty("S-1")
  expect past.add_sale(credit_sale("Y", [one("soap", 20)])) fails :receipt_repeated("Y")
}

test "credit pays for each unit in full before the next, and for items before sets" {
  expect credit_parts(after_sales([credit_sale("X", [one("lipstick", 25, 3)])])) == [25, 15, 0]
  sold = credit_sale("X", [one("sample", 0), one("kohl", 5)], [set_of(["soap", "toner"], 60, 2)])
  expect credit_parts(after_sales([sold])) == [0, 5, 30, 5, 0, 0]
}

test "slips are drawn on in the order that they're listed" {
  var past = with_second_slip()
  sold = credit_sale("X", [one("concealer", 45)], slips: ["S-2", "S-1"])
  expect past.add_sale(sold) == payment(45, 0, 5)
  expect report.of_history(past).ends_with("kept\nSlip S-1 has 5.00 of credit left.\n")
}

test "the credit that's left is that of the listed slips, even one that wasn't needed" {
  var past = with_second_slip()
  expect past.add_sale(credit_sale("X", [one("soap", 4)], slips: ["S-2"])) == payment(4, 0, 6)
  expect past.add_sale(credit_sale("Y", [one("soap", 4)], slips: ["S-2", "S-1"]))
    == payment(4, 0, 42)
}

test "a sale that's refused spends nothing" {
  good = credit_sale("X", [one("concealer", 45)], slips: ["S-2", "S-1"])
  (sold, problem) = each(
    (Sale { ..good, slips: ["S-1", "S-9"] }, Problem.slip_unknown("S-9")),
    (Sale { ..good, slips: ["S-1", "S-2", "S-1"] }, Problem.slip_listed_twice("S-1")),
    (Sale { ..good, date: date_of(1) }, Problem.slip_after_sale("S-2")),
    (Sale { ..good, receipt: "A" }, Problem.receipt_repeated("A")),
    (Sale { ..good, gifts: [gift("tote", 0.01)] }, Problem.gift_not_earned("X", "tote")),
  )
  var past = with_second_slip()
  refusal: Problem? = {
    past.add_sale(sold)
    none
  } catch e {
    e
  }

  expect refusal == problem and past == with_second_slip()
}

test "a saved history is refused if it has spent more than it was given, or a unit cost" {
  past = after_sales([credit_sale("X", [one("lipstick", 25), one("soap", 20)])])
  saved = past.to_json()
  expect History.from_json(saved) == past
  (was, now) = each((`"credit": 15.00`, `"credit": 15.01`), (`"left": 0.00`, `"left": 0.01`))
  expect History.from_json(saved.replace(was, now)) fails Problem(:credit_not_given)
  expect History.from_json(
    saved
      .replace(`"credit": 15.00`, `"credit": 14.99`)
      .replace(`"credit": 25.00`, `"credit": 25.01`)
  ) fails json.Error { .. }
}

test "an exchange or a fault gets the whole price, and a change of mind only the money part" {
  var past = after_exchange()
  expect report.of_payment(past.add_sale(credit_sale("X", [one("concealer", 45)])))
    == "Credit used 40.00, to pay 5.00, credit left 0.00\n"
  expect quoted(past, [Item { ..faulty("concealer"), condition: :used }]).lines() == [
    "1. concealer (used, faulty): refund or exchange, 45.00",
    "   From receipt X.",
    "Refund 45.00, exchange 0.00",
  ]
  expect totals_in(quoted(past, [opened("concealer")])) == "Refund 0.00, exchange 45.00"
  expect quoted(past, [sealed("concealer")]).lines() == [
    "1. concealer (sealed, unwanted): refund or exchange, 45.00, of which 40.00 stays credit",
    "   From receipt X.",
    "Refund 5.00, exchange 40.00",
  ]

  _ = counter.accept(Policy {}, edit past, with_receipts(past, [sealed("concealer")]), "S-2")
  expect report.of_history(past).ends_with("slip S-2\nSlip S-2 has 40.00 of credit left.\n")
}

test "of identical units, those with the most money in them are refunded first" {
  past = after_sales([credit_sale("X", [one("lipstick", 25, 3)])])
  (count, totals) = each(
    (1, "Refund 25.00, exchange 0.00"),
    (2, "Refund 35.00, exchange 15.00"),
    (3, "Refund 35.00, exchange 40.00"),
  )
  expect totals_in(quoted(past, List.filled(count, sealed("lipstick")))) == totals
}

test "a slip whose return only refunded money has nothing left" {
  var past = after_sales([sale("B", 5, [one("kohl", 10)])])
  _ = counter.accept(Policy {}, edit past, with_receipts(past, [sealed("kohl")]), "S-2")
  expect past.add_sale(credit_sale("X", slips: ["S-1", "S-2"])) fails :slip_empty("S-2")
}

test "only money earns a gift" {
  var past = after_exchange()
  expect past.add_sale(credit_sale("X", [one("cream", 80)], gifts: [
    gift("tote", 50),
  ])) fails :gift_not_earned("X", "tote")
  expect past.credit_left("S-1") == 40

  past.add_sale(credit_sale("X", [one("cream", 80)], gifts: [gift("tote", 40)]))
  expect quoted(past, [sealed("cream")]).lines() == [
    "1. cream (sealed, unwanted): exchange, 80.00",
    "   From receipt X. No refund, as a free gift would no longer qualify.",
    "   For a refund, bring the free tote (sealed).",
    "The free tote from receipt X still qualifies: it needs 40.00, and 40.00 counts.",
    "Refund 0.00, exchange 80.00",
  ]
  expect totals_in(quoted(past, [sealed("cream"), sealed("tote")]))
    == "Refund 40.00, exchange 40.00"
}

test "a refund takes only its money part away from a gift" {
  sold = credit_sale("X", [one("cream", 45), one("soap", 30)], gifts: [gift("tote", 30)])
  expect quoted(after_sales([sold]), [sealed("cream")]).lines().last_items(2) == [
    "The free tote from receipt X still qualifies: it needs 30.00, and 30.00 counts.",
    "Refund 5.00, exchange 40.00",
  ]
}

test "a piece that credit paid for is refunded for no money, along with the rest of its set" {
  past = after_sales([credit_sale("X", sets: [set_of(["cleanser", "serum"], 60)])])
  expect quoted(past, [sealed("cleanser"), sealed("serum")]).lines() == [
    "1. cleanser (sealed, unwanted): refund or exchange, 30.00, of which 30.00 stays credit",
    "   From receipt X.",
    "2. serum (sealed, unwanted): refund or exchange, 30.00, of which 10.00 stays credit",
    "   From receipt X.",
    "Refund 20.00, exchange 40.00",
  ]
}

test "the most money comes before the largest value" {
  past =
    after_sales([credit_sale("X", [one("concealer", 45)]), sale("B", 5, [one("concealer", 30)])])
  expect quoted(past, [sealed("concealer")]).lines() == [
    "1. concealer (sealed, unwanted): refund or exchange, 30.00",
    "   From receipt B.",
    "   As an exchange it would be worth 45.00, from receipt X.",
    "Refund 30.00, exchange 0.00",
  ]
  expect quoted(past, [faulty("concealer")]).lines()[1..]
    == ["   From receipt X.", "Refund 45.00, exchange 0.00"]
}

test "an unwanted item that credit paid for in full is only exchanged" {
  past = after_sales([credit_sale("X", [one("lipstick", 25)])])
  expect quoted(past, [sealed("lipstick")]).lines() == [
    "1. lipstick (sealed, unwanted): exchange, 25.00",
    "   From receipt X. No refund, as it was paid for with credit.",
    "Refund 0.00, exchange 25.00",
  ]
  expect quoted(past, [sealed("lipstick")], has_receipts: false).lines() == [
    "1. lipstick (sealed, unwanted): exchange, 25.00",
    "   From receipt X. No refund, as there's no receipt and it was paid for with credit.",
    "Refund 0.00, exchange 25.00",
  ]
  expect totals_in(quoted(past, [faulty("lipstick")])) == "Refund 25.00, exchange 0.00"
}

test "so are the pieces of a set that credit paid for in full, whatever broken sets get" {
  past = after_sales([credit_sale("X", sets: [set_of(["cleanser", "serum"], 40)])])
  terms = Policy { broken_set: each(:nothing, :exchange, :refund) }
  expect quoted(past, [sealed("cleanser"), sealed("serum")], terms).lines() == [
    "1. cleanser (sealed, unwanted): exchange, 20.00",
    "   From receipt X. No refund, as it was paid for with credit.",
    "2. serum (sealed, unwanted): exchange, 20.00",
    "   From receipt X. No refund, as it was paid for with credit.",
    "Refund 0.00, exchange 40.00",
  ]
  expect totals_in(quoted(past, [sealed("cleanser"), faulty("serum")], terms))
    == "Refund 20.00, exchange 20.00"
}

test "something that cost nothing wasn't paid for with credit, unless its set was" {
  sets = [set_of(["soap", "toner"], 0), set_of(["balm", "balm"], 0.01)]
  past = after_sales([credit_sale("X", [one("sample", 0)], sets)])
  items = [sealed("sample"), sealed("soap"), sealed("toner"), sealed("balm"), sealed("balm")]
  expect counter.quote(Policy {}, past, with_receipts(past, items)).verdicts
      .map(verdict => verdict.best())
    == [:refund, :refund, :refund, :exchange, :exchange]
}

test "a receipt is suggested for the unit that took money, beside one that credit paid for" {
  past = after_sales([credit_sale("X", [one("lipstick", 25, each(2, 3))])])
  expect quoted(past, [sealed("lipstick")], has_receipts: false).lines()[2]
    == "   For a refund, bring receipt X."
}

test "the rest of a set is suggested only if some such set took money" {
  for quantity in [1, 2] {
    past = after_sales([credit_sale("X", sets: [set_of(["cleanser", "serum"], 40, quantity)])])
    expect quoted(past, [sealed("cleanser")])
        .lines()
        .has("   For a refund, bring the set's serum (sealed).")
      == (quantity == 2)
  }
}

test "of identical units, an exchange or a fault uses up the one that credit paid for" {
  var past = after_sales([credit_sale("X", [one("lipstick", 25, 3)])])
  visit = with_receipts(past, [each(opened("lipstick"), faulty("lipstick"))])
  _ = counter.accept(Policy {}, edit past, visit, "S-2")
  expect totals_in(quoted(past, List.filled(2, sealed("lipstick"))))
    == "Refund 35.00, exchange 15.00"
}

test "a tie goes to the oldest purchase, though a newer one was paid for with credit" {
  past = after_sales([credit_sale("X", [one("lipstick", 25)]), sale("B", 5, [one("lipstick", 25)])])
  expect quoted(past, [each(opened("lipstick"), faulty("lipstick"))])
    .lines()[1]
    .starts_with("   From receipt B.")
}

test "an exchange is only called dearer if it beats the whole value of the refund" {
  price: Price = each(45, 45.01)
  past = after_sales([credit_sale("X", [one("cream", 45)]), sale("B", 40, [one("cream", price)])])
  expect quoted(past, [sealed("cream")]).lines().any(line => line.starts_with("   As an exchange"))
    == (price > 45)
}

test "a dearer exchange isn't offered if another item would get less money" {
  // With the cream exchanged, the soap would be refunded as the dearer one, but for 5.00 in money.
  past = after_sales([
    credit_sale("X", [one("soap", 45)]),
    sale("B", 5, sets: [set_of(["cream", "soap"], 30)]),
    sale("C", 40, [one("cream", 48)]),
  ])
  expect quoted(past, [sealed("cream"), sealed("soap")]).lines() == [
    "1. cream (sealed, unwanted): refund or exchange, 15.00",
    "   From receipt B.",
    "2. soap (sealed, unwanted): refund or exchange, 15.00",
    "   From receipt B.",
    "Refund 30.00, exchange 0.00",
  ]
}

// What a customer has handed over and been handed, by the till's own count.
data Wallet { money_paid: Money = 0, money_back: Money = 0, slips: Map<Name, Money> = Map() }

// Pays for a sale, and checks that it reported the same.
fn Wallet.pay(edit self, sold: Sale, paid: Payment) {
  var owed: Money = sold.items.sum(line => line.price * line.quantity)
    + sold.sets.sum(line => line.price * line.quantity)
  var used: Money = 0
  for slip in sold.slips {
    drawn = min(owed, @slips[slip])
    @slips[slip] -= drawn
    owed -= drawn
    used += drawn
  }

  expect paid == payment(used, owed, sold.slips.sum(slip => @slips[slip]))
  @money_paid += owed
}

test "through any chain of exchanges, no cent is made or lost, and only a fault turns credit into money" {
  set_time_limit(120s)
  var rng = random.new(each(0..500))
  terms = worlds.any_policy(edit rng)
  has_faults = each(false, true)
  var past = History.new(), wallet = Wallet {}, given: Money = 0
  for number in 0..8 {
    var slips = wallet.slips.filter((_, left) => left > 0).keys()
    rng.shuffle(edit slips)
    slips.truncate(rng.below(4))
    sold = Sale { ..worlds.any_sales(edit rng, 1)[0], receipt: "R{number}", date: today, slips }
    before = copy past
    paid: Payment? = past.add_sale(sold) catch :gift_not_earned(_, _) { none }
    if paid is some(taken) { wallet.pay(sold, taken) } else { expect past == before }

    var visit = Visit { ..worlds.any_visit(edit rng, past, 4), date: today }
    visit.items.retain(item => has_faults or item.reason is :unwanted)
    decision = counter.accept(terms, edit past, visit, "S{number}")
    wallet.money_back += decision.total(:refund)
    wallet.slips["S{number}"] = decision.total(:exchange)
    given += decision.total(:exchange)

    units = past.purchases.values().flat_map(bought => bought.units)
    held = units.filter(unit => unit.returned is none)
    on_slips: Money = wallet.slips.values().sum()
    expect wallet.slips.all((slip, left) => past.credit_left(slip) == left)
    expect units.sum(unit => unit.credit) + on_slips == given
    expect wallet.money_back + on_slips + held.sum(unit => unit.paid) == wallet.money_paid
    expect past.purchases.all((_, bought) => model.gifts_are_earned(bought))
    expect History.from_json(past.to_json()) == past

    // Without a fault, money only comes out of the units that it went into.
    refunded = units.filter(unit => unit.returned?.outcome == :refunded)
    expect has_faults or wallet.money_back == refunded.sum(unit => unit.paid - unit.credit)
  }
}
