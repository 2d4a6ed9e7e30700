// Answers at the edges of the rules, which may surprise a clerk, and are meant as they are.
import ./counter { UnknownReceipt }
import ./history { Cancellation, History }
import ./policy { Item, Name, Policy }
import ./purchase { Sale }
import ./quotes { quoted, totals_in }
import ./report
import ./samples {
  credit_sale, faulty, gift, history_of, one, opened, sale, sealed, set_of, used, visit_with,
}

fn accepted(edit past: History, slip: Name, items: [Item]) -> Text {
  report.of_decision(items, counter.accept(Policy {}, edit past, visit_with(items, ["A"]), slip))
}

fn to_exchange(item: Item) -> Item { Item { ..item, prefers_exchange: true } }

fn with_cream() -> History { history_of([sale("A", 5, [one("cream", 48)])]) }

test "products and receipts are compared exactly as they're written" {
  expect quoted(with_cream(), [sealed("Cream")]).lines() == [
    "1. Cream (sealed, unwanted): nothing",
    "   No purchase of it was found.",
    "Refund 0.00, exchange 0.00",
  ]

  visit = visit_with([sealed("cream")], ["a"])
  expect counter.quote(Policy {}, with_cream(), visit) fails UnknownReceipt { receipt: "a" }
}

test "a return that takes nothing isn't recorded, and leaves its slip free" {
  var past = with_cream()
  expect accepted(edit past, "S-1", [used("cream")]).ends_with("Refund 0.00, exchange 0.00\n")
  expect past.to_json() == with_cream().to_json()
  expect past.cancel("S-1") fails :slip_unknown("S-1")
  expect accepted(edit past, "S-1", [Item { ..used("cream"), reason: :faulty }])
    .ends_with("Refund 48.00, exchange 0.00\n")
}

test "once a faulty piece is exchanged, the rest of its set can't be refunded" {
  var past = history_of([sale("A", 5, sets: [set_of(["cleanser", "serum"], 60)])])
  expect accepted(edit past, "S-1", [to_exchange(faulty("cleanser"))])
    .ends_with("Refund 0.00, exchange 30.00\n")
  expect quoted(past, [sealed("serum")]).lines() == [
    "1. serum (sealed, unwanted): exchange, 30.00",
    "   From receipt A. No refund, as it would break up a set.",
    "Refund 0.00, exchange 30.00",
  ]
}

test "credit can be spent ten years later" {
  var past = with_cream()
  _ = accepted(edit past, "S-1", [opened("cream")])
  sold = Sale { ..sale("X", -3653, [one("soap", 20)]), slips: ["S-1"] }
  expect report.of_payment(past.add_sale(sold))
    == "Credit used 20.00, to pay 0.00, credit left 28.00\n"
}

test "repeating a cancellation takes out the corrected return" {
  var past = with_cream()
  _ = accepted(edit past, "S-1", [opened("cream")])
  _ = past.cancel("S-1")
  _ = accepted(edit past, "S-1", [faulty("cream")])
  expect report.of_cancellation("S-1", past.cancel("S-1"))
    == "Cancelled S-1: take back 48.00, credit withdrawn 0.00\n"
  expect past.to_json() == with_cream().to_json()
}

test "a gift that a mistake cost on a later slip stays lost until that slip is entered again" {
  var past =
    history_of([sale("A", 5, [one("cream", 50), one("soap", 50)], gifts: [gift("tote", 40)])])
  later = [sealed("soap"), sealed("tote")]
  expect accepted(edit past, "S-1", [sealed("cream")]).ends_with("Refund 50.00, exchange 0.00\n")
  expect accepted(edit past, "S-2", later).ends_with("Refund 50.00, exchange 0.00\n")
  expect past.cancel("S-1") == (Cancellation { take_back: 50, credit_withdrawn: 0 })
  expect report.of_history(past).ends_with("given back on 2027-01-08, slip S-2\n")

  _ = past.cancel("S-2")
  expect accepted(edit past, "S-2", later).ends_with("Refund 50.00, exchange 0.00\n")
  expect report.of_history(past).ends_with("gift at 40.00  kept\n")
}

test "where broken sets get nothing, one piece that prefers an exchange can get nothing" {
  past = history_of([sale("A", 5, [one("cream", 80)], [set_of(["cream", "soap"], 90)])])
  (cream, soap, totals) = each(
    (sealed("cream"), sealed("soap"), "Refund 90.00, exchange 0.00"),
    (sealed("cream"), to_exchange(sealed("soap")), "Refund 80.00, exchange 0.00"),
    (to_exchange(sealed("cream")), to_exchange(sealed("soap")), "Refund 0.00, exchange 90.00"),
  )
  expect totals_in(quoted(past, [cream, soap], Policy { broken_set: :nothing })) == totals
}
