import ./report
import ./samples { credit_sale, date_of, gift, history_of, one, sale, set_of, today }

// What the default policy gives a broken set.
const usual = Remedy.exchange

fn refund_of(index: Size, receipt: Str = "A") -> Entry {
  Entry { unit: UnitId { receipt, index }, reason: :unwanted, outcome: :refunded }
}

test "a unit is returned once, and a refused record changes nothing" {
  var past = history_of([sale("A", 0, [one("cream", 40, 2)])])
  past.record("S1", today, [refund_of(0)], usual)
  expect not past.holds(refund_of(0).unit)

  bad = each(refund_of(0), refund_of(1), refund_of(2), refund_of(0, "B"))
  expect past.record("S2", today, [refund_of(1), bad], usual) fails :unit_not_held
  expect past.record("S1", today, [refund_of(1)], usual) fails :slip_repeated("S1")
  past.record("S2", today, [refund_of(1)], usual)
}

test "a receipt can't be recorded again" {
  var past = history_of([sale("A", 0, [one("cream", 40)])])
  expect past.add_sale(sale("A", 0, [one("cream", 40)])) fails :receipt_repeated("A")
}

test "a gift has to be earned" {
  var past = history_of([sale("A", 0, [one("cream", 40)], gifts: [gift("tote", 40)])])
  expect past.add_sale(sale("B", 0, [one("cream", 39.99)], gifts: [
    gift("tote", 40),
  ])) fails :gift_not_earned("B", "tote")
}

test "a saved history reads back the same" {
  var past = history_of([
    sale("A", 3, [one("cream", 40)], [set_of(["soap", "toner"], 25)], [gift("tote", 20)]),
  ])
  past.record("S1", today, [refund_of(0)], usual)
  expect History.from_json(past.to_json()) == past
}

test "a saved history with a gift that doesn't qualify is refused" {
  var past = history_of([sale("A", 3, [one("cream", 40)], gifts: [gift("tote", 20)])])
  past.record("S1", today, [refund_of(0)], usual)
  expect History.from_json(past.to_json()) fails Problem(:gift_not_earned("A", "tote"))
}

test "a saved history with a price on a gift is refused" {
  units =
    `[{"product":"tote","paid":0,"role":"single"},{"product":"tote","paid":5,"role":{"gift":0}}]`
  saved = `{"purchases":{"A":{"date":"2027-01-01","units":` + units + "}}}"
  expect History.from_json(saved) fails Problem(:gift_not_free("A", "tote"))
}

fn exchange_of(index: Size) -> Entry { Entry { ..refund_of(index), outcome: :exchanged } }

test "a slip holds what its units were exchanged for, and that's saved" {
  var past = history_of([sale("A", 3, [one("cream", 40, 4)])])
  past.record("S1", today, [exchange_of(0), refund_of(1), exchange_of(2)], usual)
  past.record("S2", today, [refund_of(3)], usual)
  expect past.credits.entry_list() is [only] and only.key == "S1"
  expect past.credits["S1"] == (Credit { date: today, left: 80 })
  expect History.from_json(past.to_json()) == past
}

test "returns that follow another's piece are saved in the order entered, with what a broken set got" {
  var past =
    history_of([sale("A", 3, [one("cream", 40, 2)], [set_of(["soap", "toner", "balm"], 30)])])
  past.record("S6", today, [refund_of(0)], usual)
  past.record("S5", today, [refund_of(2)], usual)
  past.record("S4", today, [refund_of(1)], usual)
  expect not past.to_json().contains("slips")

  past.record("S2", today, [refund_of(4)], :refund)
  past.record("S3", today, [], usual)
  past.record("S1", date_of(1), [refund_of(3)], usual)
  follow_ups = History.from_json(past.to_json()).follow_ups
  expect follow_ups.keys() == ["S2", "S1"]
  expect follow_ups.values().map(later => later.broken_set) == [:refund, usual]
}

// A foundation was exchanged on slip S-1, and this is all that was saved before there was credit.
const exchanged_by_hand = `"A":{"date":"2027-01-03","units":[{"product":"foundation","paid":40.00,`
  + `"role":"single","returned":{"slip":"S-1","date":"2027-01-08","reason":"unwanted",`
  + `"outcome":"exchanged"}}]}`

test "an exchange that was saved before there was credit gives none" {
  var past = History.from_json(`{"purchases":{` + exchanged_by_hand + "}}")
  expect past.has_slip("S-1") and past.credits.is_empty()
  expect not report.of_history(past).lower_ascii().contains("credit")
  expect past.add_sale(credit_sale("X", [one("concealer", 45)])) fails :slip_empty("S-1")
}

test "an exchange that was settled by hand can't be cancelled, as the customer has had its value" {
  var past = History.from_json(`{"purchases":{` + exchanged_by_hand + "}}")
  expect past.cancel("S-1") fails :not_cancellable("S-1", :settled_by_hand)
}

test "a saved history can't have spent an exchange that was settled by hand" {
  units = `[{"product":"concealer","paid":45,"role":"single","credit":0.01}]`
  saved =
    `{"purchases":{` + exchanged_by_hand + `,"X":{"date":"2027-01-08","units":` + units + "}}}"
  expect History.from_json(saved) fails Problem(:credit_not_given)
}

fn saved_with(slip: Str, left: Money) -> Text {
  credits = "\{\"{slip}\":\{\"date\":\"2027-01-08\",\"left\":{left}}}"
  "\{\"purchases\":\{{exchanged_by_hand}},\"credits\":{credits}}"
}

test "a saved history is refused if a slip holds more than it was given" {
  expect History.from_json(saved_with("S-1", 40)).credit_left("S-1") == 40
  expect History.from_json(saved_with("S-1", 40.01)) fails Problem(:credit_not_given)
  expect History.from_json(saved_with("S-2", 0.01)) fails Problem(:credit_not_given)
  expect History.from_json(saved_with("S-1", -0.01)) fails json.Error { .. }
}
