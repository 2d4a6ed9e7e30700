import json { Json }
import random { Rng }
import ./counter
import ./history { Cancellation, History, Problem }
import ./model
import ./policy { Item, Policy }
import ./purchase { Return, Sale }
import ./quotes { quoted, with_receipts }
import ./report
import ./samples { credit_sale, faulty, gift, history_of, one, opened, sale, sealed, set_of, today }
import ./worlds

// Accepts a return with every receipt shown, and gives its refund total and exchange total.
fn enter(
  edit past: History,
  slip: Name,
  items: [Item],
  days_ago: Int = 0,
  terms: Policy = Policy {},
) -> (Money, Money) {
  decision = counter.accept(terms, edit past, with_receipts(past, items, days_ago), slip)
  (decision.total(:refund), decision.total(:exchange))
}

fn cancelled(take_back: Money, credit_withdrawn: Money) -> Cancellation {
  Cancellation { take_back, credit_withdrawn }
}

fn expect_refusal(take past: History, slip: Name, why: Str) {
  before = past.to_json()
  _ = past.cancel(slip) catch e {
    expect "{e}" == "slip {slip} can't be cancelled, as {why}" and past.to_json() == before
    return
  }

  panic("it was cancelled")
}

fn cream_and_tote() -> History {
  history_of([sale("A", 5, [one("cream", 80)], gifts: [gift("tote", 75)])])
}

test "a cancelled exchange leaves no trace, and its slip can be used again" {
  before = history_of([sale("A", 5, [one("cream", 48)])])
  var past = copy before
  expect enter(edit past, "S-1", [opened("cream")]) == (0, 48)
  expect past.cancel("S-9") fails :slip_unknown("S-9")
  expect past.cancel("S-1") == cancelled(0, 48)
  expect past.to_json() == before.to_json()
  expect past.cancel("S-1") fails :slip_unknown("S-1")
  expect past.add_sale(credit_sale("X", [one("soap", 5)])) fails :slip_unknown("S-1")
  expect enter(edit past, "S-1", [sealed("cream")]) == (48, 0)
}

test "a gift that was given back is held again, on its old terms" {
  var past = cream_and_tote()
  expect enter(edit past, "S-1", [sealed("cream"), sealed("tote")]) == (80, 0)
  expect past.cancel("S-1") == cancelled(80, 0)
  lines = quoted(past, [sealed("cream")]).lines()
  expect lines.has("   For a refund, bring the free tote (sealed).")
  expect lines.last() == "Refund 0.00, exchange 80.00"
}

test "an earlier return can be cancelled, and its item has its old windows" {
  var past = history_of([sale("A", 5, [one("soap", 10), one("lipstick", 25)])])
  expect enter(edit past, "S-1", [sealed("soap")], days_ago: 2) == (10, 0)
  expect enter(edit past, "S-2", [opened("lipstick")]) == (0, 25)
  expect past.cancel("S-1") == cancelled(10, 0)
  expect report.of_history(past).lines() == [
    "Receipt  Date        Product    Paid  Sold as  Status",
    "A        2027-01-03  soap      10.00  single   kept",
    "A        2027-01-03  lipstick  25.00  single   exchanged on 2027-01-08, slip S-2",
    "Slip S-2 has 25.00 of credit left.",
  ]
  expect quoted(past, [sealed("soap")], days_ago: -25).ends_with("Refund 10.00, exchange 0.00\n")
  expect quoted(past, [sealed("soap")], days_ago: -26).ends_with("Refund 0.00, exchange 10.00\n")
}

test "an item that credit paid for is held again with its credit part" {
  var past = history_of([sale("A", 5, [one("foundation", 40)])])
  expect enter(edit past, "S-1", [opened("foundation")]) == (0, 40)
  past.add_sale(credit_sale("X", [one("concealer", 45)]))
  expect enter(edit past, "S-2", [sealed("concealer")]) == (5, 40)

  // The credit is unspent on S-2, but it's no longer S-1's to withdraw.
  expect_refusal(past, "S-1", "40.00 of its credit has been spent")
  expect past.cancel("S-2") == cancelled(5, 40)
  expect report.of_history(past).ends_with("concealer   45.00   40.00  single   kept\n")
  expect enter(edit past, "S-2", [faulty("concealer")]) == (45, 0)
  expect past.cancel("S-2") == cancelled(45, 0)
}

test "a set is whole again once its piece's exchange is cancelled" {
  var past = history_of([sale("A", 5, sets: [set_of(["cleanser", "serum"], 60)])])
  expect enter(edit past, "S-1", [sealed("cleanser")]) == (0, 30)
  expect past.cancel("S-1") == cancelled(0, 30)
  expect quoted(past, [sealed("cleanser"), sealed("serum")])
    .ends_with("Refund 60.00, exchange 0.00\n")
}

test "a slip can't be cancelled once a cent of it is spent, but can if a sale only listed it" {
  var past = history_of([sale("A", 5, [one("cream", 48, 3)])])
  for slip in ["S-1", "S-2", "S-3"] { expect enter(edit past, slip, [opened("cream")]) == (0, 48) }

  past.add_sale(credit_sale("X", [one("soap", 0.01)], slips: ["S-2", "S-1"]))
  expect_refusal(past, "S-2", "0.01 of its credit has been spent")
  expect past.cancel("S-1") == cancelled(0, 48)
  expect report.of_history(past)
    .ends_with("kept\nSlip S-2 has 47.99 of credit left.\nSlip S-3 has 48.00 of credit left.\n")
}

test "a gift isn't held again if the spending that earned it has since been refunded" {
  minimum: Money = each(50, 50.01)
  var past = history_of([
    sale("B", 5, [one("kohl", 5)]),
    sale("A", 5, [one("cream", 50), one("soap", 30)], gifts: [gift("tote", minimum)]),
  ])
  expect enter(edit past, "S-1", [sealed("kohl"), sealed("cream"), sealed("tote")]) == (55, 0)
  expect enter(edit past, "S-2", [sealed("soap")]) == (30, 0)
  if minimum > 50 {
    why = "the free tote from receipt A no longer qualifies, after another refund"
    expect_refusal(past, "S-1", why)
    expect past.cancel("S-2") == cancelled(30, 0)
  }

  expect past.cancel("S-1") == cancelled(55, 0)
}

// The history as it would have been saved before there was cancelling.
fn saved_earlier(past: History) -> History {
  (rest, slips) = past.to_json().cut_text(",\n  \"slips\"")
  History.from_json(if slips is none { rest } else { rest + "}" })
}

fn as_saved_by_either(past: History) -> History { each(past, saved_earlier(past)) }

// The product of each gift, and the slip that it came back on.
fn gifts_in(past: History) -> List<Text> {
  past.purchases["A"].units
    .filter(unit => unit.role is :gift(_))
    .map(unit => if unit.returned is some(back) {
      "{unit.product} {back.slip}"
    } else {
      unit.product
    })
}

test "the replacement for a faulty gift is taken off" {
  var past = cream_and_tote()
  expect enter(edit past, "S-1", [faulty("tote")]) == (0, 0)
  past = as_saved_by_either(past)
  expect gifts_in(past) == ["tote S-1", "tote"]
  expect past.cancel("S-1") == cancelled(0, 0)
  expect past.to_json() == cream_and_tote().to_json()
}

test "a slip can't be cancelled while its replacement is on another" {
  var past = cream_and_tote()
  _ = enter(edit past, "S-1", [faulty("tote")])
  items: List<Item> = each([faulty("tote")], [sealed("cream"), sealed("tote")])
  _ = enter(edit past, "S-2", items, days_ago: each(0, 2))
  past = as_saved_by_either(past)
  expect_refusal(past, "S-1", "its replacement tote came back on slip S-2")
  _ = past.cancel("S-2")
  expect gifts_in(past) == ["tote S-1", "tote"]
  _ = past.cancel("S-1")
  expect past.to_json() == cream_and_tote().to_json()
}

fn with_gifts(products: [Str]) -> History {
  history_of([sale("A", 5, [one("cream", 80)], gifts: products.map(product => gift(product, 75)))])
}

test "of several replacements, only the slip's own is taken off" {
  var past = with_gifts(["tote", "tote", "pouch"])
  _ = enter(edit past, "S-1", [faulty("pouch")])
  _ = enter(edit past, "S-2", [faulty("tote")])
  _ = enter(edit past, "S-3", [faulty("pouch"), faulty("tote")])
  past = as_saved_by_either(past)
  expect past.cancel("S-2") == cancelled(0, 0)
  expect gifts_in(past) == ["tote", "tote S-3", "pouch S-1", "pouch S-3", "pouch", "tote"]
}

test "an exchange is told from one of an identical gift that was entered before it" {
  var past = with_gifts(["tote", "tote"])
  for slip in ["S-1", "S-2"] { _ = enter(edit past, slip, [faulty("tote")]) }
  _ = past.cancel("S-1")
  _ = enter(edit past, "S-1", [faulty("tote")])
  _ = enter(edit past, "S-3", [faulty("tote")])
  expect gifts_in(past) == ["tote S-1", "tote S-2", "tote S-3", "tote", "tote"]
  expect_refusal(past, "S-2", "its replacement tote came back on slip S-3")
  _ = past.cancel("S-1")
  expect gifts_in(past) == ["tote", "tote S-2", "tote S-3", "tote"]
}

// All that was saved before gifts were replaced.
data Oldest { purchases: Map<Name, Purchase> }
Oldest is Json

test "nothing is taken off for an exchange that was saved without a replacement" {
  (products, count) = each(
    (["tote"].list(), 1),
    (["tote", "tote"].list(), 2),
    (["tote", "tote", "tote"].list(), 2),
    (["tote", "tote", "pouch"].list(), 1),
  )
  before = with_gifts(products)
  var purchases = copy before.purchases
  for edit unit in purchases["A"].units[1..=count] {
    unit.returned = Return { slip: "S-1", date: today, reason: :faulty, outcome: :exchanged }
  }

  var past = History.from_json(json.encode(Oldest { purchases }))
  expect past.cancel("S-1") == cancelled(0, 0)
  expect past == before
}

fn with_sets() -> History {
  history_of([
    sale("A", 5, sets: [set_of(["cleanser", "serum"], 60), set_of(["soap", "toner"], 20)]),
  ])
}

test "a slip can't be cancelled while another's refund needs its piece" {
  var past = with_sets()
  expect enter(edit past, "S-0", [faulty("soap")]) == (10, 0)
  expect enter(edit past, "S-1", [faulty("cleanser")]) == (30, 0)
  expect enter(edit past, "S-2", [sealed("serum")], days_ago: each(0, 2)) == (30, 0)
  past = as_saved_by_either(past)
  expect_refusal(past, "S-1", "the serum on slip S-2 needed the rest of its set")
  for slip in ["S-0", "S-2", "S-1"] { _ = past.cancel(slip) }
  expect past == with_sets()
}

test "nor while another's exchange does, where a broken set gets nothing" {
  var past = with_sets()
  _ = enter(edit past, "S-1", [faulty("cleanser")])
  expect enter(edit past, "S-2", [opened("serum")], terms: Policy { broken_set: :nothing })
    == (0, 30)
  expect_refusal(past, "S-1", "the serum on slip S-2 needed the rest of its set")
}

test "either piece's slip can be cancelled if neither needed the other" {
  lenient = Policy { broken_set: :refund }
  (cleanser, serum, terms) = each(
    (sealed("cleanser"), sealed("serum"), Policy {}),
    (faulty("cleanser"), opened("serum"), Policy {}),
    (faulty("cleanser"), faulty("serum"), Policy {}),
    (sealed("cleanser"), sealed("serum"), lenient),
    (opened("cleanser"), sealed("serum"), lenient),
  )
  var past = with_sets()
  first = enter(edit past, "S-1", [cleanser], terms: terms)
  second = enter(edit past, "S-2", [serum], terms: terms)
  past = as_saved_by_either(past)
  (slip, totals) = each(("S-1", first), ("S-2", second))
  expect past.cancel(slip) == cancelled(totals.0, totals.1)
}

test "a faulty piece's slip can be cancelled beside one that was refunded as a broken set" {
  var past = with_sets()
  expect enter(edit past, "S-1", [sealed("serum")], terms: Policy { broken_set: :refund })
    == (30, 0)
  past = as_saved_by_either(past)
  before = past.to_json()
  expect enter(edit past, "S-2", [faulty("cleanser")]) == (30, 0)
  expect past.cancel("S-2") == cancelled(30, 0) and past.to_json() == before
}

// What the till saw of each return as it was entered, so that it needn't work anything out later.
data Seen { terms: Policy, totals: Cancellation }

data Till {
  past: History = History.new(),
  returns: Map<Name, Seen> = Map(),
  given_on: Map<Text, List<Name?>> = Map(),  // For each unit, the slip that added it.
}

fn Till.note_units(edit self, slip: Name?) {
  for receipt, bought in @past.purchases {
    @given_on.get_or_insert(receipt, []).grow_to(bought.units.size, slip)
  }
}

// A sale that may spend credit, and may have twins of its gifts.
fn Till.sell(edit self, edit rng: Rng, receipt: Name) {
  usable = @past.credits.filter((_, credit) => credit.left > 0 and credit.date <= today).keys()
  slips = usable.first_items(rng.below(2))
  var sold = Sale { ..worlds.any_sales(edit rng, 1)[0], receipt, date: today, slips }
  if rng.below(2) == 0 { sold.gifts = sold.gifts + sold.gifts }
  _ = @past.add_sale(sold) catch :gift_not_earned(_, _) { return }
  @note_units(none)
}

// Enters a return, and checks that cancelling it at once would leave the history as it was.
fn Till.take_back(edit self, edit rng: Rng, terms: Policy, slip: Name) {
  if @returns.has(slip) { return }
  var visit = worlds.any_visit(edit rng, @past, 3)
  for edit item in visit.items {
    if rng.below(3) == 0 { item.reason = :faulty }
  }

  before = @past.to_json()
  decision = counter.accept(terms, edit @past, visit, slip)
  if decision.verdicts.all(verdict => verdict.matched is none) { return }
  totals = cancelled(decision.total(:refund), decision.total(:exchange))
  @returns[slip] = Seen { terms, totals }
  @note_units(slip)

  var undone = History.from_json(@past.to_json())
  expect undone.cancel(slip) == totals and undone.to_json() == before
}

// The purchases without a return, or none if that would leave something wrong.
fn Till.expected(self, slip: Name) -> Map<Name, Purchase>? {
  if @past.credit_left(slip) != (try @returns.get(slip)).totals.credit_withdrawn { return none }
  var purchases = copy @past.purchases
  for receipt, edit bought in purchases {
    for at, giver in reverse @given_on[receipt] {
      if bought.units[at].returned?.slip == slip { bought.units[at].returned = none }
      if giver == slip and bought.units.remove(at).returned is not none { return none }
    }

    if not model.gifts_are_earned(bought) { return none }
    if not bought.units.all(unit => @suits_its_set(bought, unit)) { return none }
  }

  purchases
}

// Whether the policy of its day would give a piece the same, with its set as it is now.
fn Till.suits_its_set(self, bought: Purchase, unit: Unit) -> Bool {
  back = unit.returned else return true
  if unit.role is not :piece(_) or back.reason is :faulty { return true }
  broken_set = @returns[back.slip].terms.broken_set
  broken_set is :refund
    or (broken_set is :exchange and back.outcome is :exchanged)
    or bought.units.all(other => other.role != unit.role or other.returned is not none)
}

fn Till.cancel(edit self, slip: Name) {
  before = copy @past
  totals: Cancellation? = @past.cancel(slip) catch _ { none }
  purchases = Till { ..self, past: before }.expected(slip) else {
    expect totals is none and @past.to_json() == before.to_json()
    return
  }

  expect totals == @returns.swap_remove(slip)?.totals
  expect @past.purchases.entry_list() == purchases.entry_list()
  expect @past.credits.entry_list() == before.credits.entry_list().filter(each => each.key != slip)
  expect History.from_json(@past.to_json()) == @past
  for _, edit givers in @given_on { givers.retain(giver => giver != slip) }
}

test "among any sales and returns, a slip is cancelled just when that leaves nothing wrong" {
  set_time_limit(120s)
  var rng = random.new(each(0..1000)), till = Till {}
  till.sell(edit rng, "R")
  for step in 0..24 {
    slip: Name = "S{rng.below(6)}"
    match rng.below(16) {
      0 => till.sell(edit rng, "R{step}")
      1..=5 => till.cancel(slip)
      else => till.take_back(edit rng, worlds.any_policy(edit rng), slip)
    }
  }
}

test "so is one that was saved under the default policy, before there was cancelling" {
  set_time_limit(120s)
  var rng = random.new(each(0..1000)), till = Till {}
  till.sell(edit rng, "R")
  for number in 0..6 { till.take_back(edit rng, Policy {}, "S{number}") }
  till.past = saved_earlier(till.past)
  for _ in 0..12 {
    slip: Name = "S{rng.below(6)}"
    if rng.below(3) == 0 { till.take_back(edit rng, Policy {}, slip) } else { till.cancel(slip) }
  }
}
