import random
import ./model
import ./policy { Condition }
import ./purchase { Sale, Unit }
import ./samples { faulty, gift, history_of, one, opened, sale, sealed, set_of, used, visit_with }
import ./worlds

fn explanations(
  sales: [Sale],
  items: [Item],
  receipts: [Name] = ["A"],
  terms: Policy = Policy {},
) -> List<Explanation> {
  quote(terms, history_of(sales), visit_with(items, receipts)).verdicts
    .map(verdict => verdict.explanation)
}

test "an opened cream and half a gift set, with no receipt" {
  past = history_of([
    sale("A", 9, [one("cream", 48)], [set_of(["soap", "toner"], 30)], [gift("tote", 75)]),
  ])
  decision = quote(Policy {}, past, visit_with([opened("cream"), sealed("soap")]))
  expect decision.verdicts.all(verdict => verdict.remedies() == [:exchange])
  expect decision.total(:exchange) == 63 and decision.total(:refund) == 0
  expect decision.verdicts[0].explanation == :bought("A", [:opened, :no_receipt, :gift_kept])
  expect decision.verdicts[1].explanation == :bought("A", [:no_receipt, :broken_set, :gift_kept])
  expect decision.gifts is [tote] and tote.spend == 78 and tote.still_qualifies()
}

test "each refusal says why" {
  sales = [
    sale("A", 9, [one("cream", 48), one("soap", 9)]),
    sale("B", 90, [one("cream", 48), one("toner", 9)]),
  ]
  expect explanations(sales, [
    used("cream"),
    sealed("toner"),
    faulty("soap"),
    sealed("soap"),
    sealed("kohl"),
  ])
    == [
      :bought("A", [:used]),
      :bought("B", [:too_late]),
      :bought("A", []),
      :all_returned,
      :never_bought,
    ]
}

test "a whole set isn't called broken" {
  sales = [sale("A", 9, sets: [set_of(["soap", "toner"], 30)], gifts: [gift("tote", 10)])]
  whole = [sealed("soap"), sealed("toner")]
  strict = Policy { no_receipt: :nothing, broken_set: :nothing }
  expect explanations(sales, whole)[0] == :bought("A", [:gift_kept])
  expect explanations(sales, whole, [])[0] == :bought("A", [:no_receipt, :gift_kept])
  expect explanations(sales, whole, [], strict)[0] == :bought("A", [:no_receipt])
  expect explanations(sales, whole[..1], ["A"], strict)[0] == :bought("A", [:broken_set])
}

test "a gift that's on the counter isn't blamed, unless it couldn't be taken back" {
  sales = [sale("A", 9, [one("cream", 40)], gifts: [gift("tote", 40)])]
  tote = each(sealed("tote"), faulty("tote"))
  expect explanations(sales, [sealed("cream"), tote], [])[0] == :bought("A", [:no_receipt])
  expect explanations(sales, [opened("cream"), tote])[0] == :bought("A", [:opened])
  expect explanations(sales, [opened("cream"), used("tote")])[0]
    == :bought("A", [:opened, :gift_kept])
}

test "a whole set isn't called broken because one piece is exchanged as a dearer purchase" {
  sales = [sale("A", 9, [one("soap", 25)], [set_of(["soap", "toner"], 30)])]
  expect explanations(sales, [sealed("soap"), sealed("toner")], [])[1]
    == :bought("A", [:no_receipt])
}

test "half a set is still called broken beside a whole one" {
  sales = [sale("A", 9, sets: [set_of(["soap", "toner"], 30, 2)])]
  expect explanations(sales, [sealed("soap"), sealed("toner"), sealed("soap")], [])[2]
    == :bought("A", [:no_receipt, :broken_set])
}

test "where broken sets are refunded, each piece is explained by itself" {
  sales = [sale("A", 9, sets: [set_of(["soap", "toner"], 30)], gifts: [gift("tote", 10)])]
  found =
    explanations(sales, [sealed("soap"), sealed("toner")], ["A"], Policy { broken_set: :refund })
  expect found.has(:bought("A", [])) and found.has(:bought("A", [:gift_kept]))
}

test "a mistyped receipt is refused" {
  expect explanations([], [sealed("soap")]) fails UnknownReceipt { receipt: "A" }
}

// So many sealed, opened, used and faulty kohl.
fn mixed_kohl(count: Size) -> List<Item> {
  [sealed("kohl"), opened("kohl"), used("kohl"), faulty("kohl")].flat_map(
    item => List.filled(count, item)
  )
}

test "a visit that's too hard changes nothing, and leaves its slip unused" {
  before = history_of([sale("A", 5, [one("kohl", 12, 200)], gifts: [gift("tote", 2340)])])
  var past = copy before
  visit = visit_with(mixed_kohl(50), ["A"])
  expect quote(Policy {}, past, visit) fails TooHard {}
  expect accept(Policy {}, edit past, visit, "S1") fails TooHard {}
  expect past == before
  expect accept(Policy {}, edit past, visit_with(mixed_kohl(1), ["A"]), "S1").total(:refund) == 24
}

test "a crowd of items isn't too hard if few of them were bought" {
  past = history_of([sale("A", 5, [one("kohl", 12, 3)], gifts: [gift("tote", 24)])])
  visit = visit_with(
    mixed_kohl(50).filter(item => item.reason is :unwanted)
      + List.filled(50, Item { ..sealed("kohl"), prefers_exchange: true }),
    ["A"],
  )
  decision = quote(Policy {}, past, visit)
  expect decision.total(:refund) == 12 and decision.total(:exchange) == 24
}

test "a receipt isn't suggested if the visit would then be too hard" {
  past = history_of([sale("A", 5, [one("kohl", 12, 200)], gifts: [gift("tote", 2340)])])
  decision = quote(Policy {}, past, visit_with(mixed_kohl(50)))
  expect decision.is_advice_cut_short
  expect decision.verdicts.all(verdict => verdict.suggestions.is_empty())
}

test "the rest of a set is refunded after its faulty piece was" {
  var past = history_of([sale("A", 9, sets: [set_of(["soap", "toner"], 30)])])
  expect accept(Policy {}, edit past, visit_with([faulty("soap")]), "S1").total(:refund) == 15
  expect accept(Policy {}, edit past, visit_with([sealed("toner")], ["A"]), "S2").total(:refund)
    == 15
}

test "a gift can't be kept by spreading the refunds over several visits" {
  var past = history_of([sale("A", 9, [one("cream", 40, 2)], gifts: [gift("tote", 40)])])
  visit = visit_with([sealed("cream")], ["A"])
  expect accept(Policy {}, edit past, visit, "S1").verdicts[0].remedies() == [:refund, :exchange]
  expect accept(Policy {}, edit past, visit, "S2").verdicts[0].remedies() == [:exchange]
  expect accept(Policy {}, edit past, visit, "S3").verdicts[0].explanation == :all_returned
}

test "the replacement for a faulty gift has to go back for a refund, as the gift would" {
  var past = history_of([sale("A", 9, [one("cream", 40)], gifts: [gift("tote", 40)])])
  tote = Item { ..faulty("tote"), prefers_exchange: true }
  expect quote(Policy {}, past, visit_with([tote, sealed("cream")], ["A"])).total(:refund) == 0
  expect accept(Policy {}, edit past, visit_with([tote]), "S1").verdicts[0].best() == :exchange

  verdict = quote(Policy {}, past, visit_with([sealed("cream")], ["A"])).verdicts[0]
  expect verdict.best() == :exchange
  conditions: Map<Name, List<Condition>> = Map.of_pairs([("tote", [:sealed])])
  expect verdict.suggestions == [Suggestion { bring: [:gift("tote")], remedy: :refund, conditions }]
  both = visit_with([sealed("cream"), sealed("tote")], ["A"])
  expect accept(Policy {}, edit past, both, "S2").total(:refund) == 40
}

test "the replacement for a faulty gift is exchanged if it's faulty too" {
  var past = history_of([sale("A", 9, [one("cream", 40)], gifts: [gift("tote", 40)])])
  visit = visit_with([faulty("tote")])
  expect accept(Policy {}, edit past, visit, "S1").verdicts[0].best() == :exchange
  expect accept(Policy {}, edit past, visit, "S2").verdicts[0].best() == :exchange
}

// A check for each gift that was held from a purchase that the return touched.
fn gift_checks(before: History, after: History, matches: [Match?]) -> Set<GiftCheck> {
  var checks = Set<GiftCheck>()
  for receipt, bought in before.purchases {
    if matches.all(entry => entry?.unit.receipt != receipt) { continue }
    spend = model.spend_left(after.purchases[receipt])
    for index, unit in bought.units {
      if unit.role is :gift(minimum_spend) and unit.returned is none {
        id = UnitId { receipt, index }
        checks.add(GiftCheck { unit: id, product: unit.product, minimum_spend, spend })
      }
    }
  }

  checks
}

test "over several visits, each decision is the model's best, and is explained" {
  set_time_limit(120s)
  var rng = random.new(each(0..1000))
  terms = worlds.any_policy(edit rng)
  var past = worlds.any_history(edit rng, has_credit: each(false, true)), seen = Set<UnitId>()
  for number in 0..4 {
    visit = worlds.any_visit(edit rng, past, 3)
    before = copy past
    decision = accept(terms, edit past, visit, "S{number}")
    best = model.best_value(terms, before, visit)
    matches = decision.verdicts.map(verdict => verdict.matched)
    expect model.is_fair(terms, before, visit, matches)
    expect model.value_of(before, visit, matches) == best
    expect model.is_first_come_first_served(before, visit, matches)
    expect decision.total(:refund) == best.refunded and decision.total(:exchange) == best.exchanged
    expect past.credit_left("S{number}") == best.exchanged
    expect decision.gifts.count(checked => not checked.still_qualifies()) == -best.gifts_kept
    expect past.purchases.all((_, bought) => model.gifts_are_earned(bought))
    expect History.from_json(past.to_json()) == past
    expect Set.of(decision.gifts) == gift_checks(before, past, matches)
    expect decision.gifts.size == Set.of(decision.gifts).size

    for verdict in decision.verdicts {
      expect (verdict.explanation is :bought(_, [])) == (verdict.best() is :refund)
      matched = verdict.matched else continue
      expect not seen.has(matched.unit)
      seen.add(matched.unit)
    }
  }
}

test "if receipts are all that a visit needs for its refunds, nothing else is blamed" {
  set_time_limit(120s)
  var rng = random.new(each(0..2000))
  terms = worlds.any_policy(edit rng)
  past = worlds.any_history(edit rng, has_credit: each(false, true), max_sales: 1)
  var items = List<Item>()
  for unit in past.purchases["R0"].units {
    if rng.below(4) > 0 { items.push(sealed(unit.product)) }
  }

  with_receipt = quote(terms, past, visit_with(items, ["R0"])).verdicts
  if with_receipt.any(verdict => verdict.matched?.outcome is none | some(:exchanged)) { return }
  verdicts = quote(terms, past, visit_with(items)).verdicts
  for verdict in verdicts {
    some(Match { unit, outcome: :exchanged }) = verdict.matched else continue
    if with_receipt.all(other => other.matched?.unit != unit) { continue }

    // Another whole set may have the piece or gift that this one lacks, and then that's a reason.
    if has_other_whole_set(past.purchases["R0"].units, verdicts, unit.index) { continue }
    expect verdict.explanation == :bought("R0", [:no_receipt])
  }
}

fn has_other_whole_set(units: [Unit], verdicts: [Verdict], own: Size) -> Bool {
  units.any(
    other => other.role is :piece(_)
      and other.role != units[own].role
      and every index, unit in units {
        unit.role != other.role or verdicts.any(verdict => verdict.matched?.unit.index == index)
      }
  )
}

// The receipt, product and minimum of each gift that the history shows as held.
fn gifts_held(past: History) -> List<(Text, Text, Money)> {
  var held = List<(Text, Text, Money)>()
  for receipt, bought in past.purchases {
    for unit in bought.units {
      if unit.role is :gift(minimum) and unit.returned is none {
        held.push((receipt, unit.product, minimum))
      }
    }
  }

  held.sorted()
}

test "over several visits, a customer has every gift that they didn't give back, and has earned it" {
  set_time_limit(120s)
  var rng = random.new(each(0..1000))
  terms = worlds.any_policy(edit rng)
  var past = worlds.any_history(edit rng, has_credit: each(false, true))
  var at_home = gifts_held(past)
  for number in 0..4 {
    visit = worlds.any_visit(edit rng, past, 4)
    for verdict in accept(terms, edit past, visit, "S{number}").verdicts {
      some(Match { unit: id, outcome: :given_back }) = verdict.matched else continue
      some(Unit { product, role: :gift(minimum), .. }) = past.unit(id) else panic("it's a gift")
      _ = at_home.remove(at_home.find((id.receipt, product, minimum)) else panic("they had it"))
    }

    expect at_home.all(((receipt, _, minimum)) => {
      model.spend_left(past.purchases[receipt]) >= minimum
    })

    expect gifts_held(past) == at_home
  }
}
