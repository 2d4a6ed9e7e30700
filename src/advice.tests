import random
import ./advice/extras { Extra }
import ./advice/promises { plan_with }
import ./advice/values { LoweredValue }
import ./counter
import ./history { History }
import ./plan { Visit }
import ./policy { Condition, Item, Name, Policy }
import ./purchase { Piece, Quantity, Sale, SoldSet, Unit }
import ./quotes { quoted }
import ./revisits { at_home, count_allowed, repeated }
import ./samples { gift, history_of, one, opened, sale, sealed, set_of, used, visit_with }
import ./search
import ./worlds

fn advice_on(
  sales: [Sale],
  items: [Item],
  receipts: [Name] = [],
  terms: Policy = Policy {},
) -> List<List<Suggestion>> {
  decision = counter.quote(terms, history_of(sales), visit_with(items, receipts))
  decision.verdicts.map(verdict => verdict.suggestions)
}

fn each_in(bring: [Extra], conditions: [Condition]) -> Map<Name, List<Condition>> {
  var listed = Map<Name, List<Condition>>()
  for product in bring.filter_map(extra => extra.product()) { listed[product] = conditions }
  listed
}

fn refund_for(bring: [Extra]) -> Suggestion {
  Suggestion { bring, remedy: :refund, conditions: each_in(bring, [:sealed]) }
}

test "half a set needs its receipt, its other half, and only the gift that would stop qualifying" {
  sales = [
    sale(
      "A",
      9,
      [one("cream", 48)],
      [set_of(["soap", "toner"], 30)],
      [gift("tote", 75), gift("comb", 40)],
    ),
  ]
  expect advice_on(sales, [opened("cream"), sealed("soap")])
    == [[], [refund_for([:receipt("A"), :piece("toner"), :gift("tote")])]]
}

test "each receipt that would do is an alternative" {
  sales = [
    sale("A", 9, [one("soap", 9)]),
    sale("B", 40, [one("soap", 9)]),
    sale("C", 1, [one("soap", 8)]),
  ]
  cheaper = Suggestion {
    ..refund_for([:receipt("C")]),
    lowers_value: LoweredValue { from: 9, to: 8 },
  }

  expect advice_on(sales, [sealed("soap")]) == [[refund_for([:receipt("A")]), cheaper]]
  expect advice_on(sales[..1], [sealed("soap"), sealed("soap")])
    == [[refund_for([:receipt("A")])], []]
}

test "what's on the counter isn't asked for, unless another is needed and was bought" {
  one_set = [sale("A", 9, sets: [set_of(["soap", "toner"], 30)])]
  two_sets = [sale("A", 9, sets: [set_of(["soap", "toner"], 30, 2)])]
  expect advice_on(one_set, [sealed("soap"), opened("toner")], ["A"]) == [[], []]
  expect advice_on(two_sets, [sealed("soap"), sealed("toner")])[0] == [refund_for([:receipt("A")])]
  expect advice_on(two_sets, [sealed("soap"), sealed("toner"), sealed("soap")], ["A"])
    == [[], [], [refund_for([:piece("toner")])]]
}

test "a receipt that would refund only one of two identical items isn't promised to both" {
  sales = [sale("A", 9, [one("cream", 40, 2)], gifts: [gift("tote", 40)])]
  expect advice_on(sales, [sealed("cream"), sealed("cream")])
    == [[refund_for([:receipt("A")])], [refund_for([:receipt("A"), :gift("tote")])]]
}

test "identical items that are refused share out the receipts that would explain them" {
  sales = [sale("A", 9, [one("soap", 9)]), sale("B", 1, [one("soap", 8)])]
  expect advice_on(sales, List.filled(3, sealed("soap")), [], Policy { no_receipt: :nothing })
    == [[refund_for([:receipt("A")])], [refund_for([:receipt("B")])], []]
}

test "identical items are each told of a missing piece, as long as there's one for each" {
  sales = [sale("A", 9, sets: [set_of(["soap", "toner"], 30, 2)])]
  toner = refund_for([:piece("toner")])
  expect advice_on(sales, List.filled(3, sealed("soap")), ["A"], Policy { broken_set: :nothing })
    == [[toner], [toner], []]
}

test "an exchange is suggested too if it takes less than a refund" {
  sales = [sale("A", 9, [one("cream", 48)], [set_of(["soap", "toner"], 30)])]
  advice = advice_on(sales, [sealed("cream"), sealed("soap")], [], Policy { no_receipt: :nothing })
  expect advice[0] == [refund_for([:receipt("A")])]
  expect advice[1] == [
    refund_for([:receipt("A"), :piece("toner")]),
    Suggestion { bring: [:receipt("A")], remedy: :exchange },
  ]
}

test "a second piece is asked for if the first would be refunded as a dearer purchase" {
  sales = [sale("A", 9, [one("toner", 45)], [set_of(["soap", "toner"], 30)])]
  expect advice_on(sales, [sealed("soap")], ["A"])
    == [[refund_for([:piece("toner"), :spare("toner")])]]
}

test "spares are asked for until one of them has to be the set's own piece" {
  sales = [
    sale("A", 20, [one("soap", 25.01)], [set_of(["toner", "toner"], 10)], [gift("tote", 10)]),
    sale(
      "B",
      30,
      [one("cream", 10, 2)],
      [set_of(["cream", "tote"], 0)],
      [gift("toner", 20), gift("toner", 10)],
    ),
  ]
  terms = Policy { opened: :nothing, used: :exchange, broken_set: :nothing }
  bring: List<Extra> = [:piece("cream"), :spare("cream"), :spare("cream")]
  expect advice_on(sales, [used("tote")], ["A", "B"], terms)
    == [[Suggestion { bring, remedy: :exchange, conditions: each_in(bring, [:sealed, :used]) }]]
}

// The suggestions in a printed quote, any word that they were cut short, and its totals.
fn advice_in(quote: Str) -> List<Text> {
  quote.lines()
    .filter(
      line => ["   For ", "   That ", "There ", "Refund "].any(start => line.starts_with(start))
    )
    .map(line => "{line}")
}

test "a suggestion that would lower the item's value says so" {
  sales = [sale("A", 40, [one("cream", 80)]), sale("B", 5, sets: [set_of(["cream", "soap"], 20)])]
  expect advice_in(quoted(history_of(sales), [sealed("cream")])) == [
    "   For a refund, bring the set's soap (sealed).",
    "   That would lower the value of what's here from 80.00 to 10.00.",
    "Refund 0.00, exchange 80.00",
  ]
}

test "so does a receipt, unless its price is as high" {
  dear = sale("B", 40, [one("cream", 90)])
  cheap = history_of([sale("A", 5, [one("cream", 5)]), dear])
  expect advice_in(quoted(cheap, [sealed("cream")], has_receipts: false)) == [
    "   For a refund, bring receipt A.",
    "   That would lower the value of what's here from 90.00 to 5.00.",
    "Refund 0.00, exchange 90.00",
  ]

  as_dear = history_of([sale("A", 5, [one("cream", 90)]), dear])
  expect advice_in(quoted(as_dear, [sealed("cream")], has_receipts: false))
    == ["   For a refund, bring receipt A.", "Refund 0.00, exchange 90.00"]
}

test "the value that would be lowered is that of all the items on the counter" {
  sales = [sale("A", 5, [one("soap", 20)], [set_of(["soap", "mask"], 30)], [gift("tote", 40)])]
  expect advice_in(quoted(history_of(sales), [sealed("soap"), sealed("mask")])) == [
    "   For a refund, bring the free tote (sealed).",
    "   That would lower the value of what's here from 35.00 to 30.00.",
    "   For a refund, bring the free tote (sealed).",
    "   That would lower the value of what's here from 35.00 to 30.00.",
    "Refund 0.00, exchange 35.00",
  ]
}

test "a gift that isn't needed isn't asked for, and nor is a spare for it" {
  items = [one("soap", 20), one("cream", 80), one("serum", 60)]
  sales = [sale("A", 5, items, gifts: [gift("cream", 75), gift("tote", 150)])]
  expect advice_in(quoted(history_of(sales), [sealed("soap")]))
    == ["   For a refund, bring the free tote (sealed).", "Refund 0.00, exchange 20.00"]
}

test "one mask is asked for if it would do, though two or three wouldn't" {
  sales = [
    sale("A", 5, sets: [set_of(["toner", "mask", "mask"], 90)]),
    sale("B", 10, sets: [set_of(["mask", "mask", "mask"], 90)]),
  ]
  items = [sealed("toner"), sealed("mask")]
  expect advice_on(sales, items, ["A", "B"])[0] == [refund_for([:piece("mask")])]
  expect advice_in(quoted(history_of(sales), items + [sealed("mask")]))
    == ["Refund 90.00, exchange 0.00"]
}

test "one piece isn't taken to be promised to an identical item that was told to bring two" {
  sets = [set_of(["soap", "toner"], 80), set_of(["toner", "soap", "toner"], 60)]
  sales = [
    sale("A", 5, [one("toner", 5)], sets),
    sale("B", 5, sets: [set_of(["soap", "toner", "kohl"], 30)]),
  ]
  expect advice_on(sales, [sealed("soap"), sealed("soap")], ["A", "B"])[0]
    == [refund_for([:piece("toner")])]
}

fn doors(count: Int) -> List<Text> { List.filled_by(count, number => "door {number}") }

fn calendar(quantity: Quantity = 1) -> SoldSet {
  names = doors(24)
  set_of(names.map(name => name[..]), 240, quantity)
}

test "a large set is asked for whole, though it has too many selections to try" {
  sales = [sale("A", 5, sets: [calendar()], gifts: [gift("tote", 75)])]
  pieces = doors(24)[1..].map(door => "the set's {door} (sealed)").join(", ")
  expect advice_in(quoted(history_of(sales), [sealed("door 0")])) == [
    "   For a refund, bring {pieces} and the free tote (sealed).",
    "Refund 0.00, exchange 10.00",
  ]
}

test "so is a second large set, whether the first is whole, opened or on another receipt" {
  first = doors(24).map(door => sealed(door))
  (items, sales) = each(
    (first, [sale("A", 5, sets: [calendar(2)])].list()),
    (doors(24).map(door => opened(door)), [sale("A", 5, sets: [calendar(2)])].list()),
    (first, [sale("A", 5, sets: [calendar()]), sale("B", 9, sets: [calendar()])].list()),
  )
  visit = visit_with(items + [sealed("door 0")], sales.map(sold => sold.receipt))
  decision = counter.quote(Policy {}, history_of(sales), visit)
  expect decision.verdicts[24].suggestions.map(advice => advice.bring.size) == [23]
  expect not decision.is_advice_cut_short
}

test "advice is said to be cut short if a smaller selection might do, and couldn't be tried" {
  past = history_of([sale("A", 5, doors(24)[1..].map(door => one(door, 300)), [calendar()])])
  case = Case { policy: Policy {}, history: past, visit: visit_with([sealed("door 0")], ["A"]) }
  advice = advise(case, search.best_plan(case), 100_000_000.0)
  expect advice.suggestions[0].map(each => each.bring.size) == [46]
  expect advice.is_cut_short
}

test "a gift is suggested even if bringing the rest of the set would spoil the refund" {
  pieces: List<Piece> = [
    Piece { product: "cleanser", worth: 20 },
    Piece { product: "serum", worth: 40 },
  ]
  gifts = [gift("pouch", 20), gift("tote", 60)]
  sales = [sale("A", 5, sets: [SoldSet { price: 60, pieces }], gifts: gifts)]
  items = [sealed("cleanser"), opened("pouch")]
  terms = Policy { broken_set: :refund }
  expect advice_in(quoted(history_of(sales), items, terms))
    == ["   For a refund, bring the free tote (sealed).", "Refund 0.00, exchange 20.00"]
  expect advice_in(quoted(history_of(sales), items + [sealed("tote")], terms))
    == ["Refund 20.00, exchange 0.00"]
}

test "advice isn't cut short for identical items that have only one set between them" {
  sales = [sale("A", 5, sets: [calendar()]), sale("B", 99, sets: [calendar(2)])]
  items = doors(24).map(door => sealed(door)) + [sealed("door 0")]
  decision = counter.quote(Policy {}, history_of(sales), visit_with(items))
  expect decision.verdicts[0].suggestions == [refund_for([:receipt("A")])]
  expect decision.verdicts[24].suggestions.is_empty() and not decision.is_advice_cut_short
}

test "sets that list their pieces in different orders call for one suggestion" {
  sales = [
    sale("A", 5, sets: [set_of(["cream", "soap", "serum"], 60)]),
    sale("B", 5, sets: [set_of(["serum", "soap", "cream"], 60)]),
  ]
  expect advice_in(quoted(history_of(sales), [sealed("cream")])) == [
    "   For a refund, bring the set's soap (sealed) and the set's serum (sealed).",
    "Refund 0.00, exchange 20.00",
  ]
}

test "following a suggestion earns its remedy for all who were told, and needs each part" {
  set_time_limit(120s)
  var rng = random.new(each(0..3000))
  terms = worlds.any_policy(edit rng)
  var past = worlds.any_history(edit rng, has_credit: each(false, true))
  _ = counter.accept(terms, edit past, worlds.any_visit(edit rng, past, 1), "S1")
  visit = worlds.any_visit(edit rng, past, 5)
  decision = counter.quote(terms, past, visit)
  expect not decision.is_advice_cut_short

  case = Case { policy: terms, history: past, visit }
  verdicts = decision.verdicts
  for at, verdict in verdicts {
    item = visit.items[at]
    twins = List
      .filled_by(verdicts.size, other => other)
      .filter(other => other != at and visit.items[other] == item)
      .map(other => verdicts[other])
    for advice in verdict.suggestions {
      expect advice.remedy.beats(verdict.best())
      now = count_allowed(case, item, advice.remedy, [])
      expect count_allowed(case, item, advice.remedy, advice.bring) > now

      told = 1 + twins.count(twin => twin.suggestions.has(advice))
      expect any copies in 1..=verdicts.size {
        count_allowed(case, item, advice.remedy, repeated(past, visit, advice.bring, copies))
          >= now + told
      }

      // With a part left out, it earns only what identical items were told that the rest would.
      for index in 0..advice.bring.size {
        bring = advice.bring[..index] + advice.bring[index + 1..]
        promised = twins.count(twin => {
          twin.suggestions.any(theirs => theirs.bring.all(extra => bring.has(extra)))
        })

        expect count_allowed(case, item, advice.remedy, bring) <= now + promised
      }
    }
  }
}

test "a lone item gets a suggestion if bringing everything else would improve it" {
  set_time_limit(120s)
  var rng = random.new(each(0..2000))
  terms = worlds.any_policy(edit rng)
  past = worlds.any_history(edit rng, has_credit: each(false, true))
  visit = worlds.any_visit(edit rng, past, 1)
  item = visit.items[0]
  var everything = List<Extra>()
  for receipt, bought in past.purchases {
    everything.push(:receipt(receipt))
    for unit in bought.units { everything.push(:piece(unit.product)) }
  }

  if everything.find(:piece(item.product)) is some(itself) { _ = everything.remove(itself) }
  case = Case { policy: terms, history: past, visit }
  verdict = counter.quote(terms, past, visit).verdicts[0]
  for remedy in Remedy.all.filter(remedy => remedy.beats(verdict.best())) {
    if count_allowed(case, item, remedy, everything) == 0 { continue }
    expect verdict.suggestions.any(advice => not remedy.beats(advice.remedy))
  }
}

// An extra, whatever it's called in the suggestion.
fn thing(extra: Extra) -> Extra {
  if extra.product() is some(product) { :piece(product) } else { extra }
}

// Every way to pick some of these things, from none of them to all.
fn every_selection(things: [Extra]) -> List<List<Extra>> {
  var all: List<List<Extra>> = [[]]
  for kind, copies in things.group_by(extra => thing(extra)) {
    all = all.flat_map(
      some_of => List.filled_by(copies.size + 1, count => some_of + List.filled(count, kind))
    )
  }

  all
}

fn is_among(bring: [Extra], things: [Extra]) -> Bool {
  bring.all(extra => {
    bring.count(other => thing(other) == thing(extra))
      <= things.count(other => other == thing(extra))
  })
}

// How many more items like this one get the remedy from these things, beyond the others that were
// told that they would.
fn untold_gain(
  case: Case,
  verdicts: [counter.Verdict],
  at: Size,
  bring: [Extra],
  remedy: Remedy,
) -> Int {
  items = case.visit.items
  next = plan_with(case, bring)
  var gain = 0
  for other, verdict in verdicts {
    if items[other] != items[at] { continue }
    was_told = other != at and verdict.suggestions.any(theirs => {
      not remedy.beats(theirs.remedy) and is_among(theirs.bring, bring)
    })

    if not remedy.beats(next.remedy(other)) { gain += 1 }
    if not remedy.beats(verdict.best()) or was_told { gain -= 1 }
  }

  gain
}

test "no smaller selection of what a suggestion asks for would do" {
  set_time_limit(120s)
  var rng = random.new(each(0..3000))
  terms = worlds.any_policy(edit rng)
  past = if each(false, true) {
    worlds.any_history(edit rng, has_credit: true)
  } else {
    worlds.any_tangle(edit rng, 3)
  }

  visit = worlds.any_judged_visit(edit rng, past, 4)
  decision = counter.quote(terms, past, visit)
  expect not decision.is_advice_cut_short

  case = Case { policy: terms, history: past, visit }
  for at, verdict in decision.verdicts {
    for advice in verdict.suggestions {
      for fewer in every_selection(advice.bring)
          .filter(some_of => some_of.size < advice.bring.size) {
        expect untold_gain(case, decision.verdicts, at, fewer, advice.remedy) <= 0
        expect not verdict.suggestions.any(
          other => not advice.remedy.beats(other.remedy) and is_among(other.bring, fewer)
        )
      }
    }
  }
}

// What a customer has at home that bears on one unit: its receipt, and all of each product that's
// in its set or is one of its purchase's gifts.
fn bearing_on(past: History, visit: Visit, receipt: Name, unit: Unit) -> List<Extra> {
  own = past.purchases[receipt].units.filter(other => {
    other.role is :gift(_) or (other.role is :piece(_) and other.role == unit.role)
  })

  var things = List<Extra>()
  for product, count in at_home(past, visit) {
    if own.any(other => other.product == product) { things.grow_by(count, :piece(product)) }
  }

  if not visit.receipts.has(receipt) { things.push(:receipt(receipt)) }
  things
}

test "a suggestion is made if any selection of a unit's receipt, set and gifts would earn more" {
  set_time_limit(120s)
  var rng = random.new(each(0..1500))
  terms = Policy { ..worlds.any_policy(edit rng), broken_set: Remedy.all[rng.below(3)] }
  past = if each(false, true) {
    worlds.any_history(edit rng, has_credit: true)
  } else {
    worlds.any_tangle(edit rng, 2)
  }

  visit = worlds.any_judged_visit(edit rng, past, 3)
  decision = counter.quote(terms, past, visit)
  expect not decision.is_advice_cut_short

  case = Case { policy: terms, history: past, visit }
  for item in Set.of(visit.items) {
    twins = List.filled_by(visit.items.size, at => at).filter(at => visit.items[at] == item)
    for remedy in Remedy.all[1..] {
      now = twins.count(at => decision.verdicts[at].remedies().has(remedy))
      is_told = twins.any(
        at => decision.verdicts[at].suggestions.any(told => not remedy.beats(told.remedy))
      )
      if is_told or now == twins.size { continue }

      for receipt, bought in past.purchases {
        for index, unit in bought.units {
          id = UnitId { receipt, index }
          is_used = twins.any(
            at => decision.verdicts[at].remedies().has(remedy)
              and decision.verdicts[at].matched?.unit == id
          )
          if unit.product != item.product or is_used { continue }
          for bring in every_selection(bearing_on(past, visit, receipt, unit)) {
            next = plan_with(case, bring)
            helped = twins.filter(at => not remedy.beats(next.remedy(at)))
            expect helped.size <= now or helped.all(at => next.matches[at]?.unit != id)
          }
        }
      }
    }
  }
}

test "no two of an item's suggestions differ only in order" {
  set_time_limit(120s)
  var rng = random.new(each(0..1000))
  terms = worlds.any_policy(edit rng)
  past = worlds.any_tangle(edit rng, 4)
  for verdict in counter.quote(terms, past, worlds.any_visit(edit rng, past, 3)).verdicts {
    asked = verdict.suggestions.map(advice => advice.bring.map(extra => "{extra}").sorted())
    expect Set.of(asked).size == asked.size
  }
}
