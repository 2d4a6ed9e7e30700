import random { Rng }
import ./advice { Suggestion }
import ./counter
import ./history { History }
import ./policy { Policy }
import ./quotes { quoted }
import ./samples { gift, history_of, one, opened, sale, sealed, set_of, visit_with }
import ./worlds

test "a missing piece may come in any condition that the policy would refund" {
  (terms, conditions) = each(
    (Policy {}, "sealed"),
    (Policy { opened: :refund }, "sealed or opened"),
    (Policy { used: :refund }, "sealed or used"),
    (Policy { opened: :refund, used: :refund }, "sealed, opened or used"),
  )
  past = history_of([sale("A", 5, sets: [set_of(["cleanser", "serum"], 60)])])
  lines = quoted(past, [sealed("cleanser")], terms).lines()
  expect lines[0] == "1. cleanser (sealed, unwanted): exchange, 30.00"
  expect lines[2] == "   For a refund, bring the set's serum ({conditions})."
}

test "an opened piece will do for an exchange" {
  past = history_of([sale("A", 40, sets: [set_of(["cleanser", "serum"], 60)])])
  lines = quoted(past, [sealed("cleanser")], Policy { broken_set: :nothing }).lines()
  expect lines[0] == "1. cleanser (sealed, unwanted): nothing"
  expect lines[2] == "   For an exchange, bring the set's serum (sealed or opened)."
}

test "an opened gift will do where an opened item is refunded" {
  past = history_of([sale("A", 5, [one("cream", 80)], gifts: [gift("tote", 50)])])
  lines = quoted(past, [sealed("cream")], Policy { opened: :refund }).lines()
  expect lines[0] == "1. cream (sealed, unwanted): exchange, 80.00"
  expect lines[2] == "   For a refund, bring the free tote (sealed or opened)."
}

test "every door of a calendar may be opened, though that's too many mixes to try" {
  doors = List.filled_by(24, number => "door {number}")
  past = history_of([sale("A", 5, sets: [set_of(doors.map(door => door[..]), 48)])])
  expect quoted(past, [sealed("door 0")], Policy { opened: :refund })
      .lines()[2]
      .count("(sealed or opened)")
    == 23
  expect quoted(past, [opened("door 0")], Policy { broken_set: :nothing })
      .lines()[2]
      .count("(sealed or opened)")
    == 23
}

test "a dozen half sets are each told that an opened piece will do" {
  past = history_of([sale("A", 5, sets: [set_of(["soap", "toner"], 30, 12)])])
  lines = quoted(past, List.filled(12, sealed("soap")), Policy { opened: :refund }).lines()
  expect lines.count(line => line == "   For a refund, bring the set's toner (sealed or opened).")
    == 12
}

// How many items like this one are allowed the remedy, when the customer comes back with the
// suggestion's receipts and these items.
fn count_allowed(
  terms: Policy,
  past: History,
  take visit: Visit,
  item: Item,
  told: Suggestion,
  brought: [Item],
) -> Int {
  count = visit.items.size
  for extra in told.bring {
    if extra is :receipt(receipt) { visit.receipts.push(receipt) }
  }

  visit.items.extend(brought)
  next = search.best_plan(Case { policy: terms, history: past, visit })
  List
    .filled_by(count, at => at)
    .count(at => visit.items[at] == item and not told.remedy.beats(next.remedy(at)))
}

// Every way to give each of these products one of its conditions, or a sample if they're too many.
fn some_mixes(
  edit rng: Rng,
  products: [Name],
  listed: Map<Name, List<Condition>>,
) -> List<List<Item>> {
  var mixes: List<List<Item>> = [[]]
  for product in products {
    mixes = mixes.flat_map(
      mix => listed[product].map(
        condition => mix + [Item { product, condition, reason: :unwanted }]
      )
    )
    rng.shuffle(edit mixes)
    mixes.truncate(27)
  }

  mixes
}

fn policy_takes(terms: Policy, told: Suggestion, product: Name) -> List<Condition> {
  enough: List<Remedy> = if told.bring.has(:gift(product)) {
    [:refund]
  } else {
    [:refund, told.remedy]
  }

  var conditions: List<Condition> = [:sealed]
  if enough.has(terms.opened) { conditions.push(:opened) }
  if enough.has(terms.used) { conditions.push(:used) }
  conditions
}

fn is_reordering(a: Suggestion, b: Suggestion) -> Bool {
  a.remedy == b.remedy
    and a.bring.map(extra => "{extra}").sorted() == b.bring.map(extra => "{extra}").sorted()
}

// A copy of the products for each item that was told, as far as the customer has them at home.
fn for_each_told(past: History, visit: Visit, products: [Name], told: Int) -> List<Name> {
  units =
    past.purchases.values().filter(each => each.date <= visit.date).flat_map(each => each.units)
  var brought = List<Name>()
  for _ in 0..told {
    for product in products {
      held = units.count(unit => unit.product == product and unit.returned is none)
      in_hand = visit.items.count(item => item.product == product)
        + brought.count(other => other == product)
      if in_hand < held { brought.push(product) }
    }
  }

  brought
}

test "a suggestion works in every mix that it lists, and lists all that the policy takes if that works" {
  set_time_limit(120s)
  var rng = random.new(each(0..3000))
  terms = Policy {
    opened: Remedy.all[1 + rng.below(2)],
    used: Remedy.all[rng.below(3)],
    no_receipt: Remedy.all[rng.below(3)],
    broken_set: Remedy.all[rng.below(2)],
  }

  past = worlds.any_history(edit rng, has_credit: each(false, true), max_sales: 4)
  var visit = worlds.any_visit(edit rng, past, 4)
  for edit item in visit.items {
    if item.reason is :faulty { item.condition = :sealed }
  }

  verdicts = counter.quote(terms, past, visit).verdicts
  for at, item in visit.items {
    for told in verdicts[at].suggestions {
      products: List<Name> = told.bring.filter_map(extra => extra.product()).map(product => product)
      takes = Map.of(products, product => (product, policy_takes(terms, told, product)))
      expect told.conditions.size == takes.size
      expect takes.all(
        (product, conditions) => told.conditions[product] == conditions
          or told.conditions[product] == [:sealed]
      )

      twins =
        List.filled_by(verdicts.size, other => other).filter(other => visit.items[other] == item)
      now = twins.count(other => verdicts[other].remedies().has(told.remedy))
      expect some_mixes(edit rng, products, told.conditions)
        .all(mix => count_allowed(terms, past, visit, item, told, mix) > now)

      told_count = twins.count(other => {
        verdicts[other].suggestions.any(theirs => is_reordering(theirs, told))
      })

      if told_count > 1 {
        for_all = for_each_told(past, visit, products, told_count)
        if_sealed =
          count_allowed(terms, past, visit, item, told, for_all.map(product => sealed(product)))
        expect some_mixes(edit rng, for_all, told.conditions).all(
          mix => count_allowed(terms, past, visit, item, told, mix)
            >= min(if_sealed, now + told_count)
        )
      } else if told.conditions != takes and products.size <= 3 {
        expect some_mixes(edit rng, products, takes)
          .any(mix => count_allowed(terms, past, visit, item, told, mix) <= now)
      }
    }
  }
}
