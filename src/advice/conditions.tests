import random { Rng }
import ../counter
import ../policy { Policy }
import ../quotes { quoted }
import ../revisits { count_allowed, products_in, repeated }
import ../samples { gift, history_of, one, opened, sale, sealed, set_of }
import ../worlds

test "a missing piece may come in any condition that the policy would refund" {
  (terms, conditions) = each(
    (Policy {}, "sealed"),
    (Policy { opened: :refund }, "sealed or opened"),
    (Policy { used: :refund }, "sealed or used"),
    (Policy { opened: :refund, used: :refund }, "sealed, opened or used"),
  )
  past = history_of([sale("A", 5, sets: [set_of(["cleanser", "serum"], 60)])])
  lines = quoted(past, [sealed("cleanser")], terms).lines()
  expect lines[0] == "1. cleanser (sealed, unwanted): exchange, 30.00"
  expect lines[2] == "   For a refund, bring the set's serum ({conditions})."
}

test "an opened piece will do for an exchange" {
  past = history_of([sale("A", 40, sets: [set_of(["cleanser", "serum"], 60)])])
  lines = quoted(past, [sealed("cleanser")], Policy { broken_set: :nothing }).lines()
  expect lines[0] == "1. cleanser (sealed, unwanted): nothing"
  expect lines[2] == "   For an exchange, bring the set's serum (sealed or opened)."
}

test "an opened gift will do where an opened item is refunded" {
  past = history_of([sale("A", 5, [one("cream", 80)], gifts: [gift("tote", 50)])])
  lines = quoted(past, [sealed("cream")], Policy { opened: :refund }).lines()
  expect lines[0] == "1. cream (sealed, unwanted): exchange, 80.00"
  expect lines[2] == "   For a refund, bring the free tote (sealed or opened)."
}

test "every door of a calendar may be opened, though that's too many mixes to try" {
  doors = List.filled_by(24, number => "door {number}")
  past = history_of([sale("A", 5, sets: [set_of(doors.map(door => door[..]), 48)])])
  expect quoted(past, [sealed("door 0")], Policy { opened: :refund })
      .lines()[2]
      .count("(sealed or opened)")
    == 23
  expect quoted(past, [opened("door 0")], Policy { broken_set: :nothing })
      .lines()[2]
      .count("(sealed or opened)")
    == 23
}

test "a dozen half sets are each told that an opened piece will do" {
  past = history_of([sale("A", 5, sets: [set_of(["soap", "toner"], 30, 12)])])
  lines = quoted(past, List.filled(12, sealed("soap")), Policy { opened: :refund }).lines()
  expect lines.count(line => line == "   For a refund, bring the set's toner (sealed or opened).")
    == 12
}

// Every way to give each of these products one of its conditions, or a sample if they're too many.
fn some_mixes(
  edit rng: Rng,
  products: [Name],
  listed: Map<Name, List<Condition>>,
) -> List<List<Item>> {
  var mixes: List<List<Item>> = [[]]
  for product in products {
    mixes = mixes.flat_map(
      mix => listed[product].map(
        condition => mix + [Item { product, condition, reason: :unwanted }]
      )
    )
    rng.shuffle(edit mixes)
    mixes.truncate(27)
  }

  mixes
}

fn policy_takes(terms: Policy, told: Suggestion, product: Name) -> List<Condition> {
  enough: List<Remedy> = if told.bring.has(:gift(product)) {
    [:refund]
  } else {
    [:refund, told.remedy]
  }

  var conditions: List<Condition> = [:sealed]
  if enough.has(terms.opened) { conditions.push(:opened) }
  if enough.has(terms.used) { conditions.push(:used) }
  conditions
}

fn is_reordering(a: Suggestion, b: Suggestion) -> Bool {
  a.remedy == b.remedy
    and a.bring.map(extra => "{extra}").sorted() == b.bring.map(extra => "{extra}").sorted()
}

test "a suggestion works in every mix that it lists, and lists all that the policy takes if that works" {
  set_time_limit(120s)
  var rng = random.new(each(0..3000))
  terms = Policy {
    opened: Remedy.all[1 + rng.below(2)],
    used: Remedy.all[rng.below(3)],
    no_receipt: Remedy.all[rng.below(3)],
    broken_set: Remedy.all[rng.below(2)],
  }

  past = worlds.any_history(edit rng, has_credit: each(false, true), max_sales: 4)
  visit = worlds.any_judged_visit(edit rng, past, 4)
  case = Case { policy: terms, history: past, visit }
  verdicts = counter.quote(terms, past, visit).verdicts
  for at, item in visit.items {
    for told in verdicts[at].suggestions {
      products = products_in(told.bring)
      takes = Map.of(products, product => (product, policy_takes(terms, told, product)))
      expect told.conditions.size == takes.size
      expect takes.all(
        (product, conditions) => told.conditions[product] == conditions
          or told.conditions[product] == [:sealed]
      )

      twins =
        List.filled_by(verdicts.size, other => other).filter(other => visit.items[other] == item)
      now = twins.count(other => verdicts[other].remedies().has(told.remedy))
      expect some_mixes(edit rng, products, told.conditions)
        .all(mix => count_allowed(case, item, told.remedy, told.bring, mix) > now)

      told_count = twins.count(other => {
        verdicts[other].suggestions.any(theirs => is_reordering(theirs, told))
      })

      if told_count > 1 {
        for_all = repeated(past, visit, told.bring, told_count)
        if_sealed = count_allowed(case, item, told.remedy, for_all)
        expect some_mixes(edit rng, products_in(for_all), told.conditions).all(
          mix => count_allowed(case, item, told.remedy, told.bring, mix)
            >= min(if_sealed, now + told_count)
        )
      } else if told.conditions != takes and products.size <= 3 {
        expect some_mixes(edit rng, products, takes)
          .any(mix => count_allowed(case, item, told.remedy, told.bring, mix) <= now)
      }
    }
  }
}
