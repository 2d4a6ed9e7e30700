import random
import ./counter { Verdict }
import ./policy { Item, Policy }
import ./quotes { quoted }
import ./samples { faulty, history_of, one, sale, sealed, set_of, visit_with }
import ./worlds

fn two_creams() -> History {
  history_of([sale("A", 5, [one("cream", 30)]), sale("B", 40, [one("cream", 48)])])
}

test "a refunded item is told of a dearer exchange" {
  expect quoted(two_creams(), [sealed("cream")]) == """
    1. cream (sealed, unwanted): refund or exchange, 30.00
       From receipt A.
       As an exchange it would be worth 48.00, from receipt B.
    Refund 30.00, exchange 0.00

    """
}

test "an item isn't told of an exchange that another would pay for" {
  expect quoted(two_creams(), [sealed("cream"), sealed("cream")]) == """
    1. cream (sealed, unwanted): refund or exchange, 30.00
       From receipt A.
    2. cream (sealed, unwanted): exchange, 48.00
       From receipt B. No refund, as it was bought too long ago.
    Refund 30.00, exchange 48.00

    """
}

test "a piece isn't told of an exchange that would cost the rest of its set a refund" {
  past = history_of([
    sale("A", 5, sets: [set_of(["cream", "soap"], 30)]),
    sale("B", 40, [one("cream", 48)]),
  ])
  expect not quoted(past, [sealed("cream"), sealed("soap")]).contains("As an exchange")
  expect quoted(past, [sealed("cream"), faulty("soap")]).contains("As an exchange")
}

test "a return is recorded as the refund, whatever an exchange would be worth" {
  var past = two_creams()
  done = counter.accept(Policy {}, edit past, visit_with([sealed("cream")], ["A", "B"]), "S1")
  expect done.verdicts[0].dearer_exchange == (DearerExchange { value: 48, receipt: "B" })
  expect past.purchases["A"].units[0].returned?.outcome == :refunded
  expect past.purchases["B"].units[0].returned is none
}

test "a bulk return at one price needs no trials" {
  past = history_of([sale("A", 5, [one("kohl", 12, 300)])])
  case = Case {
    policy: Policy {},
    history: past,
    visit: visit_with(List.filled(200, sealed("kohl")), ["A"]),
  }

  expect not find(case, search.best_plan(case), 0.0).is_cut_short
}

test "advice is said to be cut short if an exchange couldn't be tried" {
  past = two_creams()
  case = Case { policy: Policy {}, history: past, visit: visit_with([sealed("cream")], ["A", "B"]) }
  expect find(case, search.best_plan(case), 0.0)
    == (Exchanges { offers: [none], is_cut_short: true })
}

fn money_for(verdict: Verdict) -> Money {
  if verdict.best() is :refund { verdict.value - verdict.stays_credit } else { 0 }
}

test "an exchange is offered just when marking that item would earn more, and cost no other" {
  set_time_limit(120s)
  var rng = random.new(each(0..3000))
  terms = worlds.any_policy(edit rng)
  past = worlds.any_history(edit rng, has_credit: each(false, true), max_sales: 6)
  visit = worlds.any_visit(edit rng, past, 4)
  decision = counter.quote(terms, past, visit)
  for at, verdict in decision.verdicts {
    var expected: DearerExchange? = none
    if verdict.best() is :refund {
      var marked = copy visit
      marked.items[at].prefers_exchange = true
      after = counter.quote(terms, past, marked).verdicts
      is_harmless = every other, was in decision.verdicts {
        other == at
          or (not was.best().beats(after[other].best())
            and after[other].value >= was.value
            and money_for(after[other]) >= money_for(was))
      }

      if is_harmless and after[at].value > verdict.value and after[at].matched is some(matched) {
        expect matched.outcome is :exchanged
        expected = DearerExchange { value: after[at].value, receipt: matched.unit.receipt }
      }
    }

    expect verdict.dearer_exchange == expected
  }
}
