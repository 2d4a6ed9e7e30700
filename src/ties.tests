import ./plan { Case }
import ./policy { Item, Policy }
import ./purchase { Outcome, Sale }
import ./samples { gift, history_of, one, opened, sale, sealed, set_of, visit_with }

fn tie_up(sold: Sale, items: [Item]) -> (Ties, List<Candidate>) {
  past = history_of([sold])
  visit = visit_with(items, ["A"])
  case = Case { policy: Policy {}, history: past, visit }
  var ties = Ties.new(), spent = 0.0
  var candidates = piles.candidates_in(case, "A", true, piles.sort_items(items), edit spent)
  ties.add_gifts(sold.purchase(), piles.sort_items(items), edit candidates)
  ties.add_sets(sold.purchase(), :exchange, edit candidates)
  (ties, candidates)
}

// Whether the candidates, which are all tied, can have these outcomes in turn.
fn can_settle(sold: Sale, items: [Item], outcomes: [Outcome?]) -> Bool {
  (ties, candidates) = tie_up(sold, items)
  var tallies = copy ties.start
  for at, candidate in candidates {
    tie = ties.by_unit.get(candidate.id) else panic("the candidate is tied")
    choice = candidate.choices.first_where(choice => outcomes[at] == choice.outcome)
    if not tallies.settle(tie, candidate.unit, choice) { return false }
  }

  true
}

test "a set that can't be refunded whole loses its refunds, and needs no tally" {
  items: List<Item> = each([sealed("soap")], [sealed("soap"), opened("toner")])
  (ties, candidates) = tie_up(sale("A", 0, sets: [set_of(["soap", "toner"], 30)]), items)
  expect ties.by_unit.is_empty()
  expect candidates[0].choices.map(choice => choice.outcome) == [:exchanged]
}

test "a set's pieces are refunded together" {
  sold = sale("A", 0, sets: [set_of(["soap", "toner"], 30)])
  items = [sealed("soap"), sealed("toner")]
  expect can_settle(sold, items, [:refunded, :refunded])
  expect can_settle(sold, items, [:exchanged, none])
  expect not can_settle(sold, items, [:refunded, none])
  expect not can_settle(sold, items, [:exchanged, :refunded])
}

test "a gift that qualifies whatever is refunded needs no tally" {
  sold = sale("A", 0, [one("cream", 40), one("soap", 10)], gifts: [gift("tote", 40)])
  expect tie_up(sold, [sealed("soap")]).0.by_unit.is_empty()
}

test "a gift needs no tally if too few items could be refunded to cost it" {
  sold = sale("A", 0, [one("cream", 40, 3)], gifts: [gift("tote", 80)])
  expect tie_up(sold, [sealed("cream"), opened("cream")]).0.by_unit.is_empty()
  expect tie_up(sold, [sealed("cream"), sealed("cream")]).0.by_unit.size == 3
}

test "refunds share what a gift leaves room for" {
  sold = sale("A", 0, [one("cream", 40, 2)], gifts: [gift("tote", 40)])
  items = [sealed("cream"), sealed("cream"), sealed("tote")]
  expect can_settle(sold, items, [:refunded, :exchanged, none])
  expect can_settle(sold, items, [:refunded, :refunded, :given_back])
  expect not can_settle(sold, items, [:refunded, :refunded, none])
}
