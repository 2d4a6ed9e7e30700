import random
import ./plan { Case }
import ./samples { history_of }
import ./worlds

test "the swaps gain as much as a table of every way to take the items" {
  set_time_limit(120s)
  var rng = random.new(each(0..300))
  past = history_of(worlds.any_sales(edit rng, 12))
  var visit = worlds.any_visit(edit rng, past, 14)
  for edit item in visit.items { item.product = "toner" }

  case = Case { policy: worlds.any_policy(edit rng), history: past, visit }
  by_product = piles.sort_items(visit.items)
  var spent = 0.0
  candidates = past.purchases.keys().flat_map(
    receipt => piles.candidates_in(
      case,
      receipt,
      visit.receipts.has(receipt),
      by_product,
      edit spent,
    )
  )
  pile = Pile { ..by_product["toner"], candidates }

  var found = Matching.new(pile)
  while found.improve(pile, edit spent) {}

  var total = Score {}, taken: piles.Taken = 0
  for choice in found.chosen {
    chosen = choice else continue
    total = total.plus(chosen.gain)
    taken = pile.take_one(taken, chosen.kind) else panic("no item is used twice")
  }

  expect total == pile.ceiling(pile.ceilings(), 0, 0)
}
