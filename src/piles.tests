import ./policy { Policy }
import ./samples { faulty, history_of, one, opened, sale, sealed, visit_with }

fn pile_of_creams(items: [Item]) -> Pile {
  past = history_of([
    sale("old", 200, [one("cream", 30)]),
    sale("new", 5, [one("soap", 9), one("cream", 50)]),
    sale("future", -1, [one("cream", 70)]),
  ])
  visit = visit_with(items, ["new"])
  case = Case { policy: Policy {}, history: past, visit }
  piles = sort_items(items)
  pile = piles.get("cream") else panic("there's a cream")
  var spent = 0.0
  Pile {
    ..pile,
    candidates: past.purchases.keys()
      .flat_map(receipt => candidates_in(case, receipt, receipt == "new", piles, edit spent)),
  }
}

test "identical items are one kind" {
  pile = pile_of_creams([sealed("cream"), opened("cream"), sealed("toner"), sealed("cream")])
  expect pile.kinds.map(kind => kind.positions) == [[0, 3], [1]]
}

test "only a unit that could earn something is a candidate" {
  expect pile_of_creams([sealed("cream")]).candidates.map(found => found.id.receipt) == ["new"]
  expect pile_of_creams([faulty("cream")]).candidates.map(found => found.id.receipt)
    == ["old", "new"]
}

fn ceiling_for(items: [Item]) -> Score {
  pile = pile_of_creams(items)
  pile.ceiling(pile.ceilings(), 0, 0)
}

test "a ceiling uses each item and each unit once" {
  expect ceiling_for([faulty("cream")]).refunded == 50
  expect ceiling_for([sealed("cream"), sealed("cream")]).refunded == 50
  expect ceiling_for([faulty("cream"), sealed("cream")]).refunded == 80
}
