// Finds the most favorable plan for a whole visit.
//
// Items compete for units, and the refunds that a gift leaves room for are a knapsack, so choosing
// item by item can shortchange the customer. A sweep settles one candidate at a time, and keeps the
// best route to each position that could still beat the best plan so far. Narrow sweeps find a good
// plan quickly, and they widen until one has had room for every such route, so the answer is exact.
// A pile that no set or gift ties to anything needs no sweep.
import ./matching
import ./piles { Candidate, Choice, Pile, Taken }
import ./plan { Case, Match, Plan }
import ./score { Score }
import ./ties { Tallies, Ties }

// The tied piles come first, and only they have ceilings.
type Puzzle { piles: List<Pile>, ceilings: List<List<List<Score>>>, ties: Ties }

// All that the choices so far mean for those to come.
type Position { taken: Taken, tallies: Tallies }

// A candidate, by its place in the puzzle.
type Step { pile: Size, candidate: Size }

// Routes share their earlier picks. `hope` is the most that a route could score in the end.
type Route { score: Score = Score {}, hope: Score = Score {}, last: Frozen<Pick>? = none }
type Pick { step: Step, choice: Choice, before: Frozen<Pick>? }

pub fn best_plan(case: Case) -> Plan {
  puzzle = Puzzle.new(case)
  var best = Route {}, width: Size = 1
  while not puzzle.sweep(width, edit best) { width *= 8 }
  puzzle.plan_of(best, case.visit.items.size)
}

fn Puzzle.new(case: Case) -> Puzzle {
  var by_product = piles.sort_items(case.visit.items), found_ties = Ties.new(), order = Set<Text>()
  for receipt, bought in case.history.purchases {
    var candidates = piles.candidates_in(case, receipt, by_product)
    found_ties.add_gifts(bought, by_product, edit candidates)
    found_ties.add_sets(bought, case.policy.broken_set, edit candidates)

    // Any order gives the same score. This one settles a purchase's tied products together, so that
    // few tallies are open at once, and starts with its gifts, which are listed last.
    for candidate in reverse candidates {
      if found_ties.by_unit.has(candidate.id) { order.add(candidate.unit.product) }
    }

    for candidate in take candidates {
      edit pile = by_product.get(candidate.unit.product) else panic("a candidate has a pile")
      pile.candidates.push(candidate)
    }
  }

  tied_count = order.size
  order.extend(by_product.keys())
  ordered = order.map(product => by_product.swap_remove(product) else panic("a product has a pile"))
  ceilings = ordered[..tied_count].map(pile => pile.ceilings())
  Puzzle { ceilings, piles: ordered, ties: found_ties }
}

// Tries to improve on `best`, with at most `width` routes at a time. Returns whether that was
// enough.
fn Puzzle.sweep(self, width: Size, edit best: Route) -> Bool {
  var routes: List<(Position, Route)> = [(Position { taken: 0, tallies: @ties.start }, Route {})]
  var had_room = true
  for pile in 0..@ceilings.size {
    var later = Score {}
    for ceilings in @ceilings[pile + 1..] { later = later.plus(ceilings[0][0]) }

    for candidate in 0..@piles[pile].candidates.size {
      routes = @advance(routes, Step { pile, candidate }, later, best.score)
      if routes.size > width {
        routes.sort_with((a, b) => a.1.hope > b.1.hope)
        routes.truncate(width)
        had_room = false
      }
    }
  }

  for (_, route) in routes {
    if route.score > best.score { best = route }
  }

  had_room
}

// Extends each route by each way to settle one candidate. `later` is the most that later piles add.
fn Puzzle.advance(
  self,
  routes: [(Position, Route)],
  step: Step,
  later: Score,
  to_beat: Score,
) -> List<(Position, Route)> {
  pile = @piles[step.pile]
  candidate = pile.candidates[step.candidate]
  ceilings = @ceilings[step.pile][step.candidate + 1]
  tie = @ties.by_unit.get(candidate.id)
  ends_pile = step.candidate + 1 == pile.candidates.size

  var reached = Map<Position, Route>()
  for (position, route) in routes {
    // One past the last choice is none, which leaves the unit with the customer.
    for at in 0..=candidate.choices.size {
      choice = candidate.choices.get(at)
      var next = copy position, total = route.score
      if choice is some(chosen) {
        next.taken = pile.take_one(position.taken, chosen.kind) else continue
        total = total.plus(chosen.gain)
      }

      hope = total.plus(ceilings[next.taken]).plus(later)
      if hope <= to_beat { continue }
      if ends_pile { next.taken = 0 }
      if tie is some(tied) and not next.tallies.settle(tied, candidate.unit, choice) { continue }
      if reached.get(next) is some(rival) and rival.score >= total { continue }
      reached[next] = Route { score: total, hope, last: route.picks_with(step, choice) }
    }
  }

  reached.map((position, route) => (position, route))
}

fn Route.picks_with(self, step: Step, choice: Choice?) -> Frozen<Pick>? {
  chosen = choice else return @last
  Frozen.of(Pick { step, choice: chosen, before: @last })
}

// Among identical items, those that were entered first get the best picks.
fn Puzzle.plan_of(self, route: Route, item_count: Size) -> Plan {
  var picks = List<(Step, Choice)>(), link = route.last
  while link is some(pick) {
    picks.push((pick.step, pick.choice))
    link = pick.before
  }

  picks.reverse()
  for pile in @ceilings.size..@piles.size {
    for candidate, choice in matching.best_choices(@piles[pile]) {
      if choice is some(chosen) { picks.push((Step { pile, candidate }, chosen)) }
    }
  }

  picks.sort_with((a, b) => a.1.gain > b.1.gain)

  var matches: List<Match?> = List.filled(item_count, none)
  for (step, choice) in picks {
    pile = @piles[step.pile]
    item = pile.kinds[choice.kind].positions.first_where(at => matches[at] is none)
      else panic("a route takes no more items than there are")
    matches[item] = Match { unit: pile.candidates[step.candidate].id, outcome: choice.outcome }
  }

  Plan { matches }
}
