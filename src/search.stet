// Finds the most favorable plan for a whole visit.
//
// Items compete for units, and the refunds that a gift leaves room for are a knapsack, so choosing
// item by item can shortchange the customer. A sweep settles one candidate at a time, and keeps the
// best route to each position that could still beat the best plan so far. Narrow sweeps find a good
// plan quickly, and they widen until one has had room for every such route, so the answer is exact.
// A pile that no set or gift ties to anything needs no sweep.
import ./matching
import ./piles { Candidate, Choice, Pile, Taken }
import ./plan { Case, Match, Plan }
import ./score { Score }
import ./ties { Tallies, Ties }

// The tied piles come first. Only they get ceilings, once it's known that there's room for them.
type Puzzle {
  piles: List<Pile>,
  tied_count: Size,
  ties: Ties,
  ceilings: List<List<List<Score>>> = [],
}

// All that the choices so far mean for those to come.
type Position { taken: Taken, tallies: Tallies }

// A candidate, by its place in the puzzle.
type Step { pile: Size, candidate: Size }

// Routes share their earlier picks. `hope` is the most that a route could score in the end.
type Route { score: Score = Score {}, hope: Score = Score {}, last: Frozen<Pick>? = none }
type Pick { step: Step, choice: Choice, before: Frozen<Pick>? }

// Work is counted in simple steps, such as filling one entry of a table, so that the same visit
// always gets the same answer. It's a float because an estimate can be too large for an Int.
pub type Work = F64

// Looking at a purchase, a candidate or a route takes about this many steps.
const work_per_look: Work = 40.0

pub fn best_plan(case: Case) -> Plan {
  puzzle = Puzzle.new(case).with_ceilings()
  puzzle.plan_of(puzzle.widen(Route {}, 1), case.visit.items.size)
}

// The same, or none if it would take more than the budget. The work that's done is taken from that.
pub fn best_plan_within(case: Case, edit budget: Work) -> Plan? {
  claim if result is some(found) {
    if best_plan(case) returns exact { found == exact }
  }

  if budget <= 0.0 { return none }
  bare = Puzzle.new(case)
  budget -= work_per_look
    * F64(case.history.purchases.size + bare.piles.sum(pile => pile.candidates.size))
  setup = bare.work_without_sweeps()
  if setup > budget { return none }

  budget -= setup
  puzzle = bare.with_ceilings()
  puzzle.plan_of(try puzzle.widen_within(Route {}, 1, edit budget), case.visit.items.size)
}

const widening = 8

fn Puzzle.widen(self, best: Route, width: Size) -> Route {
  swept = @sweep(best, width)
  if swept.had_room { swept.best } else { @widen(swept.best, width * widening) }
}

fn Puzzle.widen_within(self, best: Route, width: Size, edit budget: Work) -> Route? {
  claim if result is some(found) {
    if @widen(best, width) returns exact { identical(found, exact) }
  }

  swept = @sweep(best, width)
  work = F64(swept.routes_tried) * (work_per_look + F64(@ties.start.count()))
  budget -= work
  if swept.had_room { return swept.best }
  if work * F64(widening) > budget { return none }
  @widen_within(swept.best, width * widening, edit budget)
}

fn Puzzle.new(case: Case) -> Puzzle {
  var by_product = piles.sort_items(case.visit.items), found_ties = Ties.new(), order = Set<Text>()
  shown = Set.of(case.visit.receipts)
  for receipt, bought in case.history.purchases {
    var candidates = piles.candidates_in(case, receipt, shown.has(receipt), by_product)
    if candidates.is_empty() { continue }
    found_ties.add_gifts(bought, by_product, edit candidates)
    found_ties.add_sets(bought, case.policy.broken_set, edit candidates)

    // Any order gives the same score. This one settles a purchase's tied products together, so that
    // few tallies are open at once, and starts with its gifts, which are listed last.
    for candidate in reverse candidates {
      if found_ties.by_unit.has(candidate.id) { order.add(candidate.unit.product) }
    }

    for candidate in take candidates {
      edit pile = by_product.get(candidate.unit.product) else panic("a candidate has a pile")
      pile.candidates.push(candidate)
    }
  }

  tied_count = order.size
  order.extend(by_product.keys())
  ordered = order.map(product => by_product.swap_remove(product) else panic("a product has a pile"))
  Puzzle { piles: ordered, tied_count, ties: found_ties }
}

fn Puzzle.with_ceilings(take self) -> Puzzle {
  @ceilings = @piles[..@tied_count].map(pile => pile.ceilings())
  self
}

// What it takes to fill the tied piles' ceilings, and to assign the other piles.
fn Puzzle.work_without_sweeps(self) -> Work {
  var total = 0.0
  for at, pile in @piles {
    var ways = 1.0, items = 0.0
    for kind in pile.kinds {
      ways *= F64(kind.positions.size + 1)
      items += F64(kind.positions.size)
    }

    total += F64(pile.candidates.size * pile.kinds.size)
      * (if at < @tied_count { ways } else { items })
  }

  total
}

// A sweep had room if no route that it dropped could have beaten its best.
type Sweep { best: Route, had_room: Bool, routes_tried: Int }

// Tries to improve on `best`, with at most `width` routes at a time.
fn Puzzle.sweep(self, take best: Route, width: Size) -> Sweep {
  var routes: List<(Position, Route)> = [(Position { taken: 0, tallies: @ties.start }, Route {})]
  var best_dropped = Score {}, routes_tried = 0
  for pile in 0..@tied_count {
    var later = Score {}
    for ceilings in @ceilings[pile + 1..] { later = later.plus(ceilings[0][0]) }

    for candidate in 0..@piles[pile].candidates.size {
      routes_tried += routes.size
      routes = @advance(routes, Step { pile, candidate }, later, best.score)
      if routes.size > width {
        routes.sort_with((a, b) => a.1.hope > b.1.hope)
        if routes[width].1.hope > best_dropped { best_dropped = routes[width].1.hope }
        routes.truncate(width)
      }
    }
  }

  for (_, route) in routes {
    if route.score > best.score { best = route }
  }

  Sweep { best, had_room: best.score >= best_dropped, routes_tried }
}

// Extends each route by each way to settle one candidate. `later` is the most that later piles add.
fn Puzzle.advance(
  self,
  routes: [(Position, Route)],
  step: Step,
  later: Score,
  to_beat: Score,
) -> List<(Position, Route)> {
  pile = @piles[step.pile]
  candidate = pile.candidates[step.candidate]
  ceilings = @ceilings[step.pile][step.candidate + 1]
  tie = @ties.by_unit.get(candidate.id)
  ends_pile = step.candidate + 1 == pile.candidates.size

  var reached = Map<Position, Route>()
  for (position, route) in routes {
    // One past the last choice is none, which leaves the unit with the customer.
    for at in 0..=candidate.choices.size {
      choice = candidate.choices.get(at)
      var taken = position.taken, total = route.score
      if choice is some(chosen) {
        taken = pile.take_one(position.taken, chosen.kind) else continue
        total = total.plus(chosen.gain)
      }

      hope = total.plus(ceilings[taken]).plus(later)
      if hope <= to_beat { continue }
      var next = Position { ..position, taken: if ends_pile { 0 } else { taken } }
      if tie is some(tied) and not next.tallies.settle(tied, candidate.unit, choice) { continue }
      if reached.get(next) is some(rival) and rival.score >= total { continue }
      reached[next] = Route { score: total, hope, last: route.picks_with(step, choice) }
    }
  }

  reached.map((position, route) => (position, route))
}

fn Route.picks_with(self, step: Step, choice: Choice?) -> Frozen<Pick>? {
  chosen = choice else return @last
  Frozen.of(Pick { step, choice: chosen, before: @last })
}

// Among identical items, those that were entered first get the best picks.
fn Puzzle.plan_of(self, route: Route, item_count: Size) -> Plan {
  var picks = List<(Step, Choice)>(), link = route.last
  while link is some(pick) {
    picks.push((pick.step, pick.choice))
    link = pick.before
  }

  picks.reverse()
  for pile in @tied_count..@piles.size {
    for candidate, choice in matching.best_choices(@piles[pile]) {
      if choice is some(chosen) { picks.push((Step { pile, candidate }, chosen)) }
    }
  }

  picks.sort_with((a, b) => a.1.gain > b.1.gain)

  var matches: List<Match?> = List.filled(item_count, none)
  var waiting = @piles.map(pile => pile.kinds.map(kind => kind.positions.reversed()))
  for (step, choice) in picks {
    item =
      waiting[step.pile][choice.kind].pop() else panic("a route takes no more items than there are")
    matches[item] = Match {
      unit: @piles[step.pile].candidates[step.candidate].id,
      outcome: choice.outcome,
    }
  }

  Plan { matches }
}
