// Finds the most favorable plan for a whole visit.
//
// Items compete for units, and the refunds that a gift leaves room for are a knapsack, so choosing
// item by item can shortchange the customer. A sweep settles one candidate at a time, and keeps the
// best route to each position that could still beat the best plan so far. Narrow sweeps find a good
// plan quickly, and they widen until one has had room for every such route, so the answer is exact.
// A pile that no set or gift ties to anything needs no sweep.
//
// The worst case is exponential, so the search goes a step at a time, and counts its work.
import ./matching { Matching }
import ./piles { Ceilings, Choice, Pile, Taken }
import ./plan { Case, Match, Plan }
import ./score { Score }
import ./ties { Tallies, Ties }
import ./work { LongNames, TooHard, Work, max_bytes, max_work }

// The tied piles come first. Only they get ceilings, once it's known that there's room for them.
type Puzzle {
  piles: List<Pile>,
  tied_count: Size,
  ties: Ties,
  names: LongNames,
  bytes_left: F64,
  ceilings: List<Ceilings> = [],
  later: List<Score> = [],  // The most that the tied piles after each one can add.
}

// All that the choices so far mean for those to come.
type Position { taken: Taken, tallies: Tallies }

// A candidate, by its place in the puzzle.
type Step { pile: Size, candidate: Size }

// Routes share their earlier picks. `hope` is the most that a route could score in the end.
type Route { score: Score = Score {}, hope: Score = Score {}, last: Frozen<Pick>? = none }
type Pick { step: Step, choice: Choice, before: Frozen<Pick>? }

// `spent` includes what the plan will take to check, explain and record.
pub data Found { plan: Plan, spent: Work }

pub fn run(case: Case) -> Found fails TooHard {
  finish(Search.new(case) else fail TooHard {}, case)
}

pub fn best_plan(case: Case) -> Plan fails TooHard { run(case).plan }

// The same for claims. It's none if the search fails, panics or never ends, so a claim that it's
// `some` rules all of those out, which one about the call's result wouldn't.
pub spec fn plan_if_found(case: Case) -> Plan? {
  if best_plan(case) returns best { return best }
  none
}

// The same, or none if it's too hard or would take more than the budget. The work that's done is
// taken from that.
pub fn best_plan_within(case: Case, edit budget: Work) -> Plan? {
  claim if result is some(found) { plan_if_found(case) == found }

  var search = Search.new(case) else {
    budget -= work_to_size_up(case)
    return none
  }

  found: Plan? = (finish_within(edit search, case, budget).plan) catch _ { none }
  budget -= search.spent
  found
}

// Whether the search would take the same steps for two visits, whose items only differ in the
// conditions of products that each has just one of.
pub fn are_same_puzzle(a: Case, b: Case, edit budget: Work) -> Bool {
  var spent = 0.0
  puzzles = (Puzzle.new(a, edit spent), Puzzle.new(b, edit spent))
  budget -= spent
  (some(one), some(other)) = puzzles else return puzzles is (none, none)
  one.ties == other.ties
    and every at, pile in one.piles { pile.candidates == other.piles[at].candidates }
}

fn finish(take search: Search, case: Case) -> Found fails TooHard {
  while not search.is_done() { search.step() }
  search.found(case)
}

// It takes the same steps, so if it succeeds, the visit isn't too hard.
fn finish_within(edit search: Search, case: Case, budget: Work) -> Found fails TooHard {
  // Without `returns _`, this would leave it open that `finish` panics or never ends.
  claim if succeeds {
    finish(old search, case) returns _ and identical(finish(old search, case), result)
  }

  spec var steps = 0
  while not search.is_done() {
    invariant steps >= 0 and finish.given(old search, case).reaches(steps)
    invariant identical(search, finish.given(old search, case).after(steps).search)

    if search.spent + search.work_ahead() > budget { fail TooHard {} }
    search.step()
    spec steps += 1
  }

  search.found(case)
}

// `picks` has the choices for the untied piles that are settled.
type Search {
  puzzle: Puzzle,
  spent: Work,
  stage: Stage = :filling,
  best: Route = Route {},
  picks: List<(Step, Choice)> = [],
}

type Stage = filling | sweeping(Sweep) | matching(Size, Matching) | done

// A sweep tries to improve on the best plan, with at most `width` routes at a time.
type Sweep {
  width: Size,
  routes: List<(Position, Route)>,
  next: Step = Step { pile: 0, candidate: 0 },
  best_dropped: Score = Score {},
  spent_before: Work,
  expected: Work,  // A guess, from the sweep before.
}

const widening = 8

fn Search.new(case: Case) -> Search? {
  var spent = 0.0
  puzzle = try Puzzle.new(case, edit spent)
  Search { puzzle, spent }
}

fn Search.is_done(self) -> Bool { @stage is :done }

// A guess at what's left of this stage, so that a budget isn't wasted on one that it can't cover.
fn Search.work_ahead(self) -> Work {
  match @stage {
    :filling => @puzzle.work_for_ceilings()
    :sweeping(sweep) => max(sweep.spent_before + sweep.expected - @spent, 0.0)
    :matching(_, _) | :done => 0.0
  }
}

fn Search.step(edit self) fails TooHard {
  match replace(edit @stage, :done) {
    :filling => @fill_ceilings()
    :sweeping(sweep) => @continue_sweep(sweep)
    :matching(pile, matching) => @continue_matching(pile, matching)
    :done => {}
  }

  if @spent > max_work { fail TooHard {} }
}

fn Search.fill_ceilings(edit self) fails TooHard {
  needed = @puzzle.work_for_ceilings()
  @puzzle.bytes_left -= @puzzle.piles[..@puzzle.tied_count].sum(pile => pile.bytes_for_ceilings())
  if @spent + needed > max_work or @puzzle.bytes_left < 0.0 { fail TooHard {} }

  @spent += needed
  @puzzle.fill_ceilings()
  if @puzzle.tied_count > 0 { @start_sweep(1, 0.0) } else { @start_matching(0) }
}

fn Search.start_sweep(edit self, width: Size, expected: Work) {
  start = Position { taken: 0, tallies: @puzzle.ties.start }
  @stage = :sweeping(Sweep { width, routes: [(start, Route {})], spent_before: @spent, expected })
}

fn Search.continue_sweep(edit self, take sweep: Sweep) fails TooHard {
  sweep.advance(@puzzle, @best.score, edit @spent)
  if sweep.next.pile < @puzzle.tied_count {
    @stage = :sweeping(sweep)
    return
  }

  for (_, route) in sweep.routes {
    if route.score > @best.score { @best = route }
  }

  // The sweep had room if no route that it dropped could have beaten the best.
  if @best.score >= sweep.best_dropped {
    @start_matching(@puzzle.tied_count)
  } else {
    @start_sweep(sweep.width * widening, work.of(widening, @spent - sweep.spent_before))
  }
}

fn Search.start_matching(edit self, pile: Size) {
  @stage = if @puzzle.piles.get(pile) is some(next) {
    :matching(pile, Matching.new(next))
  } else {
    :done
  }
}

fn Search.continue_matching(edit self, pile: Size, take matching: Matching) {
  if matching.improve(@puzzle.piles[pile], edit @spent) {
    @stage = :matching(pile, matching)
    return
  }

  for candidate, choice in matching.chosen {
    if choice is some(chosen) { @picks.push((Step { pile, candidate }, chosen)) }
  }

  @start_matching(pile + 1)
}

// What it takes to tell whether a visit is too large to start on.
fn work_to_size_up(case: Case) -> Work {
  work.of(case.visit.items.size, 800.0)
    + work.of(case.visit.receipts.size + case.history.purchases.size, 80.0)
}

// It's none if the visit is so large that just sorting it into piles could fill memory.
fn Puzzle.new(case: Case, edit spent: Work) -> Puzzle? {
  spent += work_to_size_up(case)
  names = LongNames.of(case)
  bytes_left = max_bytes - names.bytes()
  if bytes_left < 0.0 or work.to_check(case) > max_work { return none }

  var by_product = piles.sort_items(case.visit.items), found_ties = Ties.new(), order = Set<Text>()
  shown = Set.of(case.visit.receipts)
  for receipt, bought in case.history.purchases {
    var candidates = piles.candidates_in(case, receipt, shown.has(receipt), by_product, edit spent)
    if candidates.is_empty() { continue }
    spent += work.of(candidates.size, 800.0) + work.of(bought.units.size, 30.0)
    found_ties.add_gifts(bought, by_product, edit candidates)
    found_ties.add_sets(bought, case.policy.broken_set, edit candidates)

    // Any order gives the same score. This one settles a purchase's tied products together, so that
    // few tallies are open at once, and starts with its gifts, which are listed last.
    for candidate in reverse candidates {
      if found_ties.by_unit.has(candidate.id) { order.add(candidate.unit.product) }
    }

    for candidate in take candidates {
      edit pile = by_product.get(candidate.unit.product) else panic("a candidate has a pile")
      pile.candidates.push(candidate)
    }
  }

  tied_count = order.size
  order.extend(by_product.keys())
  ordered = order.map(product => by_product.swap_remove(product) else panic("a product has a pile"))
  Puzzle { piles: ordered, tied_count, ties: found_ties, names, bytes_left }
}

fn Puzzle.work_for_ceilings(self) -> Work {
  @piles[..@tied_count].sum(pile => pile.work_for_ceilings())
}

fn Puzzle.fill_ceilings(edit self) {
  @ceilings = @piles[..@tied_count].map(pile => pile.ceilings())
  @later = List.filled(@tied_count, Score {})
  for at in reverse 1..@tied_count {
    @later[at - 1] = @later[at].plus(@piles[at].ceiling(@ceilings[at], 0, 0))
  }
}

// Settles the next candidate, and keeps the routes with the most hope.
fn Sweep.advance(edit self, puzzle: Puzzle, to_beat: Score, edit spent: Work) fails TooHard {
  @routes = puzzle.extend(@routes, @next, to_beat, edit spent)

  // Each route costs more once they outgrow the processor's cache.
  spent += 200.0 + work.of(@routes.size, 280.0) * max(F64(@routes.size + 1).log2() - 10.0, 0.0)
  if @routes.size > @width {
    @routes.sort_with((a, b) => a.1.hope > b.1.hope)
    if @routes[@width].1.hope > @best_dropped { @best_dropped = @routes[@width].1.hope }
    @routes.truncate(@width)
  }

  @next.candidate += 1
  if @next.candidate == puzzle.piles[@next.pile].candidates.size {
    @next = Step { pile: @next.pile + 1, candidate: 0 }
  }
}

// Extends each route by each way to settle one candidate.
fn Puzzle.extend(
  self,
  routes: [(Position, Route)],
  step: Step,
  to_beat: Score,
  edit spent: Work,
) -> List<(Position, Route)> fails TooHard {
  pile = @piles[step.pile]
  candidate = pile.candidates[step.candidate]
  tie = @ties.by_unit.get(candidate.id)
  ends_pile = step.candidate + 1 == pile.candidates.size
  if routes.is_empty() { return [] }
  costs = StepCosts.of(routes, candidate.choices.size, @bytes_left)
  spent += costs.weighing

  var reached = Map<Position, Route>()
  for (position, route) in routes {
    // One past the last choice is none, which leaves the unit with the customer.
    for at in 0..=candidate.choices.size {
      choice = candidate.choices.get(at)
      var taken = position.taken, total = route.score
      if choice is some(chosen) {
        taken = pile.take_one(position.taken, chosen.kind) else continue
        total = total.plus(chosen.gain)
      }

      ceiling = pile.ceiling(@ceilings[step.pile], step.candidate + 1, taken)
      hope = total.plus(ceiling).plus(@later[step.pile])
      if hope <= to_beat { continue }

      spent += costs.to_look_up(reached.size)
      var next = Position { ..position, taken: if ends_pile { 0 } else { taken } }
      if tie is some(tied) and not next.tallies.settle(tied, candidate.unit, choice) { continue }

      edit rival = reached.get_or_insert(next, Route {})
      if rival.hope >= hope { continue }
      rival = Route { score: total, hope, last: route.picks_with(step, choice) }
      if F64(reached.size) > costs.room { fail TooHard {} }
    }
  }

  spent += costs.to_index(reached.size)
  reached.into_list()
}

// The work of extending some routes by one candidate, and how many more routes memory has room for.
data StepCosts { weighing: Work, comparing: Work, hashing: Work, indexing: Work, room: F64 }

// Every route has the same tallies open, so the first stands for them all.
fn StepCosts.of(routes: [(Position, Route)], choices: Size, bytes_left: F64) -> StepCosts {
  tallies = routes[0].0.tallies
  count = tallies.count()
  open = tallies.open_count()
  StepCosts {
    weighing: work.of(routes.size * (choices + 1), 10.0 + F64(choices)),
    comparing: 80.0 + work.of(count, 3.0),
    hashing: 80.0 + work.of(count, 25.0) + work.of(open, 50.0),
    indexing: work.of(count, 40.0) + work.of(open, 120.0),
    room: bytes_left / (800.0 + F64(count) * 32.0) - F64(routes.size),
  }
}

// A Map with no more than this many keys compares them one by one. Past that, it indexes those that
// it has, and hashes each that it's asked for.
const max_unindexed = 8

fn StepCosts.to_look_up(self, reached: Size) -> Work {
  if reached > max_unindexed { @hashing } else { @comparing }
}

fn StepCosts.to_index(self, reached: Size) -> Work {
  if reached > max_unindexed { @indexing } else { 0.0 }
}

fn Route.picks_with(self, step: Step, choice: Choice?) -> Frozen<Pick>? {
  chosen = choice else return @last
  Frozen.of(Pick { step, choice: chosen, before: @last })
}

// Among identical items, those that were entered first get the best picks.
fn Search.found(self, case: Case) -> Found fails TooHard {
  var picks = List<(Step, Choice)>(), link = @best.last
  while link is some(pick) {
    picks.push((pick.step, pick.choice))
    link = pick.before
  }

  picks.reverse()
  picks.extend(@picks)
  picks.sort_with((a, b) => a.1.gain > b.1.gain)

  var matches: List<Match?> = List.filled(case.visit.items.size, none)
  var waiting = @puzzle.piles.map(pile => pile.kinds.map(kind => kind.positions.reversed()))
  for (step, choice) in picks {
    item =
      waiting[step.pile][choice.kind].pop() else panic("a route takes no more items than there are")
    matches[item] = Match {
      unit: @puzzle.piles[step.pile].candidates[step.candidate].id,
      outcome: choice.outcome,
    }
  }

  found = Plan { matches }
  spent = @spent + work.after_search(case, found, @puzzle.names)
  if spent > max_work { fail TooHard {} }
  Found { plan: found, spent }
}
