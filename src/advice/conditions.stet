// Finds the conditions in which a suggestion's products may come. That the policy would take an
// opened one isn't enough, since it may then be matched to some other purchase, or make the visit
// too hard. So each mix of conditions is tried, and a product that's in doubt has to be sealed.
import ../plan { Case, Plan, Visit }
import ../policy { Condition, Item, Name, Remedy }
import ../search
import ../work { Work }
import ./extras { Extra, in_one_order, with_extras }
import ./home { Home }
import ./suggestions { Suggestion }
import ./trials { count_reaching }

// Each item's suggestions, with their conditions filled in.
pub fn add_to(
  take by_item: List<List<Suggestion>>,
  home: Home,
  plan: Plan,
  budget: Work,
) -> List<List<Suggestion>> {
  listed = find_all(by_item, home, plan, budget)
  for at, edit suggestions in by_item {
    for edit suggestion in suggestions {
      suggestion.conditions = listed[Telling.of(suggestion, home.case.visit.items[at])]
    }
  }

  by_item
}

// The conditions that a suggestion lists, by product.
type Listed = Map<Name, List<Condition>>

// Identical items that were told the same thing, in any order, are given the same conditions.
data Telling { item: Item, bring: List<Extra>, remedy: Remedy }

fn Telling.of(suggestion: Suggestion, item: Item) -> Telling {
  Telling { item, bring: in_one_order(suggestion.bring), remedy: suggestion.remedy }
}

fn find_all(
  by_item: [List<Suggestion>],
  home: Home,
  plan: Plan,
  budget: Work,
) -> Map<Telling, Listed> {
  var told = Map<Telling, (List<Extra>, List<Size>)>()
  for at, suggestions in by_item {
    for suggestion in suggestions {
      telling = Telling.of(suggestion, home.case.visit.items[at])
      told.get_or_insert(telling, (suggestion.bring, [])).1.push(at)
    }
  }

  var mixer = Mixer.new(home.case, budget), listed = Map<Telling, Listed>()
  for telling, (bring, positions) in told {
    Telling { item, remedy, .. } = telling
    wanted = count_reaching(home.case, plan, positions[0], remedy) + positions.size
    for_all = home.with_more(copy bring, bring, positions.size - 1)
    listed[telling] = mixer.conditions_for(Promise { item, remedy, bring, wanted, for_all })
  }

  listed
}

// A suggestion that was made to some identical items. `wanted` counts those, and the ones that have
// the remedy already. If each needs its own copy of the products, they bring `for_all`.
data Promise { item: Item, remedy: Remedy, bring: List<Extra>, wanted: Int, for_all: List<Extra> }

// These extras are brought for this remedy, and the `unsealed` products may come in any condition
// that the policy would take.
data Trial { bring: List<Extra>, remedy: Remedy, unsealed: List<Name> }

// How many of each item on the counter reach a remedy. An item is left out if none does.
type Counts = Map<Item, Int>

// Items from one purchase get the same suggestions, so what was tried is kept.
type Mixer { case: Case, budget: Work, tried: Map<Trial, Counts> }

// A trial with more mixes than this is given up at once, which leaves the budget for others.
const max_mixes = 512

fn Mixer.new(case: Case, budget: Work) -> Mixer { Mixer { case, budget, tried: Map() } }

// The conditions for each product that the promise asks for.
fn Mixer.conditions_for(edit self, promise: Promise) -> Listed {
  var listed = takeable(@case, promise.bring, promise.remedy)
  var unsealed = listed.filter((_, conditions) => conditions.size > 1).keys()
  if not unsealed.is_empty() and not @keeps(promise, unsealed) {
    for product in replace(edit unsealed, []) {
      if @budget > 0.0 and @keeps(promise, copy unsealed + [product]) {
        unsealed.push(product)
      } else {
        listed[product] = [:sealed]
      }
    }
  }

  listed
}

// The conditions in which the policy would take each product. A gift is only taken back in those
// that it would refund.
fn takeable(case: Case, bring: [Extra], remedy: Remedy) -> Listed {
  var listed = Map<Name, List<Condition>>()
  for extra in bring {
    product = extra.product() else continue
    needed: Remedy = if extra is :gift(_) { :refund } else { remedy }
    listed.get_or_insert(product, Condition.all.list())
      .retain(condition => not needed.beats(case.policy.best_when(condition)))
  }

  listed
}

// Whether the promise is kept as well in every mix as it is when everything is sealed.
fn Mixer.keeps(edit self, promise: Promise, unsealed: [Name]) -> Bool {
  for bring in [promise.bring, promise.for_all] {
    trial = Trial { bring, remedy: promise.remedy, unsealed: copy unsealed }
    if_sealed = @fewest(Trial { ..trial, unsealed: [] }, promise.item) else return false
    at_worst = @fewest(trial, promise.item) else return false
    if at_worst < min(if_sealed, promise.wanted) { return false }
  }

  true
}

// The fewest such items that reach the remedy in any mix. It's none if none does, or if not every
// mix could be tried.
fn Mixer.fewest(edit self, trial: Trial, item: Item) -> Int? {
  if not work.afford(edit @budget, work.of(trial.bring.size, 300.0)) { return none }
  if not @tried.has(trial) {
    counts = @try_each_mix(trial) else Map()
    @tried[trial] = counts
  }

  @tried[trial].get(item)
}

fn Mixer.try_each_mix(edit self, trial: Trial) -> Counts? {
  mixes = try @mixes_that_matter(trial)
  var least: Counts? = none
  for number in 0..mixes.count {
    if @budget <= 0.0 { return none }
    next = Case { ..@case, visit: @visit_with(trial, mixes.items(number)) }
    counts =
      counts_in(@case.visit.items, try search.best_plan_within(next, edit @budget), trial.remedy)
    if edit least is some(so_far) {
      for item, edit count in so_far { count = min(count, counts.get(item) else 0) }
    } else {
      least = counts
    }
  }

  least
}

fn counts_in(items: [Item], plan: Plan, remedy: Remedy) -> Counts {
  var counts = Map<Item, Int>()
  for at, item in items {
    if not remedy.beats(plan.remedy(at)) { counts.increment(item) }
  }

  counts
}

// A large set has far too many mixes to try. But take the products that have only one item in the
// visit. A worse condition only removes choices for those, so if the search has the same puzzle
// when they're all at their worst as when they're sealed, it has that puzzle for any mix of them.
fn Mixer.mixes_that_matter(edit self, trial: Trial) -> Mixes? {
  @budget -= work.of(@case.visit.items.size, 100.0) + work.of(trial.bring.size, 1500.0)
  on_counter = Set.of(@case.visit.items.map(item => item.product))
  unsealed = Set.of(trial.unsealed)
  var copies = Map<Name, Int>()
  for product in trial.bring.filter_map(extra => extra.product()) { copies.increment(product) }

  var all = Mixes {}, at_best = Mixes {}, at_worst = Mixes {}
  for product, taken in takeable(@case, trial.bring, trial.remedy) {
    conditions: List<Condition> = if unsealed.has(product) { taken } else { [:sealed] }
    ways = try ways_to_bring(product, copies[product], conditions, edit @budget)
    all.add(ways)
    if copies[product] == 1 and not on_counter.has(product) {
      worst = conditions.min_by(condition => Int(@case.policy.best_when(condition))) else :sealed
      at_best.add([[unwanted(product, :sealed)]])
      at_worst.add([[unwanted(product, worst)]])
    } else {
      at_best.add(ways)
      at_worst.add(ways)
    }
  }

  if at_best.count > max_mixes { return none }
  if at_best.count < all.count and @are_alike(trial, at_best, at_worst) { return at_best }
  if all.count > max_mixes { none } else { all }
}

fn Mixer.are_alike(edit self, trial: Trial, a: Mixes, b: Mixes) -> Bool {
  for number in 0..a.count {
    if @budget <= 0.0 { return false }
    one = Case { ..@case, visit: @visit_with(trial, a.items(number)) }
    other = Case { ..@case, visit: @visit_with(trial, b.items(number)) }
    if not search.are_same_puzzle(one, other, edit @budget) { return false }
  }

  true
}

fn Mixer.visit_with(self, trial: Trial, items: [Item]) -> Visit {
  Visit { ..with_extras(@case.visit, trial.bring), items: @case.visit.items + items }
}

// A mix has one way to bring each product. The count stops just past the most that are tried.
type Mixes { ways: List<List<List<Item>>> = [], count: Int = 1 }

fn Mixes.add(edit self, ways: [List<Item>]) {
  @ways.push(ways)
  @count = min(@count * ways.size, max_mixes + 1)
}

fn Mixes.items(self, number: Int) -> List<Item> {
  var items = List<Item>(), rest = number
  for ways in @ways {
    items.extend(ways[rest % ways.size])
    rest /= ways.size
  }

  items
}

// Identical items are one kind to the search, so all that matters is how many come in each
// condition, and which conditions are entered first. Returns none if that's too much to list.
fn ways_to_bring(
  product: Name,
  count: Int,
  conditions: [Condition],
  edit budget: Work,
) -> List<List<Item>>? {
  if count == 0 { return [[]] }
  var ways = List<List<Item>>()
  for first in conditions {
    others = conditions.filter(other => other != first)
    for run in (if others.is_empty() { count } else { 1 })..=count {
      for rest in try ways_to_bring(product, count - run, others, edit budget) {
        if ways.size == max_mixes or not work.afford(edit budget, work.of(count, 100.0)) {
          return none
        }

        ways.push(List.filled(run, unwanted(product, first)) + rest)
      }
    }
  }

  ways
}

fn unwanted(product: Name, condition: Condition) -> Item {
  Item { product, condition, reason: :unwanted }
}
