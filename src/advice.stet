// Finds what else a customer could bring for a better remedy. Each suggestion is tried by deciding
// the visit again with those things on the counter.
import ./advice/conditions { Mixer, Promise }
import ./advice/extras { Extra, Things, has_enough, in_one_order, is_part_of, with_extras }
import ./advice/home { Home }
import ./advice/leads
import ./advice/selections { Goal, Selections }
import ./exchanges { cents_for }
import ./history { UnitId }
import ./plan { Case, Match, Plan }
import ./policy { Condition, Item, Name, Remedy }
import ./purchase { Money }
import ./search
import ./work { Work }

// Bringing all of these earns the remedy, with each product in any of its conditions.
pub data Suggestion {
  bring: List<Extra>,
  remedy: Remedy,
  conditions: Map<Name, List<Condition>> = Map(),
  lowers_value: LoweredValue? = none,
}

// What all the items on the counter are worth now, and once a suggestion is followed with its
// products sealed. What's brought isn't counted.
pub data LoweredValue { from: Money, to: Money }

// The suggestions for each item, any one of which is enough. If some of it was too much work, then
// one may be missing, or may ask for more than it needs.
pub data Advice { suggestions: List<List<Suggestion>>, is_cut_short: Bool }

// Each sort of trial has its own budget, so that the hard ones can't crowd the plain ones out. So
// do listing the leads, the upkeep of following them, and going through selections.
data Budgets { receipts: Work, products: Work, spares: Work, upkeep: Work, selections: Work }

// Items from one purchase ask the same questions, so the plans that were tried are kept. A trial
// that was given up has none.
type Adviser {
  case: Case,
  plan: read Plan,
  home: Home,
  budgets: Budgets,
  tried: Map<List<Extra>, Plan?>,
  essentials: Map<(Goal, List<Extra>), Things?>,
  found: List<List<Suggestion>>,
  asked: Set<(Size, List<Extra>)>,  // What each item was told to bring, in one order.
}
  claim every extras, entry in @tried {
    if entry is some(plan) {
      plan_with(@case, extras) returns _
        and plan_with(@case, extras) returns exact
        and plan == exact
    }
  }
  claim every method { identical(@case, old @case) and identical(@plan, old @plan) }

// Whether the search gives the remedy to more items like this one once the extras are brought.
pub spec fn works(case: Case, plan: Plan, at: Int, suggestion: Suggestion) -> Bool {
  item = case.visit.items.get(at) else return false
  Suggestion { bring, remedy, .. } = suggestion
  plan_with(case, bring) returns _
    and plan_with(case, bring) returns next
    and count_with(case.visit.items, next.matches, item, remedy)
      > count_with(case.visit.items, plan.matches, item, remedy)
}

// How many items like this one get at least the remedy.
pub spec fn count_with(items: [Item], matches: [Match?], item: Item, remedy: Remedy) -> Int {
  range_list(0, items.size).count(at => has_remedy(items, matches, item, remedy, at))
}

pub spec fn has_remedy(
  items: [Item],
  matches: [Match?],
  item: Item,
  remedy: Remedy,
  at: Int,
) -> Bool {
  if not (0 <= at < items.size and at < matches.size and items[at] == item) { return false }
  match remedy {
    :refund => matches[at]?.outcome == :refunded
    :exchange => matches[at]?.outcome is some(:refunded | :exchanged)
    :nothing => true
  }
}

// Whether there's a warning just if the search gives the same items less once the extras are
// brought, and it has both figures.
pub spec fn is_warning_for(case: Case, plan: Plan, bring: [Extra], warning: LoweredValue?) -> Bool {
  plan_with(case, bring) returns _
    and plan_with(case, bring) returns next
    and tells_of(warning, cents_here(case, plan.matches), cents_here(case, next.matches))
}

pub spec fn tells_of(warning: LoweredValue?, now: Int, then: Int) -> Bool {
  match warning {
    some(lowered) => then < now and lowered.from.units == now and lowered.to.units == then
    none => then >= now
  }
}

pub spec fn cents_here(case: Case, matches: [Match?]) -> Int {
  matches.first_items(case.visit.items.size).sum(entry => cents_for(case.history, entry))
}

spec fn Adviser.is_truthful(self) -> Bool {
  every at, suggestions in @found {
    every suggestion in suggestions {
      works(@case, @plan, at, suggestion)
        and is_warning_for(@case, @plan, suggestion.bring, suggestion.lowers_value)
    }
  }
}

pub fn advise(case: Case, plan: Plan, share: Work) -> Advice {
  claim every at, suggestions in result.suggestions {
    every suggestion in suggestions {
      works(case, plan, at, suggestion)
        and is_warning_for(case, plan, suggestion.bring, suggestion.lowers_value)
    }
  }

  var adviser = Adviser {
    case,
    plan,
    home: Home.new(case),
    budgets: Budgets {
      receipts: share,
      products: share,
      spares: share,
      upkeep: share,
      selections: share / 3.0,
    },
    tried: Map(),
    essentials: Map(),
    found: List.filled(case.visit.items.size, []),
    asked: Set(),
  }

  var for_leads = share / 2.0
  for remedy in Remedy.all.reversed() {
    invariant adviser.is_truthful()

    // The items take turns, so that one doesn't use up what an identical one needs on alternatives.
    var untried = List<List<UnitId>>()
    for at in 0..case.visit.items.size {
      untried.push(leads.find(adviser.home, plan, at, remedy, edit for_leads).reversed())
    }

    while untried.any(ids => not ids.is_empty()) {
      for at in 0..untried.size {
        while untried[at].pop() is some(id) {
          if adviser.suggest(id, at, remedy) { break }
        }
      }
    }
  }

  adviser.add_conditions(share / 2.0)
  is_cut_short = adviser.tried.any((_, entry) => entry is none)
    or for_leads < 0.0
    or adviser.budgets.upkeep < 0.0
    or adviser.budgets.selections < 0.0
  Advice { suggestions: adviser.found, is_cut_short }
}

// Identical items that were told the same thing, in any order, are given the same conditions.
data Telling { item: Item, bring: List<Extra>, remedy: Remedy }

fn Adviser.add_conditions(edit self, budget: Work) {
  claim if (old self).is_truthful() { @is_truthful() }

  listed = @find_conditions(budget)
  for at in 0..@found.size {
    for index in 0..@found[at].size {
      edit suggestion = @found[at][index]
      suggestion.conditions = listed[suggestion.told_to(@case.visit.items[at])]
    }
  }
}

fn Adviser.find_conditions(self, budget: Work) -> Map<Telling, Map<Name, List<Condition>>> {
  var told = Map<Telling, (List<Extra>, List<Size>)>()
  for at, suggestions in @found {
    for suggestion in suggestions {
      told.get_or_insert(suggestion.told_to(@case.visit.items[at]), (suggestion.bring, [])).1
        .push(at)
    }
  }

  var mixer = Mixer.new(@case, budget), listed = Map<Telling, Map<Name, List<Condition>>>()
  for telling, (bring, positions) in told {
    Telling { item, remedy, .. } = telling
    wanted = @count_reaching(@plan, positions[0], remedy) + positions.size
    for_all = @home.with_more(copy bring, bring, positions.size - 1)
    listed[telling] = mixer.conditions_for(Promise { item, remedy, bring, wanted, for_all })
  }

  listed
}

fn Suggestion.told_to(self, item: Item) -> Telling {
  Telling { item, bring: in_one_order(@bring), remedy: @remedy }
}

// Returns whether this unit gave the item a new suggestion.
fn Adviser.suggest(edit self, id: UnitId, at: Size, remedy: Remedy) -> Bool {
  claim if (old self).is_truthful() { @is_truthful() }

  bring = @extras_for(id, at, remedy) else return false
  @budgets.upkeep -= work.of(@found[at].size, 10.0) + work.of(bring.size, 200.0)
  asked = (at, in_one_order(bring))
  if @asked.has(asked) { return false }

  // More may be needed for an identical item's sake, but no item is told both that and less.
  unequal = @found[at].filter(earlier => earlier.bring.size != bring.size)
  @budgets.upkeep -= work.of(unequal.sum(earlier => earlier.bring.size + bring.size), 400.0)
  if unequal.any(earlier => is_part_of(earlier.bring, bring)) { return false }
  @found[at].retain(earlier => earlier.remedy != remedy or not is_part_of(bring, earlier.bring))

  @budgets.upkeep -= work.of(@case.visit.items.size, 60.0)
  @asked.add(asked)
  @found[at].push(Suggestion { bring, remedy, lowers_value: @lowered_by(bring) })
  true
}

fn Adviser.lowered_by(self, bring: [Extra]) -> LoweredValue? {
  claim is_warning_for(@case, @plan, bring, result)

  next = @tried[bring] else panic("a suggestion has been tried")
  from = @value_here(@plan)
  to = @value_here(next)
  if to < from { LoweredValue { from, to } } else { none }
}

// The whole value that a plan gives the items that are on the counter now.
fn Adviser.value_here(self, plan: Plan) -> Money {
  claim result.units == cents_here(@case, plan.matches)

  var total: Money = 0
  for at in 0..@case.visit.items.size { total += @case.value(plan, at) }
  total
}

// The extras that earn the remedy by way of one unit, if any do. They're added in stages, since
// bringing more can make some other use of the item more favorable.
fn Adviser.extras_for(edit self, id: UnitId, at: Size, remedy: Remedy) -> List<Extra>? {
  claim if result is some(bring) { works(@case, @plan, at, Suggestion { bring, remedy }) }
  claim @found == old @found

  looked_at = @case.visit.receipts.size + 2 * @case.purchase(id.receipt).units.size
  if not work.afford(edit @budgets.upkeep, 1000.0 + work.of(looked_at, 4.0)) { return none }

  var extras = List<Extra>()
  for stage in Stage.all {
    // Spares are no use if the extras work already, and are just promised to other items.
    are_spares = stage is :their_spares | :own_spares
    if are_spares and @gain(extras, at, remedy) > 0 { break }

    // A few spares are usually enough, and there may be thousands at home.
    wanted = @wanted_at(stage, id)
    var copies = 1
    loop {
      count = extras.size
      extras = @home.with_more(extras, wanted, copies)
      @budgets.upkeep -= work.of(extras.size + wanted.size, 100.0)
      if @earns(extras, at, remedy) { return @trim(extras, at, remedy) }
      if not are_spares or extras.size == count { break }
      copies *= 2
    }
  }

  // What an earlier stage added may be just what stands in the way.
  if extras.size <= 1 { return none }
  @fewest_of(extras, at, remedy)
}

// Spares are more of the same products. An item that's brought may be matched to a dearer purchase
// of its own, and then this purchase needs a second one.
type Stage = receipt | rest_of_set | gifts | their_spares | own_spares

fn Adviser.wanted_at(self, stage: Stage, id: UnitId) -> List<Extra> {
  match stage {
    :receipt => [:receipt(id.receipt)]
    :rest_of_set => @home.rest_of_set(id).map(product => Extra.piece(product))
    :gifts => @home.other_gifts(id).map(product => Extra.gift(product))
    :their_spares =>
      (@home.rest_of_set(id) + @home.other_gifts(id)).map(product => Extra.spare(product))
    :own_spares => [:spare(@case.unit(id).product)]
  }
}

// Leaves out extras until no smaller selection would do. One at a time is quick, and is usually
// enough.
fn Adviser.trim(edit self, take extras: List<Extra>, at: Size, remedy: Remedy) -> List<Extra> {
  proved require works(@case, @plan, at, Suggestion { bring: extras, remedy })
  claim works(@case, @plan, at, Suggestion { bring: result, remedy })

  loop {
    count = extras.size
    for index in reverse 0..count {
      if @budgets.upkeep < 0.0 { return extras }
      fewer = extras[..index] + extras[index + 1..]
      if @earns(fewer, at, remedy) { extras = fewer }
    }

    if extras.size == count { break }
  }

  // Two may each be needed only because of the other. A pair has had all its selections tried.
  if extras.size <= 2 { return extras }
  @fewest_of(extras, at, remedy) else extras
}

// The smallest selection of the extras that earns the remedy, if any does.
fn Adviser.fewest_of(edit self, extras: [Extra], at: Size, remedy: Remedy) -> List<Extra>? {
  claim if result is some(bring) { works(@case, @plan, at, Suggestion { bring, remedy }) }
  claim @found == old @found

  var choices = Selections.new(extras, try @essentials_in(extras, at, remedy, 1))

  // What every selection has may be promised to identical items, which leaves no unit for this one.
  rivals = @rivals(at, remedy)
  promised = try @count_promised(rivals, choices.smallest(), remedy)
  if promised > 0 {
    _ = try @essentials_in(@home.with_more(extras, extras, rivals.size), at, remedy, promised + 1)
  }

  while choices.next(edit @budgets.selections) is some(selection) {
    @budgets.selections -= work.of(@case.visit.items.size, 20.0)
    if not @tried.has(selection) {
      @tried[selection] = plan_within(@case, selection, edit @budgets.selections)
    }

    if @earns(selection, at, remedy) { return selection }
  }

  none
}

// What a selection of the extras has to have, for so many more items like this one to get the
// remedy.
fn Adviser.essentials_in(
  edit self,
  extras: [Extra],
  at: Size,
  remedy: Remedy,
  more: Size,
) -> Things? {
  cost = work.of(extras.size, 800.0) + work.of(@case.visit.items.size, 20.0)
  if not work.afford(edit @budgets.selections, cost) { return none }

  item = @case.visit.items[at]
  goal = Goal { item, remedy, count: @count_reaching(@plan, at, remedy) + more }
  @essentials.get_or_insert_by((goal, copy extras), () => {
    selections.essentials(
      @case,
      goal,
      @home.units_in_time(item.product),
      extras,
      edit @budgets.selections,
    )
  })
}

// Identical items can trade places, so this asks whether one more of them reaches the remedy than
// were promised it already. Each may need its own copy of a product.
fn Adviser.earns(edit self, extras: [Extra], at: Size, remedy: Remedy) -> Bool {
  claim if result {
    works(@case, @plan, at, Suggestion { bring: extras, remedy })
  }

  gain = @gain(extras, at, remedy)
  if gain <= 0 { return false }

  rivals = @rivals(at, remedy)
  promised = @count_promised(rivals, extras, remedy) else return false
  gain > promised or @gain(@home.with_more(extras, extras, rivals.size), at, remedy) > promised
}

// How many of the rivals were told that the extras would do. It's none if that's too much work.
fn Adviser.count_promised(edit self, rivals: [Size], extras: [Extra], remedy: Remedy) -> Size? {
  asked = rivals.sum(other => @found[other].sum(theirs => 4 + theirs.bring.size))
  if not work.afford(edit @budgets.upkeep, work.of(asked * extras.size, 4.0)) { return none }
  rivals.count(other => @found[other].any(theirs => theirs.is_met_by(extras, remedy)))
}

// The other items that are identical to this one, and don't have the remedy either.
fn Adviser.rivals(self, at: Size, remedy: Remedy) -> List<Size> {
  items = @case.visit.items
  var rivals = List<Size>()
  for other, item in items {
    if other != at and item == items[at] and remedy.beats(@plan.remedy(other)) {
      rivals.push(other)
    }
  }

  rivals
}

// Whether this promises at least the remedy to a customer who brings the extras.
fn Suggestion.is_met_by(self, extras: [Extra], remedy: Remedy) -> Bool {
  if remedy.beats(@remedy) or @bring.size > extras.size { return false }
  if not @bring.all(extra => extras.has(extra)) { return false }
  @bring == extras or has_enough(extras, @bring)
}

// How many more items like this one reach the remedy if the customer brings the extras.
fn Adviser.gain(edit self, extras: [Extra], at: Size, remedy: Remedy) -> Int {
  claim if result > 0 {
    works(@case, @plan, at, Suggestion { bring: extras, remedy })
  }

  if extras.is_empty() { return 0 }
  cost = work.of(extras.size, 150.0) + work.of(@case.visit.items.size, 20.0)
  if not work.afford(edit @budgets.upkeep, cost) { return 0 }

  if not @tried.has(extras) {
    edit budget = if extras.any(extra => extra is :spare(_)) {
      @budgets.spares
    } else if extras.all(extra => extra is :receipt(_)) {
      @budgets.receipts
    } else {
      @budgets.products
    }

    @tried[extras] = plan_within(@case, extras, edit budget)
  }

  plan = @tried[extras] else return 0
  @count_reaching(plan, at, remedy) - @count_reaching(@plan, at, remedy)
}

fn Adviser.count_reaching(self, plan: Plan, at: Size, remedy: Remedy) -> Size {
  require at < @case.visit.items.size
  claim result == count_with(@case.visit.items, plan.matches, @case.visit.items[at], remedy)

  items = @case.visit.items
  var count: Size = 0
  for other, item in items {
    if item == items[at] and not remedy.beats(plan.remedy(other)) { count += 1 }
  }

  count
}

fn plan_with(case: Case, extras: [Extra]) -> Plan {
  search.best_plan(Case { ..case, visit: with_extras(case.visit, extras) })
}

// The same, or none if the trial is given up.
fn plan_within(case: Case, extras: [Extra], edit budget: Work) -> Plan? {
  if budget <= 0.0 { return none }
  search.best_plan_within(Case { ..case, visit: with_extras(case.visit, extras) }, edit budget)
}
