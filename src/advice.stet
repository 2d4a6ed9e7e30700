// Finds what else a customer could bring for a better remedy. Each suggestion is tried by deciding
// the visit again with those things on the counter.
import ./advice/conditions
import ./advice/extras { Extra, Things }
import ./advice/home { Home }
import ./advice/leads
import ./advice/promises { is_warning_for, works }
import ./advice/selections { Goal, Selections }
import ./advice/suggestions { Suggestion, Told }
import ./advice/trials { Trials, count_reaching }
import ./advice/values
import ./history { UnitId }
import ./plan { Case, Plan }
import ./policy { Remedy }
import ./work { Work }

// The suggestions for each item, any one of which is enough. If some of it was too much work, then
// one may be missing, or may ask for more than it needs.
pub data Advice { suggestions: List<List<Suggestion>>, is_cut_short: Bool }

type Adviser {
  case: Case,
  plan: read Plan,
  home: Home,
  trials: Trials,
  for_selections: Work,
  essentials: Map<(Goal, List<Extra>), Things?>,
  told: Told,
}
  claim every method { identical(@case, old @case) and identical(@plan, old @plan) }

spec fn Adviser.is_truthful(self) -> Bool {
  every at, suggestions in @told.by_item {
    every suggestion in suggestions {
      works(@case, @plan, at, suggestion)
        and is_warning_for(@case, @plan, suggestion.bring, suggestion.lowers_value)
    }
  }
}

pub fn advise(case: Case, plan: Plan, share: Work) -> Advice {
  claim every at, suggestions in result.suggestions {
    every suggestion in suggestions {
      works(case, plan, at, suggestion)
        and is_warning_for(case, plan, suggestion.bring, suggestion.lowers_value)
    }
  }

  var adviser = Adviser {
    case,
    plan,
    home: Home.new(case),
    trials: Trials.new(case, plan, share),
    for_selections: share / 3.0,
    essentials: Map(),
    told: Told.new(case.visit.items.size),
  }

  var for_leads = share / 2.0
  for remedy in Remedy.all.reversed() {
    invariant adviser.is_truthful()

    // The items take turns, so that one doesn't use up what an identical one needs on alternatives.
    var untried = List<List<UnitId>>()
    for at in 0..case.visit.items.size {
      untried.push(leads.find(adviser.home, plan, at, remedy, edit for_leads).reversed())
    }

    while untried.any(ids => not ids.is_empty()) {
      for at in 0..untried.size {
        while untried[at].pop() is some(id) {
          if adviser.suggest(id, at, remedy) { break }
        }
      }
    }
  }

  is_cut_short = for_leads < 0.0 or adviser.trials.is_cut_short() or adviser.for_selections < 0.0
  suggestions = conditions.add_to(adviser.told.by_item, adviser.home, plan, share / 2.0)
  Advice { suggestions, is_cut_short }
}

// Returns whether this unit gave the item a new suggestion.
fn Adviser.suggest(edit self, id: UnitId, at: Size, remedy: Remedy) -> Bool {
  claim if (old self).is_truthful() { @is_truthful() }

  bring = @extras_for(id, at, remedy) else return false
  if not @told.is_new(at, bring, edit @trials.upkeep) { return false }

  @trials.upkeep -= work.of(@case.visit.items.size, 60.0)
  next = @trials.plan_for(bring)
  @told.add(at, Suggestion { bring, remedy, lowers_value: values.lowered(@case, @plan, next) })
  true
}

// The extras that earn the remedy by way of one unit, if any do. They're added in stages, since
// bringing more can make some other use of the item more favorable.
fn Adviser.extras_for(edit self, id: UnitId, at: Size, remedy: Remedy) -> List<Extra>? {
  claim if result is some(bring) { works(@case, @plan, at, Suggestion { bring, remedy }) }
  claim @told.by_item == (old self).told.by_item

  looked_at = @case.visit.receipts.size + 2 * @case.purchase(id.receipt).units.size
  if not work.afford(edit @trials.upkeep, 1000.0 + work.of(looked_at, 4.0)) { return none }

  var extras = List<Extra>()
  for stage in Stage.all {
    // Spares are no use if the extras work already, and are just promised to other items.
    are_spares = stage is :their_spares | :own_spares
    if are_spares and @trials.gain(extras, at, remedy) > 0 { break }

    // A few spares are usually enough, and there may be thousands at home.
    wanted = @wanted_at(stage, id)
    var copies = 1
    loop {
      count = extras.size
      extras = @home.with_more(extras, wanted, copies)
      @trials.upkeep -= work.of(extras.size + wanted.size, 100.0)
      if @earns(extras, at, remedy) { return @trim(extras, at, remedy) }
      if not are_spares or extras.size == count { break }
      copies *= 2
    }
  }

  // What an earlier stage added may be just what stands in the way.
  if extras.size <= 1 { return none }
  @fewest_of(extras, at, remedy)
}

// Spares are more of the same products. An item that's brought may be matched to a dearer purchase
// of its own, and then this purchase needs a second one.
type Stage = receipt | rest_of_set | gifts | their_spares | own_spares

fn Adviser.wanted_at(self, stage: Stage, id: UnitId) -> List<Extra> {
  match stage {
    :receipt => [:receipt(id.receipt)]
    :rest_of_set => @home.rest_of_set(id).map(product => Extra.piece(product))
    :gifts => @home.other_gifts(id).map(product => Extra.gift(product))
    :their_spares =>
      (@home.rest_of_set(id) + @home.other_gifts(id)).map(product => Extra.spare(product))
    :own_spares => [:spare(@case.unit(id).product)]
  }
}

// Leaves out extras until no smaller selection would do. One at a time is quick, and is usually
// enough.
fn Adviser.trim(edit self, take extras: List<Extra>, at: Size, remedy: Remedy) -> List<Extra> {
  proved require works(@case, @plan, at, Suggestion { bring: extras, remedy })
  claim works(@case, @plan, at, Suggestion { bring: result, remedy })

  loop {
    count = extras.size
    for index in reverse 0..count {
      if @trials.upkeep < 0.0 { return extras }
      fewer = extras[..index] + extras[index + 1..]
      if @earns(fewer, at, remedy) { extras = fewer }
    }

    if extras.size == count { break }
  }

  // Two may each be needed only because of the other. A pair has had all its selections tried.
  if extras.size <= 2 { return extras }
  @fewest_of(extras, at, remedy) else extras
}

// The smallest selection of the extras that earns the remedy, if any does.
fn Adviser.fewest_of(edit self, extras: [Extra], at: Size, remedy: Remedy) -> List<Extra>? {
  claim if result is some(bring) { works(@case, @plan, at, Suggestion { bring, remedy }) }
  claim @told.by_item == (old self).told.by_item

  var choices = Selections.new(extras, try @essentials_in(extras, at, remedy, 1))

  // What every selection has may be promised to identical items, which leaves no unit for this one.
  rivals = @rivals(at, remedy)
  promised = try @told.count_promised(rivals, choices.smallest(), remedy, edit @trials.upkeep)
  if promised > 0 {
    _ = try @essentials_in(@home.with_more(extras, extras, rivals.size), at, remedy, promised + 1)
  }

  while choices.next(edit @for_selections) is some(selection) {
    @for_selections -= work.of(@case.visit.items.size, 20.0)
    @trials.try_within(selection, edit @for_selections)
    if @earns(selection, at, remedy) { return selection }
  }

  none
}

// What a selection of the extras has to have, for so many more items like this one to get the
// remedy.
fn Adviser.essentials_in(
  edit self,
  extras: [Extra],
  at: Size,
  remedy: Remedy,
  more: Size,
) -> Things? {
  cost = work.of(extras.size, 800.0) + work.of(@case.visit.items.size, 20.0)
  if not work.afford(edit @for_selections, cost) { return none }

  item = @case.visit.items[at]
  goal = Goal { item, remedy, count: count_reaching(@case, @plan, at, remedy) + more }
  @essentials.get_or_insert_by((goal, copy extras), () => {
    selections.essentials(
      @case,
      goal,
      @home.units_in_time(item.product),
      extras,
      edit @for_selections,
    )
  })
}

// Identical items can trade places, so this asks whether one more of them reaches the remedy than
// were promised it already. Each may need its own copy of a product.
fn Adviser.earns(edit self, extras: [Extra], at: Size, remedy: Remedy) -> Bool {
  claim if result {
    works(@case, @plan, at, Suggestion { bring: extras, remedy })
  }

  gain = @trials.gain(extras, at, remedy)
  if gain <= 0 { return false }

  rivals = @rivals(at, remedy)
  promised = @told.count_promised(rivals, extras, remedy, edit @trials.upkeep) else return false
  gain > promised
    or @trials.gain(@home.with_more(extras, extras, rivals.size), at, remedy) > promised
}

// The other items that are identical to this one, and don't have the remedy either.
fn Adviser.rivals(self, at: Size, remedy: Remedy) -> List<Size> {
  items = @case.visit.items
  var rivals = List<Size>()
  for other, item in items {
    if other != at and item == items[at] and remedy.beats(@plan.remedy(other)) {
      rivals.push(other)
    }
  }

  rivals
}
