// Finds what else a customer could bring for a better remedy. Each suggestion is tried by deciding
// the visit again with those things on the counter.
import ./history { UnitId }
import ./plan { Case, Match, Plan, Visit }
import ./policy { Facts, Item, Name, Remedy }
import ./purchase { Role }
import ./search
import ./work { Work }

// A product is asked for, and tried, as sealed.
pub type Extra = receipt(Name) | piece(Name) | gift(Name) | spare(Name)

// Bringing all of these earns the remedy.
pub data Suggestion { bring: List<Extra>, remedy: Remedy }

// The suggestions for each item, any one of which is enough. If some trial was too much work, then
// one may be missing, or may ask for more than it needs.
pub data Advice { suggestions: List<List<Suggestion>>, is_cut_short: Bool }

// What's at home can make a trial far harder than the visit itself. This is about a second's work.
const max_work: Work = 1_000_000_000.0

// Each sort of trial has its own budget, so that the hard ones can't crowd the plain ones out.
data Budgets { receipts: Work = max_work, products: Work = max_work, spares: Work = max_work }

// Items from one purchase ask the same questions, so the plans that were tried are kept. A trial
// that was given up has none.
type Adviser {
  case: Case,
  plan: read Plan,
  at_home: Map<Text, Int>,
  budgets: Budgets,
  tried: Map<List<Extra>, Plan?>,
  found: List<List<Suggestion>>,
}
  claim every extras, entry in @tried {
    if entry is some(plan) {
      plan_with(@case, extras) returns _
        and plan_with(@case, extras) returns exact
        and plan == exact
    }
  }
  claim every method { identical(@case, old @case) and identical(@plan, old @plan) }

// Whether the search gives the remedy to more items like this one once the extras are brought.
pub spec fn works(case: Case, plan: Plan, at: Int, suggestion: Suggestion) -> Bool {
  item = case.visit.items.get(at) else return false
  Suggestion { bring, remedy } = suggestion
  plan_with(case, bring) returns _
    and plan_with(case, bring) returns next
    and count_with(case.visit.items, next.matches, item, remedy)
      > count_with(case.visit.items, plan.matches, item, remedy)
}

// How many items like this one get at least the remedy.
pub spec fn count_with(items: [Item], matches: [Match?], item: Item, remedy: Remedy) -> Int {
  range_list(0, items.size).count(at => has_remedy(items, matches, item, remedy, at))
}

pub spec fn has_remedy(
  items: [Item],
  matches: [Match?],
  item: Item,
  remedy: Remedy,
  at: Int,
) -> Bool {
  if not (0 <= at < items.size and at < matches.size and items[at] == item) { return false }
  match remedy {
    :refund => matches[at]?.outcome == :refunded
    :exchange => matches[at]?.outcome is some(:refunded | :exchanged)
    :nothing => true
  }
}

spec fn Adviser.is_truthful(self) -> Bool {
  every at, suggestions in @found {
    every suggestion in suggestions { works(@case, @plan, at, suggestion) }
  }
}

pub fn advise(case: Case, plan: Plan) -> Advice {
  claim every at, suggestions in result.suggestions {
    every suggestion in suggestions { works(case, plan, at, suggestion) }
  }

  var adviser = Adviser {
    case,
    plan,
    at_home: count_at_home(case),
    budgets: Budgets {},
    tried: Map(),
    found: List.filled(case.visit.items.size, []),
  }

  for remedy in Remedy.all.reversed() {
    // The items take turns, so that one doesn't use up what an identical one needs on alternatives.
    var untried = List.filled_by(case.visit.items.size, at => adviser.leads(at, remedy).reversed())
    while untried.any(leads => not leads.is_empty()) {
      for at in 0..untried.size {
        while untried[at].pop() is some(id) {
          if adviser.suggest(id, at, remedy) { break }
        }
      }
    }
  }

  Advice {
    suggestions: adviser.found,
    is_cut_short: adviser.tried.any((_, entry) => entry is none),
  }
}

// The units that could earn an item this remedy, if it doesn't have it already.
fn Adviser.leads(self, at: Size, remedy: Remedy) -> List<UnitId> {
  if not remedy.beats(@plan.remedy(at)) { return [] }
  @units_open_to(at).filter(id => {
    facts = Facts { ..@case.facts_alone(id), has_receipt: true }
    @case.policy.allows(remedy, @case.visit.items[at], facts)
  })
}

// Returns whether this unit gave the item a new suggestion.
fn Adviser.suggest(edit self, id: UnitId, at: Size, remedy: Remedy) -> Bool {
  claim if (old self).is_truthful() { @is_truthful() }

  bring = @extras_for(id, at, remedy) else return false
  if @found[at].any(earlier => earlier.bring == bring) { return false }
  @found[at].push(Suggestion { bring, remedy })
  true
}

// A unit that explains an identical item is left to that item. Units with the same receipt and
// role, or from identical sets, call for the same extras, so one stands for them all.
fn Adviser.units_open_to(self, at: Size) -> List<UnitId> {
  items = @case.visit.items
  var spoken_for = Set<UnitId>()
  for other, entry in @plan.matches {
    if other != at and items[other] == items[at] and entry is some(matched) {
      spoken_for.add(matched.unit)
    }
  }

  var ids = @case.units_of(items[at].product)
  ids.retain(id => @case.history.holds(id) and not spoken_for.has(id))
  ids.dedup_by(id => (id.receipt, @case.unit(id).minimum_spend(), rest_of_set(@case, id)))
  ids
}

// The extras that earn the remedy by way of one unit, if any do. They're added in stages, since
// bringing more can make some other use of the item more favorable.
fn Adviser.extras_for(edit self, id: UnitId, at: Size, remedy: Remedy) -> List<Extra>? {
  claim if result is some(bring) { works(@case, @plan, at, Suggestion { bring, remedy }) }
  claim @found == old @found

  var extras = List<Extra>()
  for stage in Stage.all {
    // Spares are no use if the extras work already, and are just promised to other items.
    are_spares = stage is :their_spares | :own_spares
    if are_spares and @gain(extras, at, remedy) > 0 { break }

    // A few spares are usually enough, and there may be thousands at home.
    wanted = stage.extras(@case, id)
    var copies = 1
    loop {
      count = extras.size
      extras = @with_more(extras, wanted, copies)
      if @earns(extras, at, remedy) { return @trim(extras, at, remedy) }
      if not are_spares or extras.size == count { break }
      copies *= 2
    }
  }

  none
}

// Spares are more of the same products. An item that's brought may be matched to a dearer purchase
// of its own, and then this purchase needs a second one.
type Stage = receipt | rest_of_set | gifts | their_spares | own_spares

fn Stage.extras(self, case: Case, id: UnitId) -> List<Extra> {
  match self {
    :receipt => [:receipt(id.receipt)]
    :rest_of_set => rest_of_set(case, id).map(product => Extra.piece(product))
    :gifts => other_gifts(case, id).map(product => Extra.gift(product))
    :their_spares =>
      (rest_of_set(case, id) + other_gifts(case, id)).map(product => Extra.spare(product))
    :own_spares => [:spare(case.unit(id).product)]
  }
}

fn rest_of_set(case: Case, id: UnitId) -> List<Name> {
  set = case.unit(id).role
  if set is :piece(_) { held_beside(case, id, role => role == set) } else { [] }
}

fn other_gifts(case: Case, id: UnitId) -> List<Name> {
  held_beside(case, id, role => role is :gift(_))
}

// The products of the other units in a unit's purchase that are held, and have such a role.
fn held_beside(case: Case, id: UnitId, is_wanted: fn(Role) -> Bool) -> List<Name> {
  var products = List<Name>()
  for index, unit in case.purchase(id.receipt).units {
    if index != id.index and unit.returned is none and is_wanted(unit.role) {
      products.push(unit.product)
    }
  }

  products
}

// Adds this many copies of each product that's wanted, as far as the customer has more of it at
// home, and each receipt that's missing.
fn Adviser.with_more(self, take extras: List<Extra>, wanted: [Extra], copies: Int) -> List<Extra> {
  for extra in wanted {
    match extra {
      :receipt(receipt) => if not @case.visit.receipts.has(receipt) { extras.push_unique(extra) }
      :piece(product) | :gift(product) | :spare(product) => {
        left = @at_home[product] - extras.count(other => other.is_product(product))
        if left > 0 { extras.grow_by(min(copies, left), extra) }
      }
    }
  }

  extras
}

fn Extra.is_product(self, product: Str) -> Bool {
  self is :piece(name) | :gift(name) | :spare(name) and name == product
}

// How many more of each product the customer holds than they've brought.
fn count_at_home(case: Case) -> Map<Text, Int> {
  var counts = Map<Text, Int>()
  for _, bought in case.history.purchases {
    if bought.date > case.visit.date { continue }
    for unit in bought.units {
      if unit.returned is none { counts.increment(unit.product) }
    }
  }

  for item in case.visit.items { counts.get_or_insert(item.product, 0) -= 1 }
  counts
}

// Leaves out extras until the remedy needs each one that's left.
fn Adviser.trim(edit self, take extras: List<Extra>, at: Size, remedy: Remedy) -> List<Extra> {
  proved require works(@case, @plan, at, Suggestion { bring: extras, remedy })
  claim works(@case, @plan, at, Suggestion { bring: result, remedy })

  loop {
    count = extras.size
    for index in reverse 0..count {
      fewer = extras[..index] + extras[index + 1..]
      if @earns(fewer, at, remedy) { extras = fewer }
    }

    if extras.size == count { return extras }
  }
}

// Identical items can trade places, so this asks whether one more of them reaches the remedy than
// were promised it already. Each may need its own copy of a product.
fn Adviser.earns(edit self, extras: [Extra], at: Size, remedy: Remedy) -> Bool {
  claim if result {
    works(@case, @plan, at, Suggestion { bring: extras, remedy })
  }

  gain = @gain(extras, at, remedy)
  if gain <= 0 { return false }

  rivals = @rivals(at, remedy)
  promised = rivals.count(other => @found[other].any(theirs => theirs.is_met_by(extras, remedy)))
  gain > promised or @gain(@with_more(extras, extras, rivals.size), at, remedy) > promised
}

// The other items that are identical to this one, and don't have the remedy either.
fn Adviser.rivals(self, at: Size, remedy: Remedy) -> List<Size> {
  items = @case.visit.items
  var rivals = List<Size>()
  for other, item in items {
    if other != at and item == items[at] and remedy.beats(@plan.remedy(other)) {
      rivals.push(other)
    }
  }

  rivals
}

// Whether this promises at least the remedy to a customer who brings the extras.
fn Suggestion.is_met_by(self, extras: [Extra], remedy: Remedy) -> Bool {
  not remedy.beats(@remedy) and @bring.all(extra => extras.has(extra))
}

// How many more items like this one reach the remedy if the customer brings the extras.
fn Adviser.gain(edit self, extras: [Extra], at: Size, remedy: Remedy) -> Int {
  claim if result > 0 {
    works(@case, @plan, at, Suggestion { bring: extras, remedy })
  }

  if extras.is_empty() { return 0 }
  if not @tried.has(extras) {
    edit budget = if extras.any(extra => extra is :spare(_)) {
      @budgets.spares
    } else if extras.all(extra => extra is :receipt(_)) {
      @budgets.receipts
    } else {
      @budgets.products
    }

    trial = search.best_plan_within(
      Case { ..@case, visit: with_extras(@case.visit, extras) },
      edit budget,
    )
    @tried[extras] = trial
  }

  plan = @tried[extras] else return 0
  @count_reaching(plan, at, remedy) - @count_reaching(@plan, at, remedy)
}

fn Adviser.count_reaching(self, plan: Plan, at: Size, remedy: Remedy) -> Size {
  require at < @case.visit.items.size
  claim result == count_with(@case.visit.items, plan.matches, @case.visit.items[at], remedy)

  items = @case.visit.items
  var count: Size = 0
  for other, item in items {
    if item == items[at] and not remedy.beats(plan.remedy(other)) { count += 1 }
  }

  count
}

fn plan_with(case: Case, extras: [Extra]) -> Plan {
  search.best_plan(Case { ..case, visit: with_extras(case.visit, extras) })
}

// The same visit, with the extras on the counter too.
pub fn with_extras(visit: Visit, extras: [Extra]) -> Visit {
  Visit {
    ..visit,
    receipts: visit.receipts + extras.filter_map(receipt_in),
    items: visit.items + extras.filter_map(item_in),
  }
}

fn receipt_in(extra: Extra) -> Name? {
  if extra is :receipt(receipt) { receipt } else { none }
}

fn item_in(extra: Extra) -> Item? {
  :piece(product) | :gift(product) | :spare(product) = extra else return none
  Item { product, condition: :sealed, reason: :unwanted }
}
