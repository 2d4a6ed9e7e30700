// Lists the selections of some extras that might earn an item a remedy, smallest first. Bringing
// more can undo a remedy, so no selection can stand for another, and a large set has millions. But
// the policy can't do without some of the things, and only selections that have those are listed.
import ./extras { Extra, Thing, Things, count_of, thing_of, things_in }
import ../history { UnitId }
import ../plan { Case }
import ../policy { Facts, Item, Name, Remedy }
import ../purchase { Money, Price, Purchase }
import ../work { Work }

// This many items like this one are to get the remedy.
pub data Goal { item: Item, remedy: Remedy, count: Size }

// What every selection of the extras has to have to reach the goal, by way of any of these units.
// It's none if not even all of them could, or if the budget runs out.
pub fn essentials(
  case: Case,
  goal: Goal,
  ids: [UnitId],
  extras: [Extra],
  edit budget: Work,
) -> Things? {
  cost = work.of(case.visit.items.size + case.visit.receipts.size + extras.size, 200.0)
  if not work.afford(edit budget, cost + work.of(ids.size, 50.0)) { return none }

  here = on_counter(case, goal)
  offered = things_in(extras)
  faulty = Set.of(case.visit.items.filter(item => item.reason is :faulty).map(item => item.product))
  var ways = List<Needs>()
  for same_receipt in ids.chunks_by(id => id.receipt[..]) {
    bought = case.purchase(same_receipt[0].receipt)
    if not work.afford(edit budget, 300.0 + work.of(bought.units.size, 50.0)) { return none }

    outline = Outline.new(bought)
    for id in same_receipt {
      looked_at = 2 + outline.set_of(id).size + outline.gifts.size + offered.size
      if not work.afford(edit budget, work.of(looked_at, 250.0)) { return none }

      needs = outline.needs(case, goal, id, faulty) else continue
      if needs.all.all((thing, n) => n <= count_of(here, thing) + count_of(offered, thing)) {
        ways.push(needs)
      }
    }
  }

  if ways.size < goal.count { return none }

  // Each of the items takes a unit of its own, and at best those are the ones that need the least.
  var least = Map<Thing, Int>()
  for thing, most in offered {
    shared = ways.map(needs => count_of(needs.all, thing)).sorted()[goal.count - 1]
    separate = ways.map(needs => count_of(needs.unshared, thing)).sorted()[..goal.count].sum()
    least[thing] = max(max(shared, separate) - count_of(here, thing), 0)
    if least[thing] > most { return none }
  }

  least
}

// The receipts that are shown, and the other items that are fit to get the remedy too. For a
// refund, those are also the ones that are fit to go back as gifts.
fn on_counter(case: Case, goal: Goal) -> Things {
  var here = Map<Thing, Int>()
  for receipt in case.visit.receipts { here[:receipt(receipt)] = 1 }
  for item in case.visit.items {
    if case.policy.allows(goal.remedy, item, Facts { age: 0, has_receipt: true }) {
      here.increment(:product(item.product))
    }
  }

  here.get_or_insert(:product(goal.item.product), 0) -= 1
  here
}

// What has to be on the counter beside an item, for it to get a remedy as one unit. Identical items
// can share a receipt or a gift. But each needs the rest of its own set, unless two can be in one.
data Needs { all: Things = Map(), unshared: Things = Map() }

// What's worked out once for all the units of a purchase.
type Outline {
  bought: read Purchase,
  spend: Money,
  sets: Map<Size, List<Size>>,
  gifts: List<(Name, Price)>,
}

fn Outline.new(bought: Purchase) -> Outline {
  gifts = bought.units.filter_map(unit => (unit.product, try unit.minimum_spend()))
  Outline { bought, spend: bought.spend(), sets: bought.sets(), gifts }
}

fn Outline.set_of(self, id: UnitId) -> [Size] {
  :piece(set) = @bought.units[id.index].role else return []
  @sets[set]
}

// It's none if nothing would be enough. `faulty` has the products that are reported as faulty.
fn Outline.needs(self, case: Case, goal: Goal, id: UnitId, faulty: Set<Name>) -> Needs? {
  Goal { item, remedy, .. } = goal
  facts = case.facts_given(id, true)
  if not case.policy.allows(remedy, item, facts) { return none }

  var needs = Needs {}, spend = @spend - @bought.units[id.index].money_part()
  if not case.policy.allows(remedy, item, Facts { ..facts, rest_of_set: :nothing }) {
    for index in @set_of(id).filter(index => index != id.index) {
      piece = @bought.units[index]
      if piece.returned is some(past) {
        if remedy.beats(past.outcome.remedy) { return none }
        continue
      }

      needs.all.increment(:product(piece.product))
      if not faulty.has(piece.product) { spend -= piece.money_part() }
    }

    if not needs.all.has(:product(item.product)) { needs.unshared = needs.all }
  }

  if not case.policy.allows(remedy, item, Facts { ..facts, gift_needs_it: true }) {
    for (product, minimum) in @gifts {
      if spend < minimum { needs.all.increment(:product(product)) }
    }
  }

  if not case.policy.allows(remedy, item, Facts { ..facts, has_receipt: false }) {
    needs.all.increment(:receipt(id.receipt))
  }

  needs
}

// Each selection is the essentials and some of the `optional` things, by their positions there.
// It's followed by those that add one more, from its last position on, so none is listed twice.
pub type Selections {
  extras: List<Extra>,
  essentials: Things,
  optional: List<(Thing, Int)>,
  waiting: Deque<List<Size>>,
}

pub fn Selections.new(extras: [Extra], essentials: Things) -> Selections {
  optional = things_in(extras)
    .map((thing, count) => (thing, count - essentials[thing]))
    .filter(((_, count)) => count > 0)
  var waiting = Deque<List<Size>>()
  waiting.push_back([])
  Selections { extras, essentials, optional, waiting }
}

// It's none after the last, or if the budget runs out.
pub fn Selections.next(edit self, edit budget: Work) -> List<Extra>? {
  added = try @waiting.pop_front()
  cost = work.of(@extras.size, 400.0) + work.of(@optional.size * (added.size + 10), 20.0)
  if not work.afford(edit budget, cost) { return none }

  for at in (added.last() else 0)..@optional.size {
    if added.count(other => other == at) < @optional[at].1 { @waiting.push_back(added + [at]) }
  }

  @adding(added)
}

pub fn Selections.smallest(self) -> List<Extra> { @adding([]) }

// Of several copies, those that were asked for first are kept.
fn Selections.adding(self, added: [Size]) -> List<Extra> {
  var left = copy @essentials, selection = List<Extra>()
  for at in added { left.increment(@optional[at].0) }
  for extra in @extras {
    edit count = left[thing_of(extra)]
    if count > 0 { selection.push(extra) }
    count -= 1
  }

  selection
}
