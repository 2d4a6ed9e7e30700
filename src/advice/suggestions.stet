// The suggestions that a visit's items have been given so far.
import ../policy { Condition, Name, Remedy }
import ../work { Work }
import ./extras { Extra, has_enough, in_one_order, is_part_of }
import ./values { LoweredValue }

// Bringing all of these earns the remedy, with each product in any of its conditions.
pub data Suggestion {
  bring: List<Extra>,
  remedy: Remedy,
  conditions: Map<Name, List<Condition>> = Map(),
  lowers_value: LoweredValue? = none,
}

// `asked` has all that each item has been told to bring, in one order.
pub type Told { pub readonly by_item: List<List<Suggestion>>, asked: Set<(Size, List<Extra>)> }

pub fn Told.new(item_count: Size) -> Told {
  Told { by_item: List.filled(item_count, []), asked: Set() }
}

// Extras are new to an item unless it was told to bring them already, in any order, or to bring
// just a part of them. More may be needed for an identical item's sake, but no item is told both.
pub fn Told.is_new(self, at: Size, bring: [Extra], edit upkeep: Work) -> Bool {
  upkeep -= work.of(@by_item[at].size, 10.0) + work.of(bring.size, 200.0)
  if @asked.has((at, in_one_order(bring))) { return false }

  unequal = @by_item[at].filter(earlier => earlier.bring.size != bring.size)
  upkeep -= work.of(unequal.sum(earlier => earlier.bring.size + bring.size), 400.0)
  not unequal.any(earlier => is_part_of(earlier.bring, bring))
}

// A new suggestion replaces those that ask for more than it does, for the same remedy.
pub fn Told.add(edit self, at: Size, take suggestion: Suggestion) {
  @by_item[at].retain(
    earlier => earlier.remedy != suggestion.remedy
      or not is_part_of(suggestion.bring, earlier.bring)
  )
  @asked.add((at, in_one_order(suggestion.bring)))
  @by_item[at].push(suggestion)
}

// How many of these items were told that the extras would earn them at least the remedy. It's none
// if that's too much work.
pub fn Told.count_promised(
  self,
  items: [Size],
  extras: [Extra],
  remedy: Remedy,
  edit upkeep: Work,
) -> Size? {
  looked_at = items.sum(at => @by_item[at].sum(theirs => 4 + theirs.bring.size))
  if not work.afford(edit upkeep, work.of(looked_at * extras.size, 4.0)) { return none }
  items.count(at => @by_item[at].any(theirs => theirs.is_met_by(extras, remedy)))
}

fn Suggestion.is_met_by(self, extras: [Extra], remedy: Remedy) -> Bool {
  if remedy.beats(@remedy) or @bring.size > extras.size { return false }
  if not @bring.all(extra => extras.has(extra)) { return false }
  @bring == extras or has_enough(extras, @bring)
}
