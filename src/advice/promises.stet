// What a suggestion promises, for claims to use. It's written apart from the code that tries
// suggestions, so that one slip can't change both.
import ../exchanges { cents_for }
import ../plan { Case, Match, Plan }
import ../policy { Item, Remedy }
import ../search
import ./extras { Extra, with_extras }
import ./suggestions { Suggestion }
import ./values { LoweredValue }

pub fn plan_with(case: Case, extras: [Extra]) -> Plan {
  search.best_plan(Case { ..case, visit: with_extras(case.visit, extras) })
}

// The plan that the search finds once the extras are brought. It's none if the search fails, panics
// or never ends.
pub spec fn plan_if_brought(case: Case, extras: [Extra]) -> Plan? {
  if plan_with(case, extras) returns next { return next }
  none
}

// Whether each item's suggestions work, and say when they'd lower the value.
pub spec fn are_truthful(case: Case, plan: Plan, by_item: [List<Suggestion>]) -> Bool {
  every at, suggestions in by_item {
    every suggestion in suggestions {
      works(case, plan, at, suggestion)
        and is_warning_for(case, plan, suggestion.bring, suggestion.lowers_value)
    }
  }
}

// Whether the search gives the remedy to more items like this one once the extras are brought.
pub spec fn works(case: Case, plan: Plan, at: Int, suggestion: Suggestion) -> Bool {
  item = case.visit.items.get(at) else return false
  Suggestion { bring, remedy, .. } = suggestion
  plan_if_brought(case, bring) is some(next)
    and count_with(case.visit.items, next.matches, item, remedy)
      > count_with(case.visit.items, plan.matches, item, remedy)
}

// How many items like this one get at least the remedy.
pub spec fn count_with(items: [Item], matches: [Match?], item: Item, remedy: Remedy) -> Int {
  range_list(0, items.size).count(at => has_remedy(items, matches, item, remedy, at))
}

pub spec fn has_remedy(
  items: [Item],
  matches: [Match?],
  item: Item,
  remedy: Remedy,
  at: Int,
) -> Bool {
  if not (0 <= at < items.size and at < matches.size and items[at] == item) { return false }
  match remedy {
    :refund => matches[at]?.outcome == :refunded
    :exchange => matches[at]?.outcome is some(:refunded | :exchanged)
    :nothing => true
  }
}

// Whether there's a warning just if the search gives the same items less once the extras are
// brought, and it has both figures.
pub spec fn is_warning_for(case: Case, plan: Plan, bring: [Extra], warning: LoweredValue?) -> Bool {
  plan_if_brought(case, bring) is some(next)
    and tells_of(warning, cents_here(case, plan.matches), cents_here(case, next.matches))
}

pub spec fn tells_of(warning: LoweredValue?, now: Int, then: Int) -> Bool {
  match warning {
    some(lowered) => then < now and lowered.from.units == now and lowered.to.units == then
    none => then >= now
  }
}

pub spec fn cents_here(case: Case, matches: [Match?]) -> Int {
  matches.first_items(case.visit.items.size).sum(entry => cents_for(case.history, entry))
}
