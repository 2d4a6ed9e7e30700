// Brings a customer back with more things, to see what they get. It keeps its own count of what's
// at home, and shares only types with the code that makes suggestions.
import ./advice/extras { Extra }
import ./counter
import ./history { History }
import ./plan { Case, Plan, Visit }
import ./policy { Item, Name, Remedy }
import ./samples { sealed }
import ./search

// How many of each product the customer holds and hasn't brought.
pub fn at_home(past: History, visit: Visit) -> Map<Name, Int> {
  var counts = Map<Name, Int>()
  for bought in past.purchases.values().filter(each => each.date <= visit.date) {
    for unit in bought.units.filter(each => each.returned is none) {
      counts.increment(unit.product)
    }
  }

  for item in visit.items {
    if edit counts.get(item.product) is some(count) and count > 0 { count -= 1 }
  }

  counts
}

// So many copies of the extras, as far as the customer has their products at home.
pub fn repeated(past: History, visit: Visit, extras: [Extra], copies: Int) -> List<Extra> {
  var left = at_home(past, visit), bring = List<Extra>()
  for _ in 0..copies {
    for extra in extras {
      if extra is :piece(product) | :gift(product) | :spare(product) {
        edit count = left.get_or_insert(product, 0)
        if count == 0 { continue }
        count -= 1
      }

      bring.push(extra)
    }
  }

  bring
}

pub fn products_in(extras: [Extra]) -> List<Name> {
  var products = List<Name>()
  for extra in extras {
    if extra is :piece(product) | :gift(product) | :spare(product) { products.push(product) }
  }

  products
}

// How many items like this one are allowed the remedy, when the customer comes back with the
// extras. Their products are sealed, unless a `mix` of items is given for them.
pub fn count_allowed(
  case: Case,
  item: Item,
  remedy: Remedy,
  extras: [Extra],
  mix: List<Item>? = none,
) -> Int {
  var visit = copy case.visit
  for extra in extras {
    if extra is :receipt(receipt) { visit.receipts.push(receipt) }
  }

  next = if mix is some(items) {
    // There are so many mixes that a whole quote for each would take minutes.
    visit.items.extend(items)
    search.best_plan(Case { ..case, visit })
  } else {
    visit.items.extend(products_in(extras).map(product => sealed(product)))
    verdicts = counter.quote(case.policy, case.history, visit).verdicts
    Plan { matches: verdicts.map(verdict => verdict.matched) }
  }

  List
    .filled_by(case.visit.items.size, at => at)
    .count(at => visit.items[at] == item and not remedy.beats(next.remedy(at)))
}
