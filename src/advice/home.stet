// What a customer has at home, going by their history.
import ../history { UnitId }
import ../plan { Case }
import ../policy { Name }
import ./extras { Extra }

pub type Home {
  pub readonly case: Case,
  counts: Map<Text, Int>,  // How many more of each product they hold than they've brought.
  in_time: Map<Text, List<UnitId>>,
  sets: Map<Name, Map<Size, List<Size>>>,  // By receipt.
}

pub fn Home.new(case: Case) -> Home {
  claim identical(result.case, case)

  Home {
    case,
    counts: count_at_home(case),
    in_time: find_in_time(case),
    sets: Map.of_pairs(case.history.purchases.map((receipt, bought) => (receipt, bought.sets()))),
  }
}

// The units of a product that the customer holds and could still get a remedy for.
pub fn Home.units_in_time(self, product: Str) -> [UnitId] { @in_time.get(product) else [] }

// The positions of the pieces in a unit's set.
pub fn Home.set_of(self, id: UnitId) -> [Size] {
  :piece(set) = @case.unit(id).role else return []
  @sets[id.receipt][set]
}

pub fn Home.rest_of_set(self, id: UnitId) -> List<Name> {
  units = @case.purchase(id.receipt).units
  @set_of(id)
    .filter(index => index != id.index and units[index].returned is none)
    .map(index => units[index].product)
}

pub fn Home.other_gifts(self, id: UnitId) -> List<Name> {
  var products = List<Name>()
  for index, unit in @case.purchase(id.receipt).units {
    if index != id.index and unit.minimum_spend() is not none { products.push(unit.product) }
  }

  products
}

// Adds this many copies of each product that's wanted, as far as the customer has more of it at
// home, and each receipt that's missing.
pub fn Home.with_more(self, take extras: List<Extra>, wanted: [Extra], copies: Int) -> List<Extra> {
  var counts = Map<Text, Int>()
  for extra in extras {
    if extra.product() is some(product) { counts.increment(product) }
  }

  for extra in wanted {
    match extra {
      :receipt(receipt) => if not @case.visit.receipts.has(receipt) { extras.push_unique(extra) }
      :piece(product) | :gift(product) | :spare(product) => {
        edit count = counts.get_or_insert(product, 0)
        more = min(copies, @counts[product] - count)
        if more > 0 {
          extras.grow_by(more, extra)
          count += more
        }
      }
    }
  }

  extras
}

fn count_at_home(case: Case) -> Map<Text, Int> {
  var counts = Map<Text, Int>()
  for _, bought in case.history.purchases {
    if bought.date > case.visit.date { continue }
    for unit in bought.units {
      if unit.returned is none { counts.increment(unit.product) }
    }
  }

  for item in case.visit.items { counts.get_or_insert(item.product, 0) -= 1 }
  counts
}

fn find_in_time(case: Case) -> Map<Text, List<UnitId>> {
  var ids = Map<Text, List<UnitId>>()
  for receipt, bought in case.history.purchases {
    if not case.is_in_time(receipt) { continue }
    for index, unit in bought.units {
      if unit.returned is none {
        ids.get_or_insert(unit.product, []).push(UnitId { receipt, index })
      }
    }
  }

  ids
}
