// What a decision may cost. Work is counted and never timed, so that a visit gets the same answer
// on any machine, under any load.
import ./plan { Case, Plan }

// One unit is about a nanosecond. The number beside each count was fitted to timings, so run
// slow/any_visit.py after changing the code that it counts. It's a float because an estimate can be
// too large for an Int.
pub type Work = F64

pub fn of(count: Int, each_takes: Work) -> Work { F64(count) * each_takes }

// Takes the cost from a budget, which is left below zero if it doesn't cover that.
pub fn afford(edit budget: Work, cost: Work) -> Bool {
  budget -= cost
  budget >= 0.0
}

// These are for finding, checking and explaining a plan.
pub const max_work: Work = 3_500_000_000.0
pub const max_bytes = 650_000_000.0

// The counts allow for names of this many bytes. A longer one takes more to compare, hash and copy.
const plain_name = 24

fn excess(name: Str) -> F64 { F64(max(name.size - plain_name, 0)) }

// The most that a product's name and a receipt's go past that, and the total for all the units and
// items. Each of those is given a copy of a receipt's name.
pub data LongNames { product: F64 = 0.0, receipt: F64 = 0.0, total: F64 = 0.0 }

pub fn LongNames.of(case: Case) -> LongNames {
  var names = LongNames {}
  for receipt, bought in case.history.purchases {
    names.receipt = max(names.receipt, excess(receipt))
    names.total += of(bought.units.size + 1, excess(receipt))
    for unit in bought.units { names.add_product(unit.product) }
  }

  for item in case.visit.items { names.add_product(item.product) }
  names.total += of(case.visit.items.size + case.visit.receipts.size, names.receipt)
  names
}

fn LongNames.add_product(edit self, name: Str) {
  if name.size <= plain_name { return }
  @product = max(@product, excess(name))
  @total += excess(name)
}

// A decision holds a few copies of each name at once.
pub fn LongNames.bytes(self) -> F64 { @total * 5.0 }

// What's at home can make a trial far harder than the visit itself. Advice gets a few such shares,
// which are smaller if the visit has kept the clerk waiting already. It keeps what it tries, names
// and all, so long ones shrink them too.
pub fn share_for_advice(case: Case, spent: Work) -> Work {
  names = LongNames.of(case)
  (1_500_000_000.0 - spent / 3.0) / (1.0 + max(names.product, names.receipt) / F64(plain_name))
}

pub data TooHard {}

pub TooHard is Shown {
  fn text(self) -> Text {
    "this visit is too hard to decide at once; enter it in parts, which may refund less"
  }
}

// The least that it takes to check any plan for this visit.
pub fn to_check(case: Case) -> Work { of(case.visit.items.size * case.visit.items.size, 5.0) }

// What it will take to check a plan, explain it and record it.
pub fn after_search(case: Case, plan: Plan, names: LongNames) -> Work {
  items = case.visit.items.size
  taken = plan.matches.count(entry => entry is not none)
  unrefunded = plan.matches.count(entry => entry?.outcome != :refunded)
  largest = case.history.purchases.map((_, bought) => bought.units.size).max() else 0
  own_units =
    plan.matches.filter_map(entry => entry?.unit).sum(id => case.purchase(id.receipt).units.size)
  to_check(case)
    + of(items * case.visit.receipts.size, 15.0 + names.receipt * 0.2)
    + of(taken * taken, 50.0)
    + of(items * taken, names.receipt * 0.6)
    + of(unrefunded * largest, 8.0)
    + of(own_units, 25.0 + names.product * 0.1)
}
