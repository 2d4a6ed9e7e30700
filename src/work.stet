// What a decision may cost. Work is counted and never timed, so that a visit gets the same answer
// on any machine, under any load.
import ./plan { Case, Plan }

// One unit is about a nanosecond. The number beside each count was fitted to timings, so run
// slow/any_visit.py after changing the code that it counts. It's a float because an estimate can be
// too large for an Int.
pub type Work = F64

pub fn of(count: Int, each_takes: Work) -> Work { F64(count) * each_takes }

// Takes the cost from a budget, which is left below zero if it doesn't cover that.
pub fn afford(edit budget: Work, cost: Work) -> Bool {
  budget -= cost
  budget >= 0.0
}

// These are for finding, checking and explaining a plan.
pub const max_work: Work = 3_500_000_000.0
pub const max_bytes = 650_000_000.0

// What's at home can make a trial far harder than the visit itself. Advice gets a few such shares,
// which are smaller if the visit has kept the clerk waiting already.
pub fn share_for_advice(spent: Work) -> Work { 1_500_000_000.0 - spent / 3.0 }

pub data TooHard {}

pub TooHard is Shown {
  fn text(self) -> Text {
    "this visit is too hard to decide at once; enter it in parts, which may refund less"
  }
}

// What it will take to check a plan, explain it and record it.
pub fn after_search(case: Case, plan: Plan) -> Work {
  items = case.visit.items.size
  taken = plan.matches.count(entry => entry is not none)
  unrefunded = plan.matches.count(entry => entry?.outcome != :refunded)
  largest = case.history.purchases.map((_, bought) => bought.units.size).max() else 0
  own_units =
    plan.matches.filter_map(entry => entry?.unit).sum(id => case.purchase(id.receipt).units.size)
  of(items * items, 5.0)
    + of(items * case.visit.receipts.size, 15.0)
    + of(taken * taken, 50.0)
    + of(unrefunded * largest, 8.0)
    + of(own_units, 25.0)
}
