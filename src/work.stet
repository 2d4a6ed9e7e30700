// What a decision may cost. Work is counted and never timed, so that a visit gets the same answer
// on any machine, under any load.
import ./plan { Case, Plan }

// One unit took about a nanosecond when the code was measured, and each count says how many it
// stands for. It's a float because an estimate can be too large for an Int.
pub type Work = F64

pub fn of(count: Int, each_takes: Work) -> Work { F64(count) * each_takes }

// These are for finding, checking and explaining a plan. Advice has budgets of its own.
pub const max_work: Work = 3_500_000_000.0
pub const max_bytes = 650_000_000.0

pub data TooHard {}

pub TooHard is Shown {
  fn text(self) -> Text {
    "this visit is too hard to decide at once; enter it in parts, which may refund less"
  }
}

// What it will take to check a plan, explain it and record it.
pub fn after_search(case: Case, plan: Plan) -> Work {
  items = case.visit.items.size
  history = case.history.purchases.size * 4 + case.history.unit_count()
  taken = plan.matches.count(entry => entry is not none)
  var total =
    at_least(items) + of(items, of(case.visit.receipts.size, 15.0)) + of(taken, of(taken, 50.0))
  for entry in plan.matches {
    if entry?.outcome != :refunded { total += of(history, 8.0) }
    if entry is some(matched) {
      total += of(case.purchase(matched.unit.receipt).units.size, 25.0)
    }
  }

  total
}

// Whatever the plan, each item is compared with the others.
pub fn at_least(items: Size) -> Work { of(items, of(items, 10.0)) }
