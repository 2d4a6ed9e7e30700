// Tries extras, by deciding the visit again with them on the counter.
import ../plan { Case, Plan }
import ../policy { Remedy }
import ../search
import ../work { Work }
import ./extras { Extra, with_extras }
import ./promises { count_with, plan_if_brought, works }
import ./suggestions { Suggestion }

// Each sort of trial has its own budget, so that the hard ones can't crowd the plain ones out.
data Budgets { receipts: Work, products: Work, spares: Work }

// Items from one purchase ask the same questions, so the plans that were tried are kept. A trial
// that was given up has none.
pub type Trials {
  pub readonly case: Case,
  pub readonly plan: read Plan,  // The plan with nothing more on the counter.
  pub upkeep: Work,  // The budget for choosing what to try, and for looking at how it went.
  budgets: Budgets,
  tried: Map<List<Extra>, Plan?>,
}
  claim every extras, entry in @tried { entry is none or entry == plan_if_brought(@case, extras) }
  claim every method { identical(@case, old @case) and identical(@plan, old @plan) }

// Each budget gets the whole share.
pub fn Trials.new(case: Case, plan: Plan, share: Work) -> Trials {
  budgets = Budgets { receipts: share, products: share, spares: share }
  Trials { case, plan, upkeep: share, budgets, tried: Map() }
}

pub fn Trials.is_cut_short(self) -> Bool {
  @upkeep < 0.0 or @tried.any((_, entry) => entry is none)
}

// How many more items like this one reach the remedy if the customer brings the extras.
pub fn Trials.gain(edit self, extras: [Extra], at: Size, remedy: Remedy) -> Int {
  claim if result > 0 {
    works(@case, @plan, at, Suggestion { bring: extras, remedy })
  }

  if extras.is_empty() { return 0 }
  cost = work.of(extras.size, 150.0) + work.of(@case.visit.items.size, 20.0)
  if not work.afford(edit @upkeep, cost) { return 0 }

  edit budget = if extras.any(extra => extra is :spare(_)) {
    @budgets.spares
  } else if extras.all(extra => extra is :receipt(_)) {
    @budgets.receipts
  } else {
    @budgets.products
  }

  try_once(@case, extras, edit @tried, edit budget)
  next = @tried[extras] else return 0
  count_reaching(@case, next, at, remedy) - count_reaching(@case, @plan, at, remedy)
}

// Tries the extras ahead of `gain`, on a budget of the caller's own.
pub fn Trials.try_within(edit self, extras: [Extra], edit budget: Work) {
  try_once(@case, extras, edit @tried, edit budget)
}

// The plan for some extras that were found to gain something.
pub fn Trials.plan_for(self, extras: [Extra]) -> read Plan {
  @tried[extras] else panic("a trial that gains has a plan")
}

fn try_once(case: Case, extras: [Extra], edit tried: Map<List<Extra>, Plan?>, edit budget: Work) {
  if not tried.has(extras) { tried[extras] = plan_within(case, extras, edit budget) }
}

// It's none if the trial is given up.
fn plan_within(case: Case, extras: [Extra], edit budget: Work) -> Plan? {
  if budget <= 0.0 { return none }
  search.best_plan_within(Case { ..case, visit: with_extras(case.visit, extras) }, edit budget)
}

// How many items like this one get at least the remedy from a plan.
pub fn count_reaching(case: Case, plan: Plan, at: Size, remedy: Remedy) -> Size {
  require at < case.visit.items.size
  claim result == count_with(case.visit.items, plan.matches, case.visit.items[at], remedy)

  items = case.visit.items
  var count: Size = 0
  for other, item in items {
    if item == items[at] and not remedy.beats(plan.remedy(other)) { count += 1 }
  }

  count
}
