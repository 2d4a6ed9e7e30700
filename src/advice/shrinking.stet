// Shrinks the extras that were gathered to the fewest that help an item.
import ../plan { Plan }
import ../work { Work }
import ./extras { Extra, Things }
import ./gathering { Gathered }
import ./selections { Goal, Selections }
import ./sharing { Seeker }
import ./trials { Trials, count_reaching }

// The budget is for going through selections. Items from one purchase ask the same questions, so
// the essentials that were found are kept.
pub type Shrinker { budget: Work, essentials: Map<(Goal, List<Extra>), Things?> }

pub fn Shrinker.new(budget: Work) -> Shrinker { Shrinker { budget, essentials: Map() } }

pub fn Shrinker.is_cut_short(self) -> Bool { @budget < 0.0 }

// It's none if no selection of the extras is found to help.
pub fn Shrinker.shrink(
  edit self,
  seeker: Seeker,
  take gathered: Gathered,
  edit trials: Trials,
) -> List<Extra>? {
  proved require not gathered.helps or seeker.can_be_told(gathered.extras, trials.case, trials.plan)
  claim if result is some(bring) { seeker.can_be_told(bring, trials.case, trials.plan) }

  Gathered { extras, helps } = take gathered
  if helps { return @trim(seeker, extras, edit trials) }

  // What an earlier stage added may be just what stands in the way.
  if extras.size <= 1 { return none }
  @fewest_of(seeker, extras, edit trials)
}

// Leaves out extras until no smaller selection would do. One at a time is quick, and is usually
// enough.
fn Shrinker.trim(
  edit self,
  seeker: Seeker,
  take extras: List<Extra>,
  edit trials: Trials,
) -> List<Extra> {
  proved require seeker.can_be_told(extras, trials.case, trials.plan)
  claim seeker.can_be_told(result, trials.case, trials.plan)

  loop {
    count = extras.size
    for index in reverse 0..count {
      if trials.upkeep < 0.0 { return extras }
      fewer = extras[..index] + extras[index + 1..]
      if seeker.is_helped_by(fewer, edit trials) { extras = fewer }
    }

    if extras.size == count { break }
  }

  // Two may each be needed only because of the other. A pair has had all its selections tried.
  if extras.size <= 2 { return extras }
  @fewest_of(seeker, extras, edit trials) else extras
}

// The smallest selection of the extras that helps, if any does.
fn Shrinker.fewest_of(
  edit self,
  seeker: Seeker,
  extras: [Extra],
  edit trials: Trials,
) -> List<Extra>? {
  claim if result is some(bring) { seeker.can_be_told(bring, trials.case, trials.plan) }

  var choices = Selections.new(extras, try @essentials_in(seeker, extras, trials.plan, 1))

  // What every selection has may be promised to identical items, which leaves no unit for this one.
  rivals = seeker.rivals(trials.plan)
  promised =
    try seeker.told.count_promised(rivals, choices.smallest(), seeker.remedy, edit trials.upkeep)
  if promised > 0 {
    for_all = seeker.home.with_more(extras, extras, rivals.size)
    _ = try @essentials_in(seeker, for_all, trials.plan, promised + 1)
  }

  while choices.next(edit @budget) is some(selection) {
    @budget -= work.of(trials.case.visit.items.size, 20.0)
    trials.try_within(selection, edit @budget)
    if seeker.is_helped_by(selection, edit trials) { return selection }
  }

  none
}

// What a selection of the extras has to have, for so many more items like this one to get the
// remedy.
fn Shrinker.essentials_in(
  edit self,
  seeker: Seeker,
  extras: [Extra],
  plan: Plan,
  more: Size,
) -> Things? {
  Seeker { at, remedy, home, .. } = seeker
  cost = work.of(extras.size, 800.0) + work.of(home.case.visit.items.size, 20.0)
  if not work.afford(edit @budget, cost) { return none }

  item = home.case.visit.items[at]
  goal = Goal { item, remedy, count: count_reaching(home.case, plan, at, remedy) + more }
  @essentials.get_or_insert_by((goal, copy extras), () => {
    selections.essentials(home.case, goal, home.units_in_time(item.product), extras, edit @budget)
  })
}
