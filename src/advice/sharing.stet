// Shares extras out among identical items. Those can trade places, so the same suggestion may go to
// only as many of them as it would help.
import ../plan { Case, Plan }
import ../policy { Remedy }
import ./extras { Extra }
import ./home { Home }
import ./promises { works }
import ./suggestions { Suggestion, Told }
import ./trials { Trials }

// The item at this position, as it looks for extras that would earn it a remedy.
pub data Seeker { at: Size, remedy: Remedy, home: read Home, told: read Told }

// Whether one more such item reaches the remedy than were promised it already. Each may need its
// own copy of a product.
pub fn Seeker.is_helped_by(self, extras: [Extra], edit trials: Trials) -> Bool {
  claim if result { @can_be_told(extras, trials.case, trials.plan) }

  gain = trials.gain(extras, @at, @remedy)
  if gain <= 0 { return false }

  rivals = @rivals(trials.plan)
  promised = @told.count_promised(rivals, extras, @remedy, edit trials.upkeep) else return false
  gain > promised
    or trials.gain(@home.with_more(extras, extras, rivals.size), @at, @remedy) > promised
}

pub spec fn Seeker.can_be_told(self, extras: [Extra], case: Case, plan: Plan) -> Bool {
  works(case, plan, @at, Suggestion { bring: extras, remedy: @remedy })
}

// The other items that are identical to this one, and don't have the remedy either.
pub fn Seeker.rivals(self, plan: Plan) -> List<Size> {
  items = @home.case.visit.items
  var rivals = List<Size>()
  for other, item in items {
    if other != @at and item == items[@at] and @remedy.beats(plan.remedy(other)) {
      rivals.push(other)
    }
  }

  rivals
}
