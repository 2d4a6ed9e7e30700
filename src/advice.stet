// Finds what else a customer could bring for a better remedy. For each of an item's leads, it
// gathers extras until they help, and shrinks them to the fewest that do. Each suggestion is tried
// by deciding the visit again with those things on the counter.
import ./advice/conditions
import ./advice/gathering { gather }
import ./advice/home { Home }
import ./advice/leads
import ./advice/promises { are_truthful }
import ./advice/sharing { Seeker }
import ./advice/shrinking { Shrinker }
import ./advice/suggestions { Suggestion, Told }
import ./advice/trials { Trials }
import ./advice/values
import ./history { UnitId }
import ./plan { Case, Plan }
import ./policy { Remedy }
import ./work { Work }

// The suggestions for each item, any one of which is enough. If some of it was too much work, then
// one may be missing, or may ask for more than it needs.
pub data Advice { suggestions: List<List<Suggestion>>, is_cut_short: Bool }

// Each job has a budget of its own, so that a hard one can't crowd the others out.
pub fn advise(case: Case, plan: Plan, share: Work) -> Advice {
  claim are_truthful(case, plan, result.suggestions)

  var adviser = Adviser {
    home: Home.new(case),
    trials: Trials.new(case, plan, share),
    shrinker: Shrinker.new(share / 3.0),
    told: Told.new(case.visit.items.size),
  }

  var for_leads = share / 2.0
  for remedy in Remedy.all.reversed() {
    var untried = List<List<UnitId>>()
    for at in 0..case.visit.items.size {
      untried.push(leads.find(adviser.home, plan, at, remedy, edit for_leads).reversed())
    }

    adviser.take_turns(untried, remedy)
  }

  Advice {
    suggestions: conditions.add_to(adviser.told.by_item, adviser.home, plan, share / 2.0),
    is_cut_short: for_leads < 0.0
      or adviser.trials.is_cut_short()
      or adviser.shrinker.is_cut_short(),
  }
}

type Adviser { home: Home, trials: Trials, shrinker: Shrinker, told: Told }
  claim are_truthful(@trials.case, @trials.plan, @told.by_item)
  claim every method {
    identical(@trials.case, old @trials.case) and identical(@trials.plan, old @trials.plan)
  }

// The items take turns, so that one doesn't use up what an identical one needs on alternatives.
// Each has its next lead last.
fn Adviser.take_turns(edit self, take untried: List<List<UnitId>>, remedy: Remedy) {
  while untried.any(ids => not ids.is_empty()) {
    for at in 0..untried.size {
      while untried[at].pop() is some(id) {
        if @suggest(id, at, remedy) { break }
      }
    }
  }
}

// Returns whether this unit gave the item a new suggestion.
fn Adviser.suggest(edit self, id: UnitId, at: Size, remedy: Remedy) -> Bool {
  seeker = Seeker { at, remedy, home: @home, told: @told }
  gathered = gather(seeker, id, edit @trials) else return false
  bring = @shrinker.shrink(seeker, gathered, edit @trials) else return false
  if not @told.is_new(at, bring, edit @trials.upkeep) { return false }

  @told.add(at, Suggestion { bring, remedy, lowers_value: values.lowered_by(bring, edit @trials) })
  true
}
