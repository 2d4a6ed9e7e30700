// Gathers the extras that might earn an item a remedy as one unit. They're added in stages, since
// bringing more can make some other use of the item more favorable.
import ../history { UnitId }
import ../work
import ./extras { Extra }
import ./home { Home }
import ./sharing { Seeker }
import ./trials { Trials }

// If the extras don't help, they're all that was tried.
pub data Gathered { extras: List<Extra>, helps: Bool }

// Spares are more of the same products. An item that's brought may be matched to a dearer purchase
// of its own, and then this purchase needs a second one.
type Stage = receipt | rest_of_set | gifts | their_spares | own_spares

// It's none if that's too much work.
pub fn gather(seeker: Seeker, id: UnitId, edit trials: Trials) -> Gathered? {
  claim if result is some(gathered) and gathered.helps {
    seeker.can_be_told(gathered.extras, trials.case, trials.plan)
  }

  home = seeker.home
  looked_at = home.case.visit.receipts.size + 2 * home.case.purchase(id.receipt).units.size
  if not work.afford(edit trials.upkeep, 1000.0 + work.of(looked_at, 4.0)) { return none }

  var extras = List<Extra>()
  for stage in Stage.all {
    // Spares are no use if the extras work already, and are just promised to other items.
    are_spares = stage is :their_spares | :own_spares
    if are_spares and trials.gain(extras, seeker.at, seeker.remedy) > 0 { break }

    // A few spares are usually enough, and there may be thousands at home.
    wanted = wanted_at(stage, home, id)
    var copies = 1
    loop {
      count = extras.size
      extras = home.with_more(extras, wanted, copies)
      trials.upkeep -= work.of(extras.size + wanted.size, 100.0)
      if seeker.is_helped_by(extras, edit trials) { return Gathered { extras, helps: true } }
      if not are_spares or extras.size == count { break }
      copies *= 2
    }
  }

  Gathered { extras, helps: false }
}

fn wanted_at(stage: Stage, home: Home, id: UnitId) -> List<Extra> {
  match stage {
    :receipt => [:receipt(id.receipt)]
    :rest_of_set => home.rest_of_set(id).map(product => Extra.piece(product))
    :gifts => home.other_gifts(id).map(product => Extra.gift(product))
    :their_spares =>
      (home.rest_of_set(id) + home.other_gifts(id)).map(product => Extra.spare(product))
    :own_spares => [:spare(home.case.unit(id).product)]
  }
}
