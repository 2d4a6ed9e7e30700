// Sets and gifts tie the choices for several units together. A search settles one candidate at a
// time, and carries a small tally for each set and gift to tell when its choices conflict.
import ./history { UnitId }
import ./piles { Candidate, Choice, Pile }
import ./policy { Remedy, better, worse }
import ./purchase { Money, Purchase, Unit }

// No unwanted piece may get more than `cap`, which falls as other pieces get less.
data SetTally {
  unsettled: Size,
  granted: Remedy,
  cap: Remedy,
  when_broken: Remedy,
  follows_twin: Bool,  // The tally before this one is for an identical set.
}

// A purchase's spending has to cover the highest minimum of the gifts that are kept.
data GiftTally { unsettled: Size, spend: Money, needed: Money }

// A tally becomes none once its candidates are settled, so that routes that differed in it can
// merge.
pub type Tallies { sets: List<SetTally?> = [], gifts: List<GiftTally?> = [] }

pub fn Tallies.count(self) -> Int { @sets.size + @gifts.size }

pub fn Tallies.open_count(self) -> Int {
  @sets.count(tally => tally is not none) + @gifts.count(tally => tally is not none)
}

// The positions of the tallies that a candidate counts in.
pub type Tie { set: Size? = none, gifts: Size? = none }

pub type Ties { pub readonly start: Tallies, pub readonly by_unit: Map<UnitId, Tie> }

pub fn Ties.new() -> Ties { Ties { start: Tallies {}, by_unit: Map() } }

fn lowers_spend(choice: Choice) -> Bool { purchase.lowers_spend(choice.outcome, choice.reason) }
fn gives_back(choice: Choice) -> Bool { choice.outcome is :given_back }

// Drops the refunds that a purchase's gifts rule out, and adds a tally if the rest could conflict.
pub fn Ties.add_gifts(
  edit self,
  bought: Purchase,
  by_product: Map<Text, Pile>,
  edit candidates: List<Candidate>,
) {
  offered = Set.of(candidates.filter_map(found => if found.choices.any(gives_back) {
    found.id.index
  } else {
    none
  }))

  var highest: Money = 0, needed: Money = 0
  for index, unit in bought.units {
    minimum = unit.minimum_spend() else continue
    highest = max(highest, minimum)
    if not offered.has(index) { needed = max(needed, minimum) }
  }

  spend = bought.spend()
  for edit candidate in candidates {
    if spend - candidate.unit.money_part() < needed {
      candidate.choices.retain(choice => not lowers_spend(choice))
    }
  }

  if highest == 0 or spend - most_withdrawn(candidates, by_product) >= highest { return }
  tied =
    candidates.filter(found => found.choices.any(lowers_spend) or found.choices.any(gives_back))
  for candidate in tied {
    @by_unit.get_or_insert(candidate.id, Tie {}).gifts = @start.gifts.size
  }

  @start.gifts.push(GiftTally { unsettled: tied.size, spend, needed })
}

// The most that a change of mind could take out of these candidates, with one for each item.
fn most_withdrawn(candidates: [Candidate], by_product: Map<Text, Pile>) -> Money {
  var total: Money = 0
  for product, refundable in candidates
      .filter(found => found.choices.any(lowers_spend))
      .group_by(found => found.unit.product) {
    var count = 0
    for at, kind in by_product[product].kinds {
      if refundable.any(
        found => found.choices.any(choice => choice.kind == at and lowers_spend(choice))
      ) {
        count += kind.positions.size
      }
    }

    for money in refundable.map(found => found.unit.money_part()).sorted().last_items(count) {
      total += money
    }
  }

  total
}

// Drops the remedies that a purchase's sets rule out, and adds a tally for each that could be
// whole.
pub fn Ties.add_sets(
  edit self,
  bought: Purchase,
  when_broken: Remedy,
  edit candidates: List<Candidate>,
) {
  sets = bought.sets()
  var previous = List<Unit>()
  for role, members in List
      .filled_by(candidates.size, at => at)
      .group_by(at => candidates[at].unit.role) {
    :piece(set) = role else continue
    pieces = sets[set].map(index => bought.units[index])
    if bought.is_all_credit(sets[set]) {
      for at in members {
        candidates[at].choices.retain(choice => not needs_more_than(:exchange, choice))
      }
    }

    cap = better(when_broken, best_as_a_whole(pieces, members.map(at => candidates[at])))
    for at in members {
      candidates[at].choices.retain(choice => not needs_more_than(cap, choice))
    }

    if cap == when_broken { continue }
    for at in members {
      @by_unit.get_or_insert(candidates[at].id, Tie {}).set = @start.sets.size
    }

    follows_twin = are_twins(previous, pieces)
    @start.sets.push(SetTally {
      unsettled: members.size,
      granted: when_broken,
      cap,
      when_broken,
      follows_twin,
    })

    previous = pieces
  }
}

// The best remedy that every piece of a set has had, or could get now.
fn best_as_a_whole(pieces: [Unit], candidates: [Candidate]) -> Remedy {
  if candidates.size < pieces.count(piece => piece.returned is none) { return :nothing }
  var worst = Remedy.refund
  for piece in pieces {
    if piece.returned is some(past) { worst = worse(worst, past.outcome.remedy) }
  }

  for candidate in candidates {
    var best = Remedy.nothing
    for choice in candidate.choices { best = better(best, choice.outcome.remedy) }
    worst = worse(worst, best)
  }

  worst
}

fn needs_more_than(cap: Remedy, choice: Choice) -> Bool {
  choice.reason is :unwanted and choice.outcome.remedy.beats(cap)
}

fn are_twins(a: [Unit], b: [Unit]) -> Bool {
  a.size == b.size and every at in 0..a.size { (Unit { ..a[at], role: b[at].role }) == b[at] }
}

// Settles a candidate with a choice, or with none to leave it. Returns false if that breaks a rule.
pub fn Tallies.settle(edit self, tie: Tie, unit: Unit, choice: Choice?) -> Bool {
  if tie.set is some(at) {
    var tally = @sets[at] else panic("a tally lasts until its candidates are settled")

    // Identical sets could swap fates, so it's enough to try the earlier one doing no worse.
    if tally.follows_twin and @sets[at - 1] is some(twin) { tally.cap = worse(tally.cap, twin.cap) }
    tally.settle(choice)
    if tally.granted.beats(tally.cap) { return false }
    @sets[at] = if tally.unsettled > 0 { tally } else { none }
  }

  if tie.gifts is some(at) {
    var tally = @gifts[at] else panic("a tally lasts until its candidates are settled")
    tally.settle(unit, choice)
    if tally.spend < tally.needed { return false }
    @gifts[at] = if tally.unsettled > 0 { tally } else { none }
  }

  true
}

fn SetTally.settle(edit self, choice: Choice?) {
  @unsettled -= 1
  remedy = choice?.outcome.remedy else :nothing
  @cap = worse(@cap, better(remedy, @when_broken))
  if choice?.reason == :unwanted { @granted = better(@granted, remedy) }
}

fn GiftTally.settle(edit self, unit: Unit, choice: Choice?) {
  @unsettled -= 1
  if choice is some(chosen) and lowers_spend(chosen) { @spend -= unit.money_part() }
  if unit.minimum_spend() is some(minimum) and choice?.outcome != :given_back {
    @needed = max(@needed, minimum)
  }
}
