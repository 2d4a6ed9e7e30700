// Sorts a visit's items into a pile for each product, and finds the units that could explain them.
import ./history { UnitId }
import ./plan { Case }
import ./policy { Item, Reason }
import ./purchase { Outcome, Unit }
import ./score { Score }
import ./work { Work }

pub data Pile { kinds: List<Kind> = [], candidates: List<Candidate> = [] }

// Identical items, by their positions in the visit. It only matters how many of them are taken.
pub data Kind { item: Item, positions: List<Size> }

// A purchased unit, and each way in which it could be returned.
pub data Candidate { id: UnitId, unit: Unit, choices: List<Choice> }
pub data Choice { kind: Size, reason: Reason, outcome: Outcome, gain: Score }

// The piles by product, with no candidates yet.
pub fn sort_items(items: [Item]) -> Map<Text, Pile> {
  var piles = Map<Text, Pile>()
  for position, item in items {
    edit kinds = piles.get_or_insert(item.product, Pile {}).kinds
    if kinds.find_where(kind => kind.item == item) is some(at) {
      kinds[at].positions.push(position)
    } else {
      kinds.push(Kind { item, positions: [position] })
    }
  }

  piles
}

// The candidates in one purchase, with the choices they'd have if no set or gift stood in the way.
pub fn candidates_in(
  case: Case,
  receipt: Str,
  has_receipt: Bool,
  piles: Map<Text, Pile>,
  edit spent: Work,
) -> List<Candidate> {
  var candidates = List<Candidate>()
  is_in_time = case.is_in_time(receipt)
  for index, unit in case.purchase(receipt).units {
    spent += 5.0
    if not is_in_time and unit.role is not :gift(_) { continue }
    spent += 25.0
    pile = piles.get(unit.product) else continue
    spent += 150.0 + work.of(pile.kinds.size, 60.0)
    id = UnitId { receipt, index }
    if not case.is_returnable(id) { continue }

    facts = case.facts_given(id, has_receipt)
    var choices = List<Choice>()
    for at, kind in pile.kinds {
      reason = kind.item.reason
      for outcome in Outcome.all {
        if not case.permits(outcome, kind.item, facts) { continue }
        gain = Score.of(outcome, reason, unit, facts.age)
        choices.push(Choice { kind: at, reason, outcome, gain })
      }
    }

    if not choices.is_empty() { candidates.push(Candidate { id, unit, choices }) }
  }

  candidates
}

// How many items of each kind have been taken from a pile, as one number with a digit for each
// kind. A kind that can give n items has a digit in base n + 1, so 0 means that none are taken.
pub type Taken = Size

// Returns none if that kind has run out.
pub fn Pile.take_one(self, taken: Taken, kind: Size) -> Taken? {
  place = @place_value(kind)
  count = @most_taken(@kinds[kind])
  if taken / place % (count + 1) < count { taken + place } else { none }
}

fn Pile.most_taken(self, kind: Kind) -> Size { min(kind.positions.size, @candidates.size) }

fn Pile.place_value(self, kind: Size) -> Size {
  var place: Size = 1
  for lower in @kinds[..kind] { place *= @most_taken(lower) + 1 }
  place
}

// A row has the most that the last so many candidates can gain, for each way to have taken items.
// Only the rows for even numbers are kept, since they can fill memory faster than they use up time.
pub type Ceilings { rows: List<List<Score>> }

pub fn Pile.ceilings(self) -> Ceilings {
  var rows: List<List<Score>> = [List.filled(@place_value(@kinds.size), Score {})]
  var left = @candidates.size
  while left >= 2 {
    odd = @row_from(left - 1, rows[rows.size - 1])
    rows.push(@row_from(left - 2, odd))
    left -= 2
  }

  Ceilings { rows }
}

// The most that the candidates from `at` on can gain with the items that are left. Sets and gifts
// can only lower that.
pub fn Pile.ceiling(self, ceilings: Ceilings, at: Size, taken: Taken) -> Score {
  count = @candidates.size - at
  row = ceilings.rows[count / 2]
  if count % 2 == 0 { row[taken] } else { @ceiling_before(row, at, taken) }
}

fn Pile.row_from(self, at: Size, later: [Score]) -> List<Score> {
  List.filled_by(later.size, taken => @ceiling_before(later, at, taken))
}

// `later` is the row for the candidates after this one.
fn Pile.ceiling_before(self, later: [Score], at: Size, taken: Taken) -> Score {
  var best = later[taken]
  for choice in @candidates[at].choices {
    next = @take_one(taken, choice.kind) else continue
    total = choice.gain.plus(later[next])
    if total > best { best = total }
  }

  best
}

pub fn Pile.work_for_ceilings(self) -> Work {
  @row_size() * @candidates.sum(candidate => 25.0 + work.of(candidate.choices.size, 15.0))
}

// While they're filled, there's one more row than is kept.
pub fn Pile.bytes_for_ceilings(self) -> F64 { @row_size() * F64(@candidates.size / 2 + 2) * 48.0 }

fn Pile.row_size(self) -> F64 {
  var size = 1.0
  for kind in @kinds { size *= F64(@most_taken(kind) + 1) }
  size
}
