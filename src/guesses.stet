// Older programs saved less than cancelling needs to know. These guesses stand in for what they
// left out, and make no difference to a history that today's program wrote.
import ./policy { Remedy }
import ./purchase { Unit }

// Returns from before there was cancelling have no policy on record. This holds the sets of which
// another slip can only have refunded an unwanted piece because the policy refunded broken sets.
// Under any other, that slip would have been the last, each piece would be refunded, and those on
// the slip that's being cancelled would be faulty.
pub type SetGuesses { refunded_broken: Set<Size> }

pub fn SetGuesses.new(units: [Unit], slip: Str) -> SetGuesses {
  var sets = Set<Size>()
  for unit in units {
    :piece(set) = unit.role else continue
    is_change_of_mind = unit.is_on(slip) and unit.returned?.reason == :unwanted
    if is_change_of_mind or unit.returned?.outcome != :refunded { sets.add(set) }
  }

  SetGuesses { refunded_broken: sets }
}

// What a broken set got when this one came back. That's the default, unless the set shows
// otherwise.
pub fn SetGuesses.broken_set(self, set: Size) -> Remedy {
  if @refunded_broken.has(set) { :refund } else { :exchange }
}

// The oldest histories have exchanges with no replacement, and what seems to be one was then part
// of the sale. This says whether any of a slip's seeming replacements is listed too early to be
// one.
pub fn any_was_sold(units: [Unit], slip: Str, replacements: [Int]) -> Bool {
  if replacements.is_empty() { return false }
  last_on_slip =
    units.find_last_where(unit => unit.is_on(slip)) else panic("the slip exchanged a gift")
  earliest = max(last_on_slip + 1, units.size - units.count(unit => unit.is_exchanged_gift()))
  replacements.any(at => at < earliest)
}
