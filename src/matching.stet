// Settles a pile that no set or gift ties to anything, which is a plain assignment of items to
// units. Each round takes one more item, by the chain of swaps that gains the most. That leaves the
// best assignment for so many items, so no round has to be undone.
import ./piles { Choice, Pile }
import ./score { Score }
import ./work { Work }

// An item takes a candidate, the item that had it takes another, and so on.
data Chain { gain: Score = Score {}, moves: List<(Size, Choice)> = [] }

// `chosen` has the choice for each of the pile's candidates, which is none if the customer keeps
// it. `left` counts the items of each kind that aren't taken.
pub type Matching { pub readonly chosen: List<Choice?>, left: List<Int> }

pub fn Matching.new(pile: Pile) -> Matching {
  Matching {
    chosen: List.filled(pile.candidates.size, none),
    left: pile.kinds.map(kind => kind.positions.size),
  }
}

// Takes one more item. Returns false if that would gain nothing, and then the choices are the best.
pub fn Matching.improve(edit self, pile: Pile, edit spent: Work) -> Bool {
  moves = best_chain(pile, @chosen, @left, edit spent).moves
  (_, first) = moves.first() else return false
  @left[first.kind] -= 1
  for (at, choice) in moves { @chosen[at] = choice }
  true
}

// The best chain from an item that's left to a free candidate. It has no moves if none gains.
fn best_chain(pile: Pile, chosen: [Choice?], left: [Int], edit spent: Work) -> Chain {
  // For each kind, this is the best chain that ends with such an item in hand.
  var in_hand: List<Chain?> = left.map(count => if count > 0 { Chain {} } else { none })
  var best = Chain {}, passed = 0, looked_at = 0, built = 1

  // A chain needs each kind at most once.
  for _ in pile.kinds {
    var has_swapped = false
    for at, candidate in pile.candidates {
      passed += 1 + candidate.choices.size
      for choice in candidate.choices {
        chain = in_hand[choice.kind] else continue
        looked_at += 1
        gain = chain.gain.plus(choice.gain)
        if chosen[at] is some(ousted) {
          net = gain.minus(ousted.gain)
          if in_hand[ousted.kind] is some(rival) and rival.gain >= net { continue }
          in_hand[ousted.kind] = Chain { gain: net, moves: chain.moves + [(at, choice)] }
          has_swapped = true
          built += 1
        } else if gain > best.gain {
          best = Chain { gain, moves: chain.moves + [(at, choice)] }
          built += 1
        }
      }
    }

    if not has_swapped { break }
  }

  // Each candidate costs more once they outgrow the processor's cache.
  crowding = max(F64(pile.candidates.size + 1).log2() - 12.5, 1.0)
  spent += (work.of(passed, 3.0) + work.of(looked_at, 7.0)) * crowding + work.of(built, 100.0)
  best
}
