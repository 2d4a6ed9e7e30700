// Settles a pile that no set or gift ties to anything, which is a plain assignment of items to
// units. Each round takes one more item, by the chain of swaps that gains the most. That leaves the
// best assignment for so many items, so no round has to be undone.
import ./piles { Choice, Pile }
import ./score { Score }

// An item takes a candidate, the item that had it takes another, and so on.
data Chain { gain: Score = Score {}, moves: List<(Size, Choice)> = [] }

// The choice for each of the pile's candidates, which is none if the customer keeps it.
pub fn best_choices(pile: Pile) -> List<Choice?> {
  var chosen: List<Choice?> = List.filled(pile.candidates.size, none)
  var left = pile.kinds.map(kind => kind.positions.size)
  loop {
    moves = best_chain(pile, chosen, left).moves
    (_, first) = moves.first() else return chosen
    left[first.kind] -= 1
    for (at, choice) in moves { chosen[at] = choice }
  }
}

// The best chain from an item that's left to a free candidate. It has no moves if none gains.
fn best_chain(pile: Pile, chosen: [Choice?], left: [Int]) -> Chain {
  // For each kind, this is the best chain that ends with such an item in hand.
  var in_hand: List<Chain?> = left.map(count => if count > 0 { Chain {} } else { none })
  var best = Chain {}

  // A chain needs each kind at most once.
  for _ in pile.kinds {
    for at, candidate in pile.candidates {
      for choice in candidate.choices {
        chain = in_hand[choice.kind] else continue
        gain = chain.gain.plus(choice.gain)
        if chosen[at] is some(ousted) {
          net = gain.minus(ousted.gain)
          if in_hand[ousted.kind] is some(rival) and rival.gain >= net { continue }
          in_hand[ousted.kind] = Chain { gain: net, moves: chain.moves + [(at, choice)] }
        } else if gain > best.gain {
          best = Chain { gain, moves: chain.moves + [(at, choice)] }
        }
      }
    }
  }

  best
}
