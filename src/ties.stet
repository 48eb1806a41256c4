// Finds the groups of states that the differentiated equations tie to each other.
import ./parts { Part }
import ./pieces
import ./signature { Signature, Times }

// A connected piece of the differentiated equations, with the variables that they mention.
pub data Tie {
  piece: Part,
  states: List<Size>,  // those of its variables that are under `der` somewhere, in ascending order
  free_values: Int,    // how many initial values can be chosen
}

// Whether the ties are the connected pieces of the differentiated equations, and the variables that
// those mention.
pub spec fn are_ties(signature: Signature, times: [Size], ties: [Tie]) -> Bool {
  found = ties.map(tie => tie.piece)
  pieces.are_pieces(signature.incidence, found)
    and every row in 0..times.size { pieces.has_equation(found, row) == (times[row] > 0) }
    and every piece in found {
      pieces.has_just_mentioned_unknowns(signature.incidence, piece)
    }
}

// The ties are in the order of their first states. `times` has to be the fewest that are enough.
pub fn find(signature: Signature, times: Times) -> List<Tie> {
  proved require times.size == signature.incidence.rows.size
  claim are_ties(signature, times, result)

  written_orders = signature.highest_orders(List.filled(times.size, 0))
  orders = signature.highest_orders(times)
  grouped = parts.group(signature.incidence, times.map(count => count > 0))
  var ties = grouped.map(piece => Tie {
    piece,
    states: piece.unknowns.filter(column => written_orders[column] > 0),
    free_values: piece.unknowns.sum(column => orders[column])
      - piece.equations.sum(row => times[row]),
  })

  // A piece with no state could do with differentiating each of its equations once less.
  ties.sort_by(tie => tie.states.first() else panic("a tie has a state"))

  // Sorting keeps the same pieces.
  spec sorted = ties.map(tie => tie.piece)
  prove every piece in grouped { sorted.has(piece) }
  prove every piece in sorted { grouped.has(piece) }
  prove every side: pieces.Side {
    if pieces.cuts_no_mention(signature.incidence, sorted, side) {
      pieces.cuts_no_mention(signature.incidence, grouped, side)
    }
  }

  ties
}
