// Finds the groups of states that the differentiated equations tie to each other.
import ./parts { Part }
import ./signature { Signature, Times }

// A connected piece of the differentiated equations, with the variables that they mention.
pub data Tie {
  piece: Part,
  states: List<Size>,  // those of its variables that are under `der` somewhere, in ascending order
  free_values: Int,    // how many initial values can be chosen
}

// The ties are in the order of their first states. `times` has to be the fewest that are enough.
pub fn find(signature: Signature, times: Times) -> List<Tie> {
  proved require times.size == signature.incidence.rows.size

  written_orders = signature.highest_orders(List.filled(times.size, 0))
  orders = signature.highest_orders(times)
  marks: List<Size?> = times.map(count => if count > 0 { some(count) } else { none })
  var ties = parts.group(signature.incidence, marks).map(piece => Tie {
    piece,
    states: piece.unknowns.filter(column => written_orders[column] > 0),
    free_values: piece.unknowns.sum(column => orders[column])
      - piece.equations.sum(row => times[row]),
  })

  // A piece with no state could do with differentiating each of its equations once less.
  ties.sort_by(tie => tie.states.first() else panic("a tie has a state"))
  ties
}
