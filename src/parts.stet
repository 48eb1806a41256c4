// Isolates the parts of a system that have too many or too few equations.
import ./excess
import ./grouping
import ./incidence { Incidence }
import ./linking { cuts_no_row }
import ./pairing { Pairing }
import ./pieces { Side, are_overdetermined, are_pieces, are_underdetermined, has_equation }
import ./spares

// Both lists are in ascending order.
pub data Part { equations: List<Size> = [], unknowns: List<Size> = [] }

// How many more equations than unknowns it has.
pub fn Part.surplus(self) -> Int { @equations.size - @unknowns.size }

// Groups the marked rows, and the columns that they mention, into parts that share no column.
pub fn group(system: Incidence, is_marked: [Bool]) -> List<Part> {
  proved require is_marked.size == system.rows.size
  claim are_pieces(system, result)
  claim every row in 0..is_marked.size { has_equation(result, row) == is_marked[row] }
  claim every part in result {
    not part.equations.is_empty() and pieces.has_just_mentioned_unknowns(system, part)
  }

  numbering = linking.number_parts(system, is_marked)
  rows = grouping.positions(numbering.of_row, numbering.part_count, part => part)
  columns = grouping.positions(numbering.of_column, numbering.part_count, part => part)
  parts = List.filled_by(numbering.part_count, part => Part {
    equations: rows[part],
    unknowns: columns[part],
  })

  prove every side: Side {
    if pieces.cuts_no_mention(system, parts, side) { cuts_no_row(system, is_marked, side) }
  }

  parts
}

// The parts with more equations than unknowns. `pairs` has to be a largest pairing.
pub fn overdetermined(system: Incidence, pairs: Pairing) -> List<Part> {
  proved require pairs.fits(system)
  claim pairs.is_largest(system) and are_overdetermined(system, result)

  distances = excess.find(system, pairs)
  parts = group(system, distances.map(distance => distance is not none))
  proof spares.marks_are_the_spare_equations(system, pairs, distances)
  prove every part in parts { part.equations.size > part.unknowns.size } by {
    pieces.has_a_surplus(system, pairs, distances, parts, part)
  }

  parts
}

// The parts with fewer equations than unknowns. `pairs` has to be a largest pairing.
pub fn underdetermined(system: Incidence, pairs: Pairing) -> List<Part> {
  proved require pairs.fits(system)
  claim are_underdetermined(system, result)

  flipped = system.transposed()
  flipped_parts = overdetermined(flipped, pairs.transposed())
  parts = flipped_parts.map(part => Part { equations: part.unknowns, unknowns: part.equations })
  proof pieces.flipped_parts_are_underdetermined(system, flipped, parts, flipped_parts)
  parts
}
