// Isolates the parts of a system that have too many or too few equations.
import ./excess
import ./incidence { Incidence, is_ascending }
import ./linking { cuts_no_row }
import ./pairing { Pairing }
import ./pieces { Side, are_overdetermined, are_pieces, are_underdetermined, has_equation }
import ./spares

// Both lists are in ascending order.
pub data Part { equations: List<Size> = [], unknowns: List<Size> = [] }

// How many more equations than unknowns it has.
pub fn Part.surplus(self) -> Int { @equations.size - @unknowns.size }

// For each part, the positions that are given its number.
fn members(numbers: [Size?], part_count: Size) -> List<List<Size>> {
  claim result.size == part_count
  claim every part in 0..part_count {
    is_ascending(result[part], numbers.size) and every at in result[part] { numbers[at] == part }
  }

  claim every at in 0..numbers.size {
    if numbers[at] is some(part) { part < part_count and result[part].has(at) }
  }

  var lists = List.filled(part_count, List<Size>())
  for at, number in numbers {
    if number is some(part) { lists[part].push(at) }
  }

  lists
}

// Groups the marked rows, and the columns that they mention, into parts that share no column.
pub fn group(system: Incidence, is_marked: [Bool]) -> List<Part> {
  proved require is_marked.size == system.rows.size
  claim are_pieces(system, result)
  claim every row in 0..is_marked.size { has_equation(result, row) == is_marked[row] }
  claim every part in result {
    not part.equations.is_empty() and pieces.has_just_mentioned_unknowns(system, part)
  }

  numbering = linking.number_parts(system, is_marked)
  rows = members(numbering.of_row, numbering.part_count)
  columns = members(numbering.of_column, numbering.part_count)
  parts = List.filled_by(numbering.part_count, part => Part {
    equations: rows[part],
    unknowns: columns[part],
  })

  prove every side: Side {
    if pieces.cuts_no_mention(system, parts, side) { cuts_no_row(system, is_marked, side) }
  }

  parts
}

// The parts with more equations than unknowns. `pairs` has to be a largest pairing.
pub fn overdetermined(system: Incidence, pairs: Pairing) -> List<Part> {
  proved require pairs.fits(system)
  claim pairs.is_largest(system) and are_overdetermined(system, result)

  distances = excess.find(system, pairs)
  parts = group(system, distances.map(distance => distance is not none))
  proof spares.marks_are_the_spare_equations(system, pairs, distances)
  prove every part in parts { part.equations.size > part.unknowns.size } by {
    pieces.has_a_surplus(system, pairs, distances, parts, part)
  }

  parts
}

// The parts with fewer equations than unknowns. `pairs` has to be a largest pairing.
pub fn underdetermined(system: Incidence, pairs: Pairing) -> List<Part> {
  proved require pairs.fits(system)
  claim are_underdetermined(system, result)

  flipped = system.transposed()
  flipped_parts = overdetermined(flipped, pairs.transposed())
  parts = flipped_parts.map(part => Part { equations: part.unknowns, unknowns: part.equations })
  proof pieces.flipped_parts_are_underdetermined(system, flipped, parts, flipped_parts)
  parts
}
