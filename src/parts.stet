// Isolates the parts of a system that have too many or too few equations.
import graph
import ./excess
import ./incidence { Incidence }
import ./pairing { Pairing }

// Both lists are in ascending order.
pub data Part { equations: List<Size> = [], unknowns: List<Size> = [] }

// How many more equations than unknowns it has.
pub fn Part.surplus(self) -> Int { @equations.size - @unknowns.size }

// Groups the rows in excess, and the columns that they mention, into parts that share no column.
// The parts are in the order of their first rows.
fn group(system: Incidence, distances: excess.Distances) -> List<Part> {
  var sets = graph.UnionFind.new(), first_row: List<Size?> = List.filled(system.column_count, none)
  for row, distance in distances {
    if distance is none { continue }
    for column in system.rows[row] {
      if first_row[column] is some(first) {
        _ = sets.union(first, row)
      } else {
        first_row[column] = row
      }
    }
  }

  var parts = Map<Size, Part>()
  for row, distance in distances {
    if distance is not none {
      parts.get_or_insert(sets.find(row), Part {}).equations.push(row)
    }
  }

  for column, first in first_row {
    if first is some(row) {
      parts.get_or_insert(sets.find(row), Part {}).unknowns.push(column)
    }
  }

  parts.values()
}

// The parts with more equations than unknowns. `pairs` has to be a largest pairing.
pub fn overdetermined(system: Incidence, pairs: Pairing) -> List<Part> {
  proved require pairs.fits(system)

  group(system, excess.find(system, pairs))
}

// The parts with fewer equations than unknowns. `pairs` has to be a largest pairing.
pub fn underdetermined(system: Incidence, pairs: Pairing) -> List<Part> {
  proved require pairs.fits(system)

  overdetermined(system.transposed(), pairs.transposed())
    .map(part => Part { equations: part.unknowns, unknowns: part.equations })
}
