// Isolates the parts of a system that have too many or too few equations.
import graph
import ./excess
import ./incidence { Incidence }
import ./pairing { Pairing }
import ./spares { is_spare_equation, is_spare_unknown }

// Both lists are in ascending order.
pub data Part { equations: List<Size> = [], unknowns: List<Size> = [] }

// How many more equations than unknowns it has.
pub fn Part.surplus(self) -> Int { @equations.size - @unknowns.size }

pub spec fn has_equation(parts: [Part], equation: Int) -> Bool {
  any part in parts { part.equations.has(equation) }
}

pub spec fn has_unknown(parts: [Part], unknown: Int) -> Bool {
  any part in parts { part.unknowns.has(unknown) }
}

// Which part each row and column is in, if any.
data Numbering { part_count: Size, of_row: List<Size?>, of_column: List<Size?> }

// Rows in excess are in the same part if they share a column. Parts are numbered in the order of
// their first rows.
fn number_parts(system: Incidence, distances: excess.Distances) -> Numbering {
  claim result.of_row.size == distances.size
  claim every row in 0..distances.size { (result.of_row[row] is none) == (distances[row] is none) }

  var sets = graph.UnionFind.new(), first_row: List<Size?> = List.filled(system.column_count, none)
  for row, distance in distances {
    if distance is none { continue }
    for column in system.rows[row] {
      if first_row[column] is some(first) {
        _ = sets.union(first, row)
      } else {
        first_row[column] = row
      }
    }
  }

  var numbers = Map<Size, Size>(), of_row: List<Size?> = List.filled(distances.size, none)
  for row, distance in distances {
    invariant every other in 0..distances.size {
      (of_row[other] is none) == (other >= row or distances[other] is none)
    }

    if distance is not none {
      of_row[row] = numbers.get_or_insert(sets.find(row), numbers.size)
    }
  }

  Numbering { part_count: numbers.size, of_column: first_row.map(row => of_row[try row]), of_row }
}

// For each part, the positions that are given its number.
fn members(numbers: [Size?], part_count: Size) -> List<List<Size>> {
  claim result.size == part_count
  claim every part in 0..part_count {
    every at in result[part] { at < numbers.size and numbers[at] == part }
  }

  claim every at in 0..numbers.size {
    if numbers[at] is some(part) { part < part_count and result[part].has(at) }
  }

  var lists = List.filled(part_count, List<Size>())
  for at, number in numbers {
    if number is some(part) { lists[part].push(at) }
  }

  lists
}

// Groups the rows in excess, and the columns that they mention, into parts that share no column.
fn group(system: Incidence, distances: excess.Distances) -> List<Part> {
  claim every row in 0..distances.size { has_equation(result, row) == (distances[row] is not none) }

  numbering = number_parts(system, distances)
  rows = members(numbering.of_row, numbering.part_count)
  columns = members(numbering.of_column, numbering.part_count)
  parts = List.filled_by(numbering.part_count, part => Part {
    equations: rows[part],
    unknowns: columns[part],
  })

  parts
}

// The parts with more equations than unknowns. `pairs` has to be a largest pairing.
pub fn overdetermined(system: Incidence, pairs: Pairing) -> List<Part> {
  proved require pairs.fits(system)
  claim pairs.is_largest(system)
  claim every row in 0..system.rows.size {
    has_equation(result, row) == is_spare_equation(system, row)
  }

  distances = excess.find(system, pairs)
  proof spares.marks_are_the_spare_equations(system, pairs, distances)
  group(system, distances)
}

// The parts with fewer equations than unknowns. `pairs` has to be a largest pairing.
pub fn underdetermined(system: Incidence, pairs: Pairing) -> List<Part> {
  proved require pairs.fits(system)
  claim every column in 0..system.column_count {
    has_unknown(result, column) == is_spare_unknown(system, column)
  }

  flipped = system.transposed()
  proof spares.spare_unknowns_are_spare_rows(system, flipped)
  overdetermined(flipped, pairs.transposed())
    .map(part => Part { equations: part.unknowns, unknowns: part.equations })
}
