// Works out which rows in excess belong in the same part.
import graph
import ./excess
import ./incidence { Incidence }
import ./pieces { Side }

// Whether every row in excess is on the same side as the columns that it mentions.
pub spec fn cuts_no_row(system: Incidence, distances: [Size?], side: Side) -> Bool {
  distances.size == system.rows.size and every row in 0..distances.size {
    if distances[row] is not none {
      every column in system.rows[row] { side.equations.has(row) == side.unknowns.has(column) }
    }
  }
}

// The sets of rows that are linked, and for each column, the first row in excess that mentions it.
data Links { sets: graph.UnionFind, first_row: List<Size?> }

// Whether the rows before `end` have been linked, and nothing has been linked without a reason.
spec fn Links.cover(self, system: Incidence, distances: [Size?], end: Int) -> Bool {
  end <= distances.size == system.rows.size
    and @first_row.size == system.column_count
    and every column in 0..system.column_count {
      if @first_row[column] is some(first) {
        system.mentions(first, column) and distances[first] is not none
      }
    }
    and every row in 0..end {
      distances[row] is none or every column in system.rows[row] { @has_linked(row, column) }
    }
    and every side: Side {
      if cuts_no_row(system, distances, side) {
        every row in 0..distances.size {
          side.equations.has(@sets.smallest_in_set(row)) == side.equations.has(row)
        }
      }
    }
}

spec fn Links.has_linked(self, row: Int, column: Int) -> Bool {
  @first_row.get(column) is some(some(first))
    and @sets.smallest_in_set(first) == @sets.smallest_in_set(row)
}

// Rows in excess are linked if they share a column, directly or through others.
fn link(system: Incidence, distances: excess.Distances) -> Links {
  proved require distances.size == system.rows.size
  claim result.cover(system, distances, distances.size)

  var links = Links {
    sets: graph.UnionFind.new(),
    first_row: List.filled(system.column_count, none),
  }

  for row, distance in distances {
    if distance is none { continue }
    for at, column in system.rows[row] {
      invariant links.cover(system, distances, row)
      invariant every done in 0..at { links.has_linked(row, system.rows[row][done]) }

      if links.first_row[column] is some(first) {
        _ = links.sets.union(first, row)
      } else {
        links.first_row[column] = row
      }
    }
  }

  links
}

// Which part each row and column is in, if any.
pub data Numbering { part_count: Size, of_row: List<Size?>, of_column: List<Size?> }

// Whether the rows in excess and their columns are numbered, alike just where they're linked.
pub spec fn Numbering.fits(self, system: Incidence, distances: [Size?]) -> Bool {
  @of_row.size == distances.size == system.rows.size
    and @of_column.size == system.column_count
    and every row in 0..distances.size { (@of_row[row] is none) == (distances[row] is none) }
    and every part in 0..@part_count { @of_row.has(part) }
    and every row in 0..distances.size {
      @of_row[row] is none
        or every column in system.rows[row] { @of_column[column] == @of_row[row] }
    }
    and every column in 0..system.column_count {
      @of_column[column] is none or any row in 0..distances.size {
        @of_row[row] == @of_column[column] and system.mentions(row, column)
      }
    }
    and every side: Side {
      if cuts_no_row(system, distances, side) {
        every row in 0..distances.size {
          every other in 0..distances.size {
            if @of_row[row] is not none and @of_row[row] == @of_row[other] {
              side.equations.has(row) == side.equations.has(other)
            }
          }
        }
      }
    }
}

// Parts are numbered in the order of their first rows.
pub fn number_parts(system: Incidence, distances: excess.Distances) -> Numbering {
  proved require distances.size == system.rows.size
  claim result.fits(system, distances)

  links = link(system, distances)
  leaders = links.sets.labels(distances.size)
  var numbers = Map<Size, Size>(), of_row: List<Size?> = List.filled(distances.size, none)
  for row, distance in distances {
    invariant every other in 0..distances.size {
      (of_row[other] is none) == (other >= row or distances[other] is none)
    }

    invariant every other in 0..distances.size {
      of_row[other] is none or numbers.get(leaders[other]) == of_row[other]
    }

    invariant every at, entry in numbers.entry_list() { entry.value == at }
    invariant every part in 0..numbers.size { of_row.has(part) }

    if distance is not none {
      of_row[row] = numbers.get_or_insert(leaders[row], numbers.size)
    }
  }

  of_column = links.first_row.map(row => of_row[try row])
  Numbering { part_count: numbers.size, of_row, of_column }
}
