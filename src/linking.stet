// Works out which marked rows belong in the same part.
import graph
import ./incidence { Incidence }
import ./pieces { Side }

// Whether every marked row is on the same side as the columns that it mentions.
pub spec fn cuts_no_row(system: Incidence, is_marked: [Bool], side: Side) -> Bool {
  is_marked.size == system.rows.size and every row in 0..is_marked.size {
    if is_marked[row] {
      every column in system.rows[row] { side.equations.has(row) == side.unknowns.has(column) }
    }
  }
}

// The sets of rows that are linked, and for each column, the first marked row that mentions it.
data Links { sets: graph.UnionFind, first_row: List<Size?> }

// Whether the rows before `end` have been linked, and nothing has been linked without a reason.
spec fn Links.cover(self, system: Incidence, is_marked: [Bool], end: Int) -> Bool {
  end <= is_marked.size == system.rows.size
    and @first_row.size == system.column_count
    and every column in 0..system.column_count {
      if @first_row[column] is some(first) { system.mentions(first, column) and is_marked[first] }
    }
    and every row in 0..end {
      not is_marked[row] or every column in system.rows[row] { @has_linked(row, column) }
    }
    and every side: Side {
      if cuts_no_row(system, is_marked, side) {
        every row in 0..is_marked.size {
          side.equations.has(@sets.smallest_in_set(row)) == side.equations.has(row)
        }
      }
    }
}

spec fn Links.has_linked(self, row: Int, column: Int) -> Bool {
  @first_row.get(column) is some(some(first))
    and @sets.smallest_in_set(first) == @sets.smallest_in_set(row)
}

// Marked rows are linked if they share a column, directly or through others.
fn link(system: Incidence, is_marked: [Bool]) -> Links {
  proved require is_marked.size == system.rows.size
  claim result.cover(system, is_marked, is_marked.size)

  var links = Links {
    sets: graph.UnionFind.new(),
    first_row: List.filled(system.column_count, none),
  }

  for row in 0..is_marked.size {
    if not is_marked[row] { continue }
    for at, column in system.rows[row] {
      invariant links.cover(system, is_marked, row)
      invariant every done in 0..at { links.has_linked(row, system.rows[row][done]) }

      if links.first_row[column] is some(first) {
        _ = links.sets.union(first, row)
      } else {
        links.first_row[column] = row
      }
    }
  }

  links
}

// Which part each row and column is in, if any.
pub data Numbering { part_count: Size, of_row: List<Size?>, of_column: List<Size?> }

// Whether the marked rows and their columns are numbered, alike just where they're linked.
pub spec fn Numbering.fits(self, system: Incidence, is_marked: [Bool]) -> Bool {
  @of_row.size == is_marked.size == system.rows.size
    and @of_column.size == system.column_count
    and every row in 0..is_marked.size { (@of_row[row] is not none) == is_marked[row] }
    and every part in 0..@part_count { @of_row.has(part) }
    and every row in 0..is_marked.size {
      @of_row[row] is none
        or every column in system.rows[row] { @of_column[column] == @of_row[row] }
    }
    and every column in 0..system.column_count {
      @of_column[column] is none or any row in 0..is_marked.size {
        @of_row[row] == @of_column[column] and system.mentions(row, column)
      }
    }
    and every side: Side {
      if cuts_no_row(system, is_marked, side) {
        every row in 0..is_marked.size {
          every other in 0..is_marked.size {
            if @of_row[row] is not none and @of_row[row] == @of_row[other] {
              side.equations.has(row) == side.equations.has(other)
            }
          }
        }
      }
    }
}

// Parts are numbered in the order of their first rows.
pub fn number_parts(system: Incidence, is_marked: [Bool]) -> Numbering {
  proved require is_marked.size == system.rows.size
  claim result.fits(system, is_marked)

  links = link(system, is_marked)
  leaders = links.sets.labels(is_marked.size)
  var numbers = Map<Size, Size>(), of_row: List<Size?> = List.filled(is_marked.size, none)
  for row in 0..is_marked.size {
    invariant every other in 0..is_marked.size {
      (of_row[other] is none) == (other >= row or not is_marked[other])
    }

    invariant every other in 0..is_marked.size {
      of_row[other] is none or numbers.get(leaders[other]) == of_row[other]
    }

    invariant every at, entry in numbers.entry_list() { entry.value == at }
    invariant every part in 0..numbers.size { of_row.has(part) }

    if is_marked[row] {
      of_row[row] = numbers.get_or_insert(leaders[row], numbers.size)
    }
  }

  of_column = links.first_row.map(row => of_row[try row])
  Numbering { part_count: numbers.size, of_row, of_column }
}
