// Which equations mention which unknowns, with all names and arithmetic left out.
//
// A row is an equation and a column is an unknown. The neutral words let one piece of code answer
// a question about equations, and then the same question about unknowns on the transpose.

pub type Incidence { pub readonly rows: List<List<Size>>, pub readonly column_count: Size }
  claim every row in 0..@rows.size {
    every column in @rows[row] { column < @column_count }
  }

pub fn Incidence.new(take rows: List<List<Size>>, column_count: Size) -> Incidence {
  require rows.all(row => row.all(column => column < column_count))
  claim result.rows == old rows and result.column_count == column_count

  Incidence { rows, column_count }
}

pub spec fn Incidence.mentions(self, row: Int, column: Int) -> Bool {
  0 <= row < @rows.size and @rows[row].has(column)
}

// Whether these rows or columns are below `limit`, in ascending order and with no repeats.
pub spec fn is_ascending(numbers: [Size], limit: Int) -> Bool {
  every later in 0..numbers.size {
    numbers[later] < limit and every earlier in 0..later { numbers[earlier] < numbers[later] }
  }
}

// Whether `other` is this system with its rows and columns exchanged.
pub spec fn Incidence.is_transpose_of(self, other: Incidence) -> Bool {
  @rows.size == other.column_count
    and @column_count == other.rows.size
    and every row in 0..other.rows.size {
      every column in 0..other.column_count {
        other.rows[row].has(column) == @rows[column].has(row)
      }
    }
}

pub fn Incidence.transposed(self) -> Incidence {
  claim result.is_transpose_of(self)

  var rows_of = List.filled(@column_count, List<Size>())
  for row in 0..@rows.size {
    invariant every column in 0..@column_count {
      every other in rows_of[column] { other < row and @rows[other].has(column) }
    }

    invariant every other in 0..row {
      every column in @rows[other] { rows_of[column].has(other) }
    }

    for mentioned in @rows[row] { rows_of[mentioned].push(row) }
  }

  Incidence { rows: rows_of, column_count: @rows.size }
}
