// Which equations mention which unknowns, with all names and arithmetic left out.
//
// A row is an equation and a column is an unknown. The neutral words let one piece of code answer
// a question about equations, and then the same question about unknowns on the transpose.

pub type Incidence { pub readonly rows: List<List<Size>>, pub readonly column_count: Size }
  claim every row in 0..@rows.size {
    every column in @rows[row] { column < @column_count }
  }

pub fn Incidence.new(take rows: List<List<Size>>, column_count: Size) -> Incidence {
  require rows.all(row => row.all(column => column < column_count))
  claim result.rows == old rows and result.column_count == column_count

  Incidence { rows, column_count }
}
