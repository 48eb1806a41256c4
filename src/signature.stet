// Which variables each equation mentions, and at what order. This is Pryce's signature matrix.
//
// A row is an equation, and a column is a variable together with all of its derivatives.
import ./incidence { Incidence }

// `derivatives` has the columns that are under `der` in each row.
pub data Signature { incidence: Incidence, derivatives: List<Set<Size>> }

// How many times each row is differentiated.
pub type Times = List<Size>

// The order of a column in a row that mentions it, as that's written.
pub fn Signature.order(self, row: Size, column: Size) -> Size {
  if @derivatives[row].has(column) { 1 } else { 0 }
}

// Each column's highest order in any row.
pub fn Signature.highest_orders(self, times: Times) -> List<Size> {
  var orders = List.filled(@incidence.column_count, Size(0))
  for row, columns in @incidence.rows {
    for column in columns {
      orders[column] = max(orders[column], times[row] + @order(row, column))
    }
  }

  orders
}

// The system that's left to solve after differentiating. A column's unknown is its highest order,
// and the lower ones count as known.
pub fn Signature.differentiated(self, times: Times) -> Incidence {
  highest = @highest_orders(times)
  rows = List.filled_by(@incidence.rows.size, row => {
    @incidence.rows[row].filter(column => times[row] + @order(row, column) == highest[column])
  })

  Incidence.new(rows, @incidence.column_count)
}
