// Which variables each equation mentions, and at what order. This is Pryce's signature matrix.
//
// A row is an equation, and a column is a variable together with all of its derivatives.
import ./incidence { Incidence }

// `derivatives` has the columns that are under `der` in each row.
pub data Signature { incidence: Incidence, derivatives: List<Set<Size>> }

// How many times each row is differentiated.
pub type Times = List<Size>

// The order of a column in a row that mentions it, once the rows have been differentiated.
pub spec fn Signature.order_after(self, times: [Size], row: Int, column: Size) -> Int {
  (times.get(row) else 0)
    + if @derivatives.get(row) is some(columns) and columns.has(column) { 1 } else { 0 }
}

// Whether a row then mentions a column at the highest order that any row does.
pub spec fn Signature.has_highest(self, times: [Size], row: Int, column: Size) -> Bool {
  @incidence.mentions(row, column) and every other in 0..@incidence.rows.size {
    if @incidence.rows[other].has(column) {
      @order_after(times, other, column) <= @order_after(times, row, column)
    }
  }
}

// Whether these are the columns' highest orders, with 0 for one that no row mentions.
pub spec fn Signature.are_highest(self, times: [Size], orders: [Size]) -> Bool {
  orders.size == @incidence.column_count
    and every row in 0..@incidence.rows.size {
      every column in @incidence.rows[row] { @order_after(times, row, column) <= orders[column] }
    }
    and every column in 0..orders.size {
      orders[column] == 0 or any row in 0..@incidence.rows.size {
        @incidence.rows[row].has(column) and @order_after(times, row, column) == orders[column]
      }
    }
}

// The order of a column in a row that mentions it, as that's written.
pub fn Signature.order(self, row: Size, column: Size) -> Size {
  if @derivatives[row].has(column) { 1 } else { 0 }
}

// Each column's highest order in any row.
pub fn Signature.highest_orders(self, times: Times) -> List<Size> {
  claim @are_highest(times, result)

  var orders = List.filled(@incidence.column_count, Size(0))
  for row, columns in @incidence.rows {
    for column in columns {
      orders[column] = max(orders[column], times[row] + @order(row, column))
    }
  }

  orders
}

// The system that's left to solve after differentiating. A column's unknown is its highest order,
// and the lower ones count as known.
pub fn Signature.differentiated(self, times: Times) -> Incidence {
  claim result.rows.size == @incidence.rows.size and result.column_count == @incidence.column_count
  claim every row in 0..result.rows.size {
    every column in 0..result.column_count {
      result.rows[row].has(column) == @has_highest(times, row, column)
    }
  }

  highest = @highest_orders(times)
  rows = List.filled_by(@incidence.rows.size, row => {
    @incidence.rows[row].filter(column => times[row] + @order(row, column) == highest[column])
  })

  Incidence.new(rows, @incidence.column_count)
}
