// Small systems of equations, and slow, obvious answers about them. Nothing here calls the code
// that it checks.
import ./incidence { Incidence }
import ./signature { Signature, Times }

pub type Column = Int where 0 <= it < 6
pub type Row = List<Column> where it.size <= 4
pub type Rows = List<Row> where it.size <= 7

// A system with just enough columns for these rows.
pub fn system_of(rows: Rows) -> Incidence {
  column_count = (rows.flat_map(row => row).max() else -1) + 1
  Incidence.new(rows.map(row => row.map(column => Size(column))), column_count)
}

// Every system of this shape is given by one number below 2^(row_count * column_count).
pub fn numbered_system(row_count: Size, column_count: Size, number: Int) -> Incidence {
  var rows = List.filled(row_count, List<Size>())
  for cell in 0..row_count * column_count {
    if ((number >> cell) & 1) == 1 { rows[cell / column_count].push(cell % column_count) }
  }

  Incidence.new(rows, column_count)
}

// The most pairs that these rows can make without the columns that are taken, by trying every way.
pub fn most_pairs(rows: [List<Size>], taken: [Size] = []) -> Int {
  [first, ..] = rows else return 0
  var best = most_pairs(rows[1..], taken)
  for column in first {
    if not taken.has(column) {
      best = max(best, 1 + most_pairs(rows[1..], taken + [column]))
    }
  }

  best
}

// The equations that can be deleted without the loss of a pair.
pub fn spare_rows(system: Incidence) -> List<Size> {
  var spare = List<Size>()
  for row in 0..system.rows.size {
    var others = copy system.rows
    others.remove(row)
    if most_pairs(others) == most_pairs(system.rows) { spare.push(row) }
  }

  spare
}

// The unknowns that can be left out without the loss of a pair.
pub fn spare_columns(system: Incidence) -> List<Size> {
  var spare = List<Size>()
  for column in 0..system.column_count {
    if most_pairs(system.rows, [column]) == most_pairs(system.rows) { spare.push(column) }
  }

  spare
}

// Whether these equations mention only as many unknowns as there are of them, so that they can be
// solved with no others. Bit n of `chosen` stands for equation n.
fn is_self_contained(system: Incidence, chosen: Int) -> Bool {
  var equations = 0, unknowns = Set<Size>()
  for row, columns in system.rows {
    if ((chosen >> row) & 1) == 0 { continue }
    equations += 1
    unknowns.extend(columns)
  }

  unknowns.size == equations
}

// Whether neither of two equations in a sound system can be solved without the other.
pub fn are_inseparable(system: Incidence, one: Size, other: Size) -> Bool {
  for chosen in 0..1 << system.rows.size {
    has_just_one = ((chosen >> one) & 1) != ((chosen >> other) & 1)
    if has_just_one and is_self_contained(system, chosen) { return false }
  }

  true
}

fn order_in(signature: Signature, times: Times, row: Size, column: Size) -> Int {
  times[row] + signature.derivatives[row].count(under_der => under_der == column)
}

// For each equation, the variables that no equation has at a higher order than it does.
pub fn unknowns_after(signature: Signature, times: Times) -> List<List<Size>> {
  rows = signature.incidence.rows
  var orders = List.filled(signature.incidence.column_count, List<Int>())
  for row, columns in rows {
    for column in columns { orders[column].push(order_in(signature, times, row, column)) }
  }

  List.filled_by(rows.size, row => rows[row].filter(column => {
    orders[column].all(order => order <= order_in(signature, times, row, column))
  }))
}

// Every way to differentiate each equation up to `most` times that lets all of them be paired.
pub fn workable_times(signature: Signature, most: Size) -> List<Times> {
  var choices: List<Times> = [[]]
  for _ in signature.incidence.rows {
    choices = choices.flat_map(start => List.filled_by(most + 1, count => start + [Size(count)]))
  }

  choices.filter(times => most_pairs(unknowns_after(signature, times)) == times.size)
}
