// Proves that the rows in excess belong to the system itself. They don't depend on how its rows
// and columns are numbered, or on which largest pairing was found. None of this is ever run.
import ./excess { is_closed, is_excess }
import ./incidence { Incidence }
import ./pairing { Pairing, partner_in }

// A reordering of `0..size`, along with its inverse.
pub spec data Shuffle { to: List<Int>, back: List<Int> }

pub spec fn Shuffle.is_of(self, size: Int) -> Bool {
  @to.size == size
    and @back.size == size
    and every n in 0..size { 0 <= @to[n] < size and @back[@to[n]] == n }
    and every n in 0..size { 0 <= @back[n] < size and @to[@back[n]] == n }
}

pub spec fn Shuffle.unchanged(size: Int) -> Shuffle {
  Shuffle { to: range_list(0, size), back: range_list(0, size) }
}

pub spec fn Shuffle.inverse(self) -> Shuffle { Shuffle { to: @back, back: @to } }

// Whether `b` is `a` with its rows and columns reordered.
pub spec fn is_reordered(a: Incidence, b: Incidence, rows: Shuffle, columns: Shuffle) -> Bool {
  a.rows.size == b.rows.size
    and a.column_count == b.column_count
    and rows.is_of(a.rows.size)
    and columns.is_of(a.column_count)
    and every row in 0..a.rows.size {
      every column in a.rows[row] { b.rows[rows.to[row]].has(columns.to[column]) }
    }
    and every row in 0..b.rows.size {
      every column in b.rows[row] { a.rows[rows.back[row]].has(columns.back[column]) }
    }
}

pub spec fn paired_rows(pairs: Pairing) -> [Int] {
  claim result.all_distinct(row => row) and result.size == pairs.pair_count()
  claim every row in result {
    0 <= row < pairs.column_of.size and pairs.column_of[row] is not none
  }

  claim every row in 0..pairs.column_of.size { pairs.column_of[row] is none or result.has(row) }

  range_list(0, pairs.column_of.size).filter(row => pairs.column_of[row] is not none)
}

// Maps each row that's paired in `b` to a different row that's paired in `a`. An unmarked row
// stands for itself, and a marked one for the row that holds its column.
spec fn counterpart(
  a_pairs: Pairing,
  marks: [Size?],
  b_pairs: Pairing,
  rows: Shuffle,
  columns: Shuffle,
  b_row: Int,
) -> Int {
  if not 0 <= b_row < rows.back.size or b_row >= b_pairs.column_of.size { return -1 }
  row = rows.back[b_row]
  if not 0 <= row < marks.size { return -1 }
  if marks[row] is none { return row }
  b_column = b_pairs.column_of[b_row] else return -1
  if b_column >= columns.back.size { return -1 }
  column = columns.back[b_column]
  if not 0 <= column < a_pairs.row_of.size { return -1 }
  a_pairs.row_of[column] else -1
}

// König's argument: the marks show that no pairing is larger. One that's as large has to pair
// every unmarked row, and give each of the marked rows' columns to a marked row.
pub proof fn count_pairs(
  a: Incidence,
  a_pairs: Pairing,
  marks: [Size?],
  b: Incidence,
  b_pairs: Pairing,
  rows: Shuffle,
  columns: Shuffle,
) {
  require is_reordered(a, b, rows, columns), is_closed(a, a_pairs, marks), b_pairs.fits(b)
  claim paired_rows(b_pairs).size <= paired_rows(a_pairs).size
  claim if paired_rows(b_pairs).size == paired_rows(a_pairs).size {
    every row in 0..a.rows.size {
      if marks[row] is none { b_pairs.column_of[rows.to[row]] is not none }
    }
  }

  claim if paired_rows(b_pairs).size == paired_rows(a_pairs).size {
    every row in 0..a.rows.size {
      if marks[row] is not none and a_pairs.column_of[row] is some(column) {
        b_pairs.row_of[columns.to[column]] is some(holder) and marks[rows.back[holder]] is not none
      }
    }
  }

  prove every b_row in paired_rows(b_pairs) {
    if marks[rows.back[b_row]] is not none {
      b_pairs.column_of[b_row] is some(b_column)
        and a.rows[rows.back[b_row]].has(columns.back[b_column])
        and excess.is_held(a_pairs, marks, columns.back[b_column])
    }
  }

  pigeonhole(
    paired_rows(b_pairs),
    b_row => counterpart(a_pairs, marks, b_pairs, rows, columns, b_row),
    paired_rows(a_pairs),
  )
}

// By induction on a row's distance, every row that's marked in `b` is marked in `a`.
proof fn marks_carry_over(
  a: Incidence,
  a_pairs: Pairing,
  a_marks: [Size?],
  b: Incidence,
  b_pairs: Pairing,
  b_marks: [Size?],
  rows: Shuffle,
  columns: Shuffle,
  limit: Int,
) {
  require is_reordered(a, b, rows, columns),
    is_closed(a, a_pairs, a_marks),
    is_excess(b, b_pairs, b_marks)
  require paired_rows(b_pairs).size == paired_rows(a_pairs).size
  decreases limit
  claim every row in 0..b.rows.size {
    if b_marks[row] is some(distance) and distance < limit { a_marks[rows.back[row]] is not none }
  }

  if limit > 0 {
    marks_carry_over(a, a_pairs, a_marks, b, b_pairs, b_marks, rows, columns, limit - 1)
    count_pairs(a, a_pairs, a_marks, b, b_pairs, rows, columns)
  }
}

// Any two largest pairings of the same system, in any two orders, mark the same rows.
pub proof fn same_rows_are_marked(
  a: Incidence,
  a_pairs: Pairing,
  a_marks: [Size?],
  b: Incidence,
  b_pairs: Pairing,
  b_marks: [Size?],
  rows: Shuffle,
  columns: Shuffle,
) {
  require is_reordered(a, b, rows, columns),
    is_excess(a, a_pairs, a_marks),
    is_excess(b, b_pairs, b_marks)
  claim every row in 0..a.rows.size { (a_marks[row] is none) == (b_marks[rows.to[row]] is none) }

  count_pairs(a, a_pairs, a_marks, b, b_pairs, rows, columns)
  count_pairs(b, b_pairs, b_marks, a, a_pairs, rows.inverse(), columns.inverse())
  marks_carry_over(a, a_pairs, a_marks, b, b_pairs, b_marks, rows, columns, 1 << 57)
  marks_carry_over(
    b,
    b_pairs,
    b_marks,
    a,
    a_pairs,
    a_marks,
    rows.inverse(),
    columns.inverse(),
    1 << 57,
  )
}

pub proof fn transposes_are_reordered(
  a: Incidence,
  b: Incidence,
  a_flipped: Incidence,
  b_flipped: Incidence,
  rows: Shuffle,
  columns: Shuffle,
) {
  require is_reordered(a, b, rows, columns),
    a_flipped.is_transpose_of(a),
    b_flipped.is_transpose_of(b)
  claim is_reordered(a_flipped, b_flipped, columns, rows)
}

// If some pairing leaves no row out, then nor does a largest one.
pub proof fn every_row_is_paired(
  a: Incidence,
  a_pairs: Pairing,
  marks: [Size?],
  b: Incidence,
  b_pairs: Pairing,
  rows: Shuffle,
  columns: Shuffle,
) {
  require is_reordered(a, b, rows, columns), is_closed(a, a_pairs, marks), b_pairs.fits(b)
  require not b_pairs.column_of.has(none)
  claim not a_pairs.column_of.has(none)

  count_pairs(a, a_pairs, marks, b, b_pairs, rows, columns)

  // `b_pairs` has a pair for every row.
  pigeonhole(range_list(0, b.rows.size), row => row, paired_rows(b_pairs))
}

// A system has a complete pairing only if it's square, and then pairing every row is enough.
pub proof fn every_column_is_paired(pairs: Pairing, complete: Pairing) {
  require pairs.column_of.size == complete.column_of.size, pairs.row_of.size == complete.row_of.size
  require not pairs.column_of.has(none), not complete.row_of.has(none)
  claim not pairs.row_of.has(none)

  row_count = pairs.column_of.size
  column_count = pairs.row_of.size
  pigeonhole_in_range(
    range_list(0, column_count),
    column => partner_in(complete.row_of, column),
    0,
    row_count,
  )
  pigeonhole_in_range(
    range_list(0, row_count),
    row => partner_in(pairs.column_of, row),
    0,
    column_count,
  )
}
