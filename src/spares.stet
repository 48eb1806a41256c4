// Says which equations and unknowns could be spared, with no mention of how they're searched for,
// and proves that the search marks just those. None of this is ever run.
import ./excess { distance_of, is_closed, is_excess }
import ./incidence { Incidence }
import ./invariance { Shuffle, is_reordered, paired_rows }
import ./pairing { Pairing, partner_in }

// Whether as many pairs as possible can be made without this equation.
pub spec fn is_spare_equation(system: Incidence, equation: Int) -> Bool {
  opaque

  0 <= equation < system.rows.size and any pairs: Pairing {
    pairs.is_largest(system) and pairs.column_of[equation] is none
  }
}

// Whether as many pairs as possible can be made without this unknown.
pub spec fn is_spare_unknown(system: Incidence, unknown: Int) -> Bool {
  opaque

  0 <= unknown < system.column_count
    and any pairs: Pairing { pairs.is_largest(system) and pairs.row_of[unknown] is none }
}

// What `count_pairs` says of two pairings of the same system.
proof fn compare(system: Incidence, pairs: Pairing, marks: [Size?], other: Pairing) {
  require is_closed(system, pairs, marks), other.fits(system)
  claim other.pair_count() <= pairs.pair_count()
  claim if other.pair_count() == pairs.pair_count() {
    every row in 0..system.rows.size { marks[row] is not none or other.column_of[row] is not none }
  }

  claim if other.pair_count() == pairs.pair_count() {
    every row in 0..system.rows.size {
      marks[row] is none or every column in system.rows[row] { other.row_of[column] is not none }
    }
  }

  rows = Shuffle.unchanged(system.rows.size)
  columns = Shuffle.unchanged(system.column_count)
  invariance.count_pairs(system, pairs, marks, system, other, rows, columns)
}

// The unpaired rows, and those that hold a column with no price, mention only such columns. So no
// pairing could do more for them.
pub proof fn no_bidder_means_largest(system: Incidence, pairs: Pairing, prices: [Int?]) {
  require pairs.is_priced_by(system, prices)
  require every row in 0..system.rows.size {
    pairs.column_of[row] is not none or every column in system.rows[row] { prices[column] is none }
  }

  claim pairs.is_largest(system)

  marks: List<Size?> = pairs.column_of.map(held => {
    if held is some(column) and prices[column] is not none { none } else { some(Size(0)) }
  })

  // Those rows hold every column that they mention, since a free one has a price.
  prove is_closed(system, pairs, marks)
  prove every other: Pairing {
    if other.fits(system) { other.pair_count() <= pairs.pair_count() }
  } by {
    compare(system, pairs, marks, other)
  }
}

// Whether `other` is as large as `pairs` and leaves this marked row out, with no change of partner
// for the rows that are further from an unpaired one.
spec fn leaves_out(
  system: Incidence,
  pairs: Pairing,
  marks: [Size?],
  row: Int,
  other: Pairing,
) -> Bool {
  require is_closed(system, pairs, marks), 0 <= row < marks.size

  other.fits(system)
    and other.pair_count() == pairs.pair_count()
    and other.column_of[row] is none
    and every further in 0..marks.size {
      if distance_of(marks, further) > distance_of(marks, row) {
        other.column_of[further] == pairs.column_of[further]
      }
    }
}

// By induction on its distance, a marked row can be left out: first leave out a nearer row that
// mentions its column, and then hand the column to that row.
proof fn can_be_left_out(system: Incidence, pairs: Pairing, marks: [Size?], row: Size) {
  require is_excess(system, pairs, marks), row < marks.size, marks[row] is not none
  decreases distance_of(marks, row)
  claim any other: Pairing { leaves_out(system, pairs, marks, row, other) }

  if pairs.column_of[row] is some(column) {
    prove every rival in 0..marks.size {
      if 0 <= distance_of(marks, rival) < distance_of(marks, row)
          and system.rows[rival].has(column) {
        any other: Pairing { leaves_out(system, pairs, marks, row, other) }
      }
    } by {
      can_be_left_out(system, pairs, marks, rival)
      prove every nearer: Pairing {
        if leaves_out(system, pairs, marks, rival, nearer) {
          leaves_out(system, pairs, marks, row, nearer.handed_over(row, rival, column))
        }
      }
    }
  } else {
    // It's left out already.
    prove leaves_out(system, pairs, marks, row, pairs)
  }
}

pub proof fn marks_are_the_spare_equations(system: Incidence, pairs: Pairing, marks: [Size?]) {
  require is_excess(system, pairs, marks)
  claim pairs.is_largest(system)
  claim every row in 0..system.rows.size {
    (marks[row] is not none) == is_spare_equation(system, row)
  }

  prove every other: Pairing {
    if other.fits(system) { other.pair_count() <= pairs.pair_count() }
  } by {
    compare(system, pairs, marks, other)
  }

  // No unmarked row is spare.
  prove every other: Pairing {
    if other.is_largest(system) {
      every row in 0..marks.size { marks[row] is not none or other.column_of[row] is not none }
    }
  } by {
    // A pairing that's as large has to pair them all.
    compare(system, pairs, marks, other)
  }

  prove every row in 0..marks.size {
    if marks[row] is not none { is_spare_equation(system, row) }
  } by {
    can_be_left_out(system, pairs, marks, row)
  }
}

pub proof fn spare_equations_mention_no_spare_unknown(
  system: Incidence,
  pairs: Pairing,
  marks: [Size?],
) {
  require is_excess(system, pairs, marks)
  claim every row in 0..system.rows.size {
    if is_spare_equation(system, row) {
      every column in system.rows[row] { not is_spare_unknown(system, column) }
    }
  }

  marks_are_the_spare_equations(system, pairs, marks)
  prove every other: Pairing {
    if other.is_largest(system) {
      every row in 0..marks.size {
        marks[row] is none or every column in system.rows[row] { other.row_of[column] is not none }
      }
    }
  } by {
    compare(system, pairs, marks, other)
  }
}

pub proof fn same_equations_are_spare(
  a: Incidence,
  a_pairs: Pairing,
  a_marks: [Size?],
  b: Incidence,
  b_pairs: Pairing,
  b_marks: [Size?],
  rows: Shuffle,
  columns: Shuffle,
) {
  require is_reordered(a, b, rows, columns),
    is_excess(a, a_pairs, a_marks),
    is_excess(b, b_pairs, b_marks)
  claim every row in 0..a.rows.size {
    is_spare_equation(a, row) == is_spare_equation(b, rows.to[row])
  }

  marks_are_the_spare_equations(a, a_pairs, a_marks)
  marks_are_the_spare_equations(b, b_pairs, b_marks)
  invariance.same_rows_are_marked(a, a_pairs, a_marks, b, b_pairs, b_marks, rows, columns)
}

proof fn transposing_keeps_the_count(pairs: Pairing) {
  claim pairs.transposed().pair_count() == pairs.pair_count()

  flipped = pairs.transposed()
  pigeonhole(paired_rows(pairs), row => partner_in(pairs.column_of, row), paired_rows(flipped))
  pigeonhole(paired_rows(flipped), column => partner_in(pairs.row_of, column), paired_rows(pairs))
}

proof fn transposing_keeps_it_largest(system: Incidence, flipped: Incidence, pairs: Pairing) {
  require flipped.is_transpose_of(system), pairs.is_largest(system)
  claim pairs.transposed().is_largest(flipped)

  // Any rival could be transposed back, with as many pairs.
  transposing_keeps_the_count(pairs)
  prove every other: Pairing {
    if other.fits(flipped) { other.pair_count() <= pairs.pair_count() }
  } by {
    transposing_keeps_the_count(other)
  }
}

pub proof fn spare_unknowns_are_spare_rows(system: Incidence, flipped: Incidence) {
  require flipped.is_transpose_of(system)
  claim every column in 0..system.column_count {
    is_spare_unknown(system, column) == is_spare_equation(flipped, column)
  }

  prove every pairs: Pairing {
    if pairs.is_largest(system) { pairs.transposed().is_largest(flipped) }
  } by {
    transposing_keeps_it_largest(system, flipped, pairs)
  }

  // The same holds the other way round.
  prove every pairs: Pairing {
    if pairs.is_largest(flipped) { pairs.transposed().is_largest(system) }
  } by {
    // Each system is the other's transpose.
    transposing_keeps_it_largest(flipped, system, pairs)
  }
}
