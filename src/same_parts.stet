// The steps toward `guarantees.reordering_keeps_the_parts`. Two orders of a system have the same
// equations and unknowns in their parts, and so they split them into the same parts. None of this
// is ever run.
import ./diagnosis { diagnose }
import ./excess
import ./incidence { Incidence, is_ascending }
import ./invariance { Shuffle, is_reordered }
import ./pairing
import ./parts { Part }
import ./pieces {
  Side, are_overdetermined, are_pieces, are_underdetermined, has_equation, has_unknown,
}
import ./spares

// Whether `b` has just the equations and unknowns of `a`, once they're reordered.
pub spec fn is_same_part(a: Part, b: Part, rows: Shuffle, columns: Shuffle) -> Bool {
  every row in 0..rows.to.size { a.equations.has(row) == b.equations.has(rows.to[row]) }
    and every column in 0..columns.to.size {
      a.unknowns.has(column) == b.unknowns.has(columns.to[column])
    }
}

// Whether each part in either list is also in the other.
pub spec fn are_same_parts(a: [Part], b: [Part], rows: Shuffle, columns: Shuffle) -> Bool {
  every in_a in a {
    any in_b in b { is_same_part(in_a, in_b, rows, columns) }
  }
    and every in_b in b {
      any in_a in a { is_same_part(in_a, in_b, rows, columns) }
    }
}

// However a system is reordered, its parts have the same spare equations and unknowns between them.
pub proof fn same_things_are_spare(a: Incidence, b: Incidence, rows: Shuffle, columns: Shuffle) {
  require is_reordered(a, b, rows, columns)
  claim if diagnose(a) returns :faulty(in_a) and diagnose(b) returns :faulty(in_b) {
    every equation in 0..a.rows.size {
      has_equation(in_a.overdetermined, equation)
        == has_equation(in_b.overdetermined, rows.to[equation])
    }
  }

  claim if diagnose(a) returns :faulty(in_a) and diagnose(b) returns :faulty(in_b) {
    every unknown in 0..a.column_count {
      has_unknown(in_a.underdetermined, unknown)
        == has_unknown(in_b.underdetermined, columns.to[unknown])
    }
  }

  if diagnose(a) returns :faulty(_) and diagnose(b) returns :faulty(_) {
    a_pairs = pairing.largest(a)
    b_pairs = pairing.largest(b)
    spares.same_equations_are_spare(
      a,
      a_pairs,
      excess.find(a, a_pairs),
      b,
      b_pairs,
      excess.find(b, b_pairs),
      rows,
      columns,
    )
    a_flipped = a.transposed()
    b_flipped = b.transposed()
    invariance.transposes_are_reordered(a, b, a_flipped, b_flipped, rows, columns)
    spares.spare_unknowns_are_spare_rows(a, a_flipped)
    spares.spare_unknowns_are_spare_rows(b, b_flipped)
    spares.same_equations_are_spare(
      a_flipped,
      a_pairs.transposed(),
      excess.find(a_flipped, a_pairs.transposed()),
      b_flipped,
      b_pairs.transposed(),
      excess.find(b_flipped, b_pairs.transposed()),
      columns,
      rows,
    )
  }
}

// Whether these are pieces that aren't empty, and that no mention leads from one to another.
spec fn are_whole_pieces(system: Incidence, parts: [Part]) -> Bool {
  are_pieces(system, parts)
    and every part in parts { part.equations.size + part.unknowns.size > 0 }
    and every part in parts {
      every row in 0..system.rows.size {
        every column in system.rows[row] {
          if has_equation(parts, row) and has_unknown(parts, column) {
            part.equations.has(row) == part.unknowns.has(column)
          }
        }
      }
    }
}

// Whether the two lists have the same equations and unknowns, however they're split up.
spec fn list_the_same(a: [Part], b: [Part], rows: Shuffle, columns: Shuffle) -> Bool {
  every row in 0..rows.to.size { has_equation(a, row) == has_equation(b, rows.to[row]) }
    and every column in 0..columns.to.size {
      has_unknown(a, column) == has_unknown(b, columns.to[column])
    }
}

// What these numbers were before they were reordered.
spec fn numbers_before(numbers: [Size], order: Shuffle) -> List<Int> {
  opaque

  require order.is_of(order.to.size), every number in numbers { number < order.to.size }
  claim every n in 0..order.to.size {
    result.has(n) == any number in numbers { number == order.to[n] }
  }

  numbers.map(number => order.back.get(number) else -1)
}

spec fn moved_back(part: Part, rows: Shuffle, columns: Shuffle) -> Side {
  require rows.is_of(rows.to.size), is_ascending(part.equations, rows.to.size)
  require columns.is_of(columns.to.size), is_ascending(part.unknowns, columns.to.size)

  Side {
    equations: numbers_before(part.equations, rows),
    unknowns: numbers_before(part.unknowns, columns),
  }
}

// Whether `b` has all of the equations and unknowns of `a`, once they're reordered.
spec fn is_within(a: Part, b: Part, rows: Shuffle, columns: Shuffle) -> Bool {
  every row in a.equations { row < rows.to.size and b.equations.has(rows.to[row]) }
    and every column in a.unknowns {
      column < columns.to.size and b.unknowns.has(columns.to[column])
    }
}

spec fn overlap(a: Part, b: Part, rows: Shuffle, columns: Shuffle) -> Bool {
  any row in a.equations { row < rows.to.size and b.equations.has(rows.to[row]) }
    or any column in a.unknowns {
      column < columns.to.size and b.unknowns.has(columns.to[column])
    }
}

// A part of `b` cuts no mention in `a`, so it can't split any of that system's parts.
proof fn splits_no_part(
  a: Incidence,
  a_parts: [Part],
  b: Incidence,
  b_parts: [Part],
  rows: Shuffle,
  columns: Shuffle,
  in_a: Part,
  in_b: Part,
) {
  require is_reordered(a, b, rows, columns), list_the_same(a_parts, b_parts, rows, columns)
  require are_whole_pieces(a, a_parts), are_whole_pieces(b, b_parts)
  require a_parts.has(in_a), b_parts.has(in_b)
  claim if overlap(in_a, in_b, rows, columns) { is_within(in_a, in_b, rows, columns) }

  prove pieces.cuts_no_mention(a, a_parts, moved_back(in_b, rows, columns))
}

// Two parts that share anything are each within the other.
proof fn each_part_is_found(
  a: Incidence,
  a_parts: [Part],
  b: Incidence,
  b_parts: [Part],
  rows: Shuffle,
  columns: Shuffle,
  in_a: Part,
) {
  require is_reordered(a, b, rows, columns), list_the_same(a_parts, b_parts, rows, columns)
  require are_whole_pieces(a, a_parts), are_whole_pieces(b, b_parts), a_parts.has(in_a)
  claim any in_b in b_parts { is_same_part(in_a, in_b, rows, columns) }

  prove every in_b in b_parts {
    if overlap(in_a, in_b, rows, columns) { is_same_part(in_a, in_b, rows, columns) }
  } by {
    splits_no_part(a, a_parts, b, b_parts, rows, columns, in_a, in_b)
    splits_no_part(b, b_parts, a, a_parts, rows.inverse(), columns.inverse(), in_b, in_a)
  }

  if in_a.equations.size > 0 {
    prove has_equation(b_parts, rows.to[in_a.equations[0]])
  } else {
    prove has_unknown(b_parts, columns.to[in_a.unknowns[0]])
  }
}

proof fn pieces_match(
  a: Incidence,
  a_parts: [Part],
  b: Incidence,
  b_parts: [Part],
  rows: Shuffle,
  columns: Shuffle,
) {
  require is_reordered(a, b, rows, columns), list_the_same(a_parts, b_parts, rows, columns)
  require are_whole_pieces(a, a_parts), are_whole_pieces(b, b_parts)
  claim are_same_parts(a_parts, b_parts, rows, columns)

  prove every in_a in a_parts {
    any in_b in b_parts { is_same_part(in_a, in_b, rows, columns) }
  } by {
    each_part_is_found(a, a_parts, b, b_parts, rows, columns, in_a)
  }

  prove every in_b in b_parts {
    any in_a in a_parts { is_same_part(in_a, in_b, rows, columns) }
  } by {
    each_part_is_found(b, b_parts, a, a_parts, rows.inverse(), columns.inverse(), in_b)
  }
}

proof fn overdetermined_parts_are_whole(system: Incidence, parts: [Part]) {
  require are_overdetermined(system, parts)
  claim are_whole_pieces(system, parts)
  claim every column in 0..system.column_count {
    has_unknown(parts, column) == any row in 0..system.rows.size {
      has_equation(parts, row) and system.rows[row].has(column)
    }
  }
}

proof fn underdetermined_parts_are_whole(system: Incidence, parts: [Part]) {
  require are_underdetermined(system, parts)
  claim are_whole_pieces(system, parts)
  claim every row in 0..system.rows.size {
    has_equation(parts, row) == any column in system.rows[row] { has_unknown(parts, column) }
  }
}

pub proof fn overdetermined_parts_match(
  a: Incidence,
  a_parts: [Part],
  b: Incidence,
  b_parts: [Part],
  rows: Shuffle,
  columns: Shuffle,
) {
  require is_reordered(a, b, rows, columns)
  require are_overdetermined(a, a_parts), are_overdetermined(b, b_parts)
  require every row in 0..a.rows.size {
    has_equation(a_parts, row) == has_equation(b_parts, rows.to[row])
  }

  claim are_same_parts(a_parts, b_parts, rows, columns)

  overdetermined_parts_are_whole(a, a_parts)
  overdetermined_parts_are_whole(b, b_parts)
  prove every column in 0..a.column_count {
    if has_unknown(a_parts, column) { has_unknown(b_parts, columns.to[column]) }
  }

  pieces_match(a, a_parts, b, b_parts, rows, columns)
}

pub proof fn underdetermined_parts_match(
  a: Incidence,
  a_parts: [Part],
  b: Incidence,
  b_parts: [Part],
  rows: Shuffle,
  columns: Shuffle,
) {
  require is_reordered(a, b, rows, columns)
  require are_underdetermined(a, a_parts), are_underdetermined(b, b_parts)
  require every column in 0..a.column_count {
    has_unknown(a_parts, column) == has_unknown(b_parts, columns.to[column])
  }

  claim are_same_parts(a_parts, b_parts, rows, columns)

  underdetermined_parts_are_whole(a, a_parts)
  underdetermined_parts_are_whole(b, b_parts)

  prove every row in 0..a.rows.size {
    if has_equation(b_parts, rows.to[row]) { has_equation(a_parts, row) }
  }

  pieces_match(a, a_parts, b, b_parts, rows, columns)
}
