// What's promised of `diagnose`, beyond its own claim. These compare it with other pairings, and
// with itself on a reordered system. None of this is ever run.
import ./diagnosis { diagnose }
import ./excess
import ./incidence { Incidence }
import ./invariance { Shuffle, is_reordered }
import ./pairing { Pairing }
import ./pieces
import ./same_parts { are_same_parts }
import ./spares

// However a system is reordered, it has the same parts, and each lists the same equations and
// unknowns.
pub proof fn reordering_keeps_the_parts(
  a: Incidence,
  b: Incidence,
  rows: Shuffle,
  columns: Shuffle,
) {
  require is_reordered(a, b, rows, columns)
  claim if diagnose(a) returns :faulty(in_a) and diagnose(b) returns :faulty(in_b) {
    are_same_parts(in_a.overdetermined, in_b.overdetermined, rows, columns)
      and are_same_parts(in_a.underdetermined, in_b.underdetermined, rows, columns)
  }

  if diagnose(a) returns :faulty(in_a) and diagnose(b) returns :faulty(in_b) {
    same_parts.same_things_are_spare(a, b, rows, columns)
    same_parts.overdetermined_parts_match(
      a, in_a.overdetermined, b, in_b.overdetermined, rows, columns,
    )
    same_parts.underdetermined_parts_match(
      a, in_a.underdetermined, b, in_b.underdetermined, rows, columns,
    )
  }
}

// Nothing is said both to have too many equations and to have too few.
pub proof fn no_part_is_blamed_both_ways(system: Incidence) {
  claim if diagnose(system) returns :faulty(faults) {
    every over in faults.overdetermined {
      every under in faults.underdetermined { pieces.are_apart(over, under) }
    }
  }

  if diagnose(system) returns :faulty(_) {
    pairs = pairing.largest(system)
    spares.spare_equations_mention_no_spare_unknown(system, pairs, excess.find(system, pairs))
  }
}

// If there's any way to pair up all of the equations and unknowns, in any order, the system isn't
// called faulty. One that's called sound comes with such a pairing, so the verdict is always right.
pub proof fn a_sound_system_is_never_blamed(
  a: Incidence,
  b: Incidence,
  b_pairs: Pairing,
  rows: Shuffle,
  columns: Shuffle,
) {
  require is_reordered(a, b, rows, columns), b_pairs.fits(b)
  require not b_pairs.column_of.has(none), not b_pairs.row_of.has(none)
  claim if diagnose(a) returns found { found is :sound(_) }

  if diagnose(a) returns :faulty(_) {
    a_pairs = pairing.largest(a)
    invariance.every_row_is_paired(a, a_pairs, excess.find(a, a_pairs), b, b_pairs, rows, columns)
    invariance.every_column_is_paired(a_pairs, b_pairs)
  }
}
