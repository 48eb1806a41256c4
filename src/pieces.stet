// Says just what the parts of a faulty system have to be. None of this is ever run.
import ./excess { distance_of, is_excess }
import ./incidence { Incidence, is_ascending }
import ./pairing { Pairing, partner_in }
import ./parts { Part }
import ./spares { is_spare_equation, is_spare_unknown }

pub spec fn has_equation(parts: [Part], equation: Int) -> Bool {
  any part in parts { part.equations.has(equation) }
}

pub spec fn has_unknown(parts: [Part], unknown: Int) -> Bool {
  any part in parts { part.unknowns.has(unknown) }
}

// Whether the parts are the connected pieces of the spare equations and the unknowns that those
// mention, and each has more equations than unknowns.
pub spec fn are_overdetermined(system: Incidence, parts: [Part]) -> Bool {
  are_pieces(system, parts)
    and every equation in 0..system.rows.size {
      has_equation(parts, equation) == is_spare_equation(system, equation)
    }
    and every part in parts {
      part.equations.size > part.unknowns.size and has_just_mentioned_unknowns(system, part)
    }
}

// Whether the parts are the connected pieces of the spare unknowns and the equations that mention
// those, and each has fewer equations than unknowns.
pub spec fn are_underdetermined(system: Incidence, parts: [Part]) -> Bool {
  are_pieces(system, parts)
    and every unknown in 0..system.column_count {
      has_unknown(parts, unknown) == is_spare_unknown(system, unknown)
    }
    and every part in parts {
      part.equations.size < part.unknowns.size and has_just_mentioning_equations(system, part)
    }
}

// Whether a part's unknowns are just those that its equations mention.
pub spec fn has_just_mentioned_unknowns(system: Incidence, part: Part) -> Bool {
  every unknown in 0..system.column_count {
    part.unknowns.has(unknown)
      == any equation in part.equations { system.mentions(equation, unknown) }
  }
}

// Whether a part's equations are just those that mention its unknowns.
pub spec fn has_just_mentioning_equations(system: Incidence, part: Part) -> Bool {
  every equation in 0..system.rows.size {
    part.equations.has(equation)
      == any unknown in part.unknowns { system.mentions(equation, unknown) }
  }
}

// Whether nothing is listed twice, and no part could be split.
pub spec fn are_pieces(system: Incidence, parts: [Part]) -> Bool {
  every part in parts {
    is_ascending(part.equations, system.rows.size)
      and is_ascending(part.unknowns, system.column_count)
  }
    and every one in 0..parts.size {
      every other in 0..parts.size { one == other or are_apart(parts[one], parts[other]) }
    }
    and every side: Side {
      if cuts_no_mention(system, parts, side) {
        every part in parts { side.has_all(part) or side.has_none(part) }
      }
    }
}

pub spec fn are_apart(one: Part, other: Part) -> Bool {
  every equation in one.equations { not other.equations.has(equation) }
    and every unknown in one.unknowns { not other.unknowns.has(unknown) }
}

// What's on one side of a cut through a system.
pub spec data Side { equations: List<Int>, unknowns: List<Int> }

pub spec fn Side.has_all(self, part: Part) -> Bool {
  every equation in part.equations { @equations.has(equation) }
    and every unknown in part.unknowns { @unknowns.has(unknown) }
}

pub spec fn Side.has_none(self, part: Part) -> Bool {
  every equation in part.equations { not @equations.has(equation) }
    and every unknown in part.unknowns { not @unknowns.has(unknown) }
}

// Whether, within each part, an equation is on the same side as the unknowns that it mentions.
pub spec fn cuts_no_mention(system: Incidence, parts: [Part], side: Side) -> Bool {
  every part in parts {
    every equation in part.equations {
      every unknown in part.unknowns {
        if system.mentions(equation, unknown) {
          side.equations.has(equation) == side.unknowns.has(unknown)
        }
      }
    }
  }
}

// Whether a part's rows are marked, and no other marked row mentions its columns.
spec fn is_marked_piece(system: Incidence, marks: [Size?], part: Part) -> Bool {
  marks.size == system.rows.size
    and is_ascending(part.equations, system.rows.size)
    and is_ascending(part.unknowns, system.column_count)
    and has_just_mentioned_unknowns(system, part)
    and every row in part.equations { marks[row] is not none }
    and every row in 0..marks.size {
      every column in part.unknowns {
        if marks[row] is not none and system.mentions(row, column) { part.equations.has(row) }
      }
    }
}

// A paired row shares its column with one that's nearer to an unpaired row, and so on.
proof fn has_an_unpaired_row(
  system: Incidence,
  pairs: Pairing,
  marks: [Size?],
  part: Part,
  row: Size,
) {
  require is_excess(system, pairs, marks), is_marked_piece(system, marks, part)
  require part.equations.has(row)
  decreases distance_of(marks, row)
  claim any unpaired in part.equations { pairs.column_of[unpaired] is none }

  if pairs.column_of[row] is some(column) {
    prove every rival in 0..marks.size {
      if 0 <= distance_of(marks, rival) < distance_of(marks, row)
          and system.rows[rival].has(column) {
        any unpaired in part.equations { pairs.column_of[unpaired] is none }
      }
    } by {
      has_an_unpaired_row(system, pairs, marks, part, rival)
    }
  }
}

// Each of a part's unknowns is paired with a different one of its equations, and one is left over.
pub proof fn has_a_surplus(
  system: Incidence,
  pairs: Pairing,
  marks: [Size?],
  parts: [Part],
  part: Part,
) {
  require is_excess(system, pairs, marks), are_pieces(system, parts), parts.has(part)
  require every row in 0..marks.size { has_equation(parts, row) == (marks[row] is not none) }
  require every each in parts {
    not each.equations.is_empty() and has_just_mentioned_unknowns(system, each)
  }

  claim part.equations.size > part.unknowns.size

  has_an_unpaired_row(system, pairs, marks, part, part.equations[0])
  prove every column in part.unknowns {
    pairs.row_of[column] is some(holder) and part.equations.has(holder)
  }

  pigeonhole(
    part.unknowns,
    column => partner_in(pairs.row_of, column),
    part.equations.map(row => Int(row)),
  )
}

pub proof fn flipped_parts_are_underdetermined(
  system: Incidence,
  flipped: Incidence,
  parts: [Part],
  flipped_parts: [Part],
) {
  require flipped.is_transpose_of(system), are_overdetermined(flipped, flipped_parts)
  require parts.size == flipped_parts.size,
    every at, part in parts {
      part.equations == flipped_parts[at].unknowns and part.unknowns == flipped_parts[at].equations
    }

  claim are_underdetermined(system, parts)

  spares.spare_unknowns_are_spare_rows(system, flipped)
  prove every side: Side {
    if cuts_no_mention(system, parts, side) {
      every part in parts { side.has_all(part) or side.has_none(part) }
    }
  } by {
    flipped_side = Side { equations: side.unknowns, unknowns: side.equations }
    prove cuts_no_mention(flipped, flipped_parts, flipped_side)
  }
}
