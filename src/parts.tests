import ./pairing
import ./plain

// Whether every equation of the part can be reached from its first, through its own unknowns.
fn is_connected(system: Incidence, part: Part) -> Bool {
  var reached = copy part.equations.first_items(1)
  for _ in part.equations {
    shared = part.unknowns.filter(unknown => reached.any(row => system.rows[row].has(unknown)))
    for row in part.equations {
      if shared.any(unknown => system.rows[row].has(unknown)) { reached.push_unique(row) }
    }
  }

  reached.size == part.equations.size
}

fn check_parts(system: Incidence) {
  pairs = pairing.largest(system)
  over = overdetermined(system, pairs)
  under = underdetermined(system, pairs)
  expect over.flat_map(part => part.equations).sorted() == plain.spare_rows(system)
  expect under.flat_map(part => part.unknowns).sorted() == plain.spare_columns(system)

  for part in over {
    expect part.equations.size > part.unknowns.size
    expect Set.of(part.unknowns) == Set.of(part.equations.flat_map(row => system.rows[row]))
  }

  for part in under {
    expect part.equations.size < part.unknowns.size
    for row, columns in system.rows {
      expect part.equations.has(row) == columns.any(column => part.unknowns.has(column))
    }
  }

  // No part could be split, and none overlaps another.
  all = over + under
  expect all.all(part => is_connected(system, part))
  for items in [all.flat_map(part => part.equations), all.flat_map(part => part.unknowns)] {
    expect Set.of(items).size == items.size
  }
}

test "the parts hold just what could be spared" (rows: plain.Rows) {
  check_parts(plain.system_of(rows))
}

test "the parts hold just what could be spared, in any system of three rows and four columns" {
  for number in 0..1 << 12 { check_parts(plain.numbered_system(3, 4, number)) }
}

test "a spare equation in one place doesn't make up for a missing one in another" {
  system = Incidence.new([[0], [0], [0, 1, 2], [0, 3]], 4)
  pairs = pairing.largest(system)
  expect overdetermined(system, pairs) == [Part { equations: [0, 1], unknowns: [0] }]
  expect underdetermined(system, pairs) == [Part { equations: [2], unknowns: [1, 2] }]
}
