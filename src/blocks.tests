import ./pairing
import ./plain

fn check_order(system: Incidence) {
  pairs = pairing.largest(system)
  blocks = solving_order(system, pairs)
  expect blocks.flat_map(block => block).sorted() == List.filled_by(system.rows.size, row => row)

  // Each block brings in as many new unknowns as it has equations.
  var solved = Set<Size>()
  for block in blocks {
    solved_before = solved.size
    for equation in block { solved.extend(system.rows[equation]) }
    expect solved.size == solved_before + block.size
    expect not block.is_empty()
    expect block.all(other => plain.are_inseparable(system, block[0], other))
  }
}

test "blocks can be solved in turn, and can't be split" (rows: plain.Rows) {
  // Each equation gets an unknown of its own, so that the system is sound.
  size = rows.size
  sound = List.filled_by(size, row => {
    rows[row].map(column => Size(column % size)) + [Size(size - 1 - row)]
  })

  check_order(Incidence.new(sound, size))
}

test "blocks can be solved in turn, and can't be split, in any sound system of three equations" {
  for number in 0..1 << 9 {
    system = plain.numbered_system(3, 3, number)
    if plain.most_pairs(system.rows) == 3 { check_order(system) }
  }
}

test "a loop comes after what it needs, and before what needs it" {
  system = Incidence.new([[3, 1], [1, 2], [0, 1, 2], [0]], 4)
  expect solving_order(system, pairing.largest(system)) == [[3], [1, 2], [0]]
}

test "a very long chain is solved from its far end, and as one block if it's closed into a ring" {
  size = 100_000
  var rows = List.filled_by(size, row => copy [Size(row), Size(min(row + 1, size - 1))][..])
  chain = Incidence.new(rows, size)
  expect solving_order(chain, pairing.largest(chain))
    == List.filled_by(size, at => copy [Size(size - 1 - at)][..])

  rows[size - 1].push(0)
  ring = Incidence.new(rows, size)
  expect solving_order(ring, pairing.largest(ring)) == [List.filled_by(size, row => Size(row))]
}
