import random
import ./plain

fn check_pairing(system: Incidence) {
  pairing = largest(system)
  columns = pairing.column_of.filter_map(column => column)
  expect Set.of(columns).size == columns.size
  expect columns.size == plain.most_pairs(system.rows)
  for row, partner in pairing.column_of {
    if partner is some(column) { expect system.rows[row].has(column) }
  }
}

test "no other pairing has more pairs" (rows: plain.Rows) { check_pairing(plain.system_of(rows)) }

test "no other pairing has more pairs, in any system of four rows and three columns" {
  for number in 0..1 << 12 { check_pairing(plain.numbered_system(4, 3, number)) }
}

test "the last row can make a very long chain of rows change partners" {
  size = 100_000
  var rows = List<List<Size>>()
  for row in 0..size - 1 { rows.push([row, row + 1]) }
  rows.push([0])
  expect largest(Incidence.new(rows, size)).column_of.all(column => column is not none)
}

// These take many rounds, which small systems never do.
test "a complete pairing is found when it's hidden among other mentions" (seed: Int) {
  size = 300
  var rng = random.new(seed), hidden = List.filled_by(size, column => Size(column))
  rng.shuffle(edit hidden)
  rows = hidden.map(column => {
    var row = List.filled_by(rng.below(4), _ => Size(rng.below(size))) + [column]
    rng.shuffle(edit row)
    row
  })

  expect largest(Incidence.new(rows, size)).is_complete()
}
