import random
import ./pantelides
import ./plain

// Each mention is a column, and whether it's under `der`.
fn signature_of(rows: [List<(Size, Bool)>]) -> Signature {
  Signature {
    incidence: Incidence.new(rows.map(row => Set.of(row.map(term => term.0)).keys()), rows.size),
    derivatives: rows.map(row => Set.of(row.filter(term => term.1).map(term => term.0))),
  }
}

// Each equation has a variable of its own hidden among its mentions, so that all can be paired.
fn draw(seed: Int, size: Size) -> Signature {
  var rng = random.new(seed), own = List.filled_by(size, column => Size(column))
  rng.shuffle(edit own)
  derivative_chance = rng.float()
  signature_of(own.map(column => {
    var row =
      List.filled_by(rng.below(3), _ => { (Size(rng.below(size)), rng.chance(derivative_chance)) })

    row.push((column, rng.chance(0.2)))
    rng.shuffle(edit row)
    row
  }))
}

fn times_for(signature: Signature) -> Times {
  fewest(signature, pairing.largest(signature.incidence))
}

fn check_against_every_choice(signature: Signature) {
  found = times_for(signature)
  workable = plain.workable_times(signature, most: found.size)
  expect workable.has(found)
  for times in workable {
    for row, count in found { expect count <= times[row] }
  }
}

test "no workable choice differentiates any equation less" (seed: Int) {
  check_against_every_choice(draw(seed, 4))
}

test "no workable choice differentiates any equation less, in any system of three equations" {
  // Each digit in base 3 says whether a mention is absent, plain or under `der`.
  for number in 0..3.pow(9) {
    var rows = List.filled(3, List<(Size, Bool)>())
    for cell in 0..9 {
      digit = number / 3.pow(cell) % 3
      if digit > 0 { rows[cell / 3].push((cell % 3, digit == 2)) }
    }

    signature = signature_of(rows)
    if plain.most_pairs(signature.incidence.rows) == 3 { check_against_every_choice(signature) }
  }
}

// These take many rounds, which small systems never do.
test "a larger system gets the same counts as from Pantelides's method" (seed: Int) {
  signature = draw(seed, 150)
  expect times_for(signature) == pantelides.times(signature)
}

test "reordering the equations and variables changes no count" (seed: Int, order: Int) {
  size = 50
  signature = draw(seed, size)
  var rng = random.new(order), rows = List.filled_by(size, row => Size(row)), columns = copy rows
  rng.shuffle(edit rows)
  rng.shuffle(edit columns)
  reordered = signature_of(rows.map(row => signature.incidence.rows[row].map(column => {
    (columns[column], signature.derivatives[row].has(column))
  })))

  times = times_for(signature)
  expect times_for(reordered) == rows.map(row => times[row])
}

test "a very long chain of integrators is differentiated all the way along" {
  size = 100_000
  var rows: List<List<(Size, Bool)>> = [[(0, false)]]
  for link in 1..size { rows.push([(link - 1, true), (link, false)]) }
  expect times_for(signature_of(rows)) == List.filled_by(size, row => Size(size - 1 - row))
}
