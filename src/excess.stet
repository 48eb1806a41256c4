// Finds the rows that compete for too few columns: those that some largest pairing leaves out.
// These are the overdetermined equations, or on the transpose, the underdetermined unknowns. That
// is the coarse decomposition of Dulmage and Mendelsohn.
import ./incidence { Incidence }
import ./pairing { Pairing }

// For each row in excess, a number of changes of partner that would leave it unpaired. It's none
// for the other rows.
pub type Distances = List<Size?>

// This is -1 for a row that isn't marked.
pub spec fn distance_of(distances: [Size?], row: Int) -> Int {
  if distances.get(row) is some(some(distance)) { distance } else { -1 }
}

// Whether a marked row is paired with this column.
pub spec fn is_held(pairs: Pairing, distances: [Size?], column: Int) -> Bool {
  pairs.row_of[column] is some(holder) and distances[holder] is not none
}

// Whether the marked rows include the unpaired ones, and hold every column that they mention.
pub spec fn is_closed(system: Incidence, pairs: Pairing, distances: [Size?]) -> Bool {
  pairs.fits(system) and distances.size == system.rows.size and every row in 0..system.rows.size {
    if distances[row] is none {
      pairs.column_of[row] is not none
    } else {
      every column in system.rows[row] { is_held(pairs, distances, column) }
    }
  }
}

// Whether each marked row is unpaired, or could hand its column to a marked row that's nearer to an
// unpaired one.
pub spec fn is_reached(system: Incidence, pairs: Pairing, distances: [Size?]) -> Bool {
  every row in 0..system.rows.size {
    if distances[row] is some(distance) and pairs.column_of[row] is some(column) {
      any rival in 0..system.rows.size {
        distances[rival] is some(nearer) and nearer < distance and system.rows[rival].has(column)
      }
    }
  }
}

// Whether just the rows in excess are marked.
pub spec fn is_excess(system: Incidence, pairs: Pairing, distances: [Size?]) -> Bool {
  is_closed(system, pairs, distances) and is_reached(system, pairs, distances)
}

// Marks the rows that hold this row's columns, and leaves those that are new waiting for their
// turn.
fn mark_holders(
  system: Incidence,
  pairs: Pairing,
  row: Size,
  edit distances: Distances,
  edit waiting: List<Size>,
) {
  proved require pairs.fits(system) and distances.size == system.rows.size
  proved require is_reached(system, pairs, distances)
  claim distances.size == system.rows.size and is_reached(system, pairs, distances)
  claim every column in system.rows[row] { is_held(pairs, distances, column) }
  claim every other in old waiting { waiting.has(other) }
  claim every other in 0..distances.size {
    distances[other] == (old distances)[other]
      or ((old distances)[other] is none and waiting.has(other))
  }

  distance = distances[row] else panic("a waiting row is marked")
  for column in system.rows[row] {
    holder = pairs.row_of[column] else panic("the pairing isn't a largest one")
    if distances[holder] is none {
      distances[holder] = distance + 1
      waiting.push(holder)
    }
  }
}

// `pairs` has to be a largest pairing. The search would find out if it weren't, and panic.
pub fn find(system: Incidence, pairs: Pairing) -> Distances {
  proved require pairs.fits(system)
  claim is_excess(system, pairs, result)

  var distances: Distances = List.filled(system.rows.size, none), waiting = List<Size>()
  for row, partner in pairs.column_of {
    invariant every other in 0..distances.size { distances[other] is none or waiting.has(other) }

    if partner is none {
      distances[row] = 0
      waiting.push(row)
    }
  }

  while waiting.pop() is some(row) {
    invariant every other in 0..distances.size {
      if distances[other] is none {
        pairs.column_of[other] is not none
      } else {
        waiting.has(other)
          or every column in system.rows[other] { is_held(pairs, distances, column) }
      }
    }

    mark_holders(system, pairs, row, edit distances, edit waiting)
  }

  distances
}
