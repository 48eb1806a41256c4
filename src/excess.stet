// Finds the rows that compete for too few columns: those that some largest pairing leaves out.
// These are the overdetermined equations, or on the transpose, the underdetermined unknowns. That
// is the coarse decomposition of Dulmage and Mendelsohn.
import ./incidence { Incidence }
import ./pairing { Pairing }

// For each row in excess, how many rows must change partners to leave it unpaired. It's none for
// the other rows.
pub type Distances = List<Size?>

// Whether the marked rows include the unpaired ones, and hold every column that they mention.
pub spec fn is_closed(system: Incidence, pairs: Pairing, distances: [Size?]) -> Bool {
  pairs.fits(system) and distances.size == system.rows.size and every row in 0..system.rows.size {
    if distances[row] is none {
      pairs.column_of[row] is not none
    } else {
      every column in system.rows[row] {
        pairs.row_of[column] is some(holder) and distances[holder] is not none
      }
    }
  }
}

// Whether a row that's nearer to an unpaired one than `distance` mentions this column.
pub spec fn is_wanted(system: Incidence, distances: [Size?], column: Int, distance: Int) -> Bool {
  any rival in 0..system.rows.size {
    distances[rival] is some(nearer) and nearer < distance and system.rows[rival].has(column)
  }
}

// Whether just the rows in excess are marked. None is missing, and each is unpaired, or could hand
// its column to a row that's nearer to an unpaired one.
pub spec fn is_excess(system: Incidence, pairs: Pairing, distances: [Size?]) -> Bool {
  is_closed(system, pairs, distances) and every row in 0..system.rows.size {
    if distances[row] is some(distance) and pairs.column_of[row] is some(column) {
      is_wanted(system, distances, column, distance)
    }
  }
}

// `pairs` has to be a largest pairing. The search would find out if it weren't, and panic.
pub fn find(system: Incidence, pairs: Pairing) -> Distances {
  proved require pairs.fits(system)
  tested claim is_excess(system, pairs, result)

  var distances: Distances = List.filled(system.rows.size, none), queue = List<Size>()
  for row, partner in pairs.column_of {
    if partner is none {
      distances[row] = 0
      queue.push(row)
    }
  }

  var next = 0
  while next < queue.size {
    row = queue[next]
    distance = distances[row] else panic("a row is marked as it's queued")
    for column in system.rows[row] {
      holder = pairs.row_of[column] else panic("the pairing isn't a largest one")
      if distances[holder] is none {
        distances[holder] = distance + 1
        queue.push(holder)
      }
    }

    next += 1
  }

  distances
}
