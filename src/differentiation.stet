// Finds the fewest times to differentiate each equation, so that all of them can be paired.
//
// Pantelides's method differentiates once in each round, so a chain of a million integrators would
// take a million rounds. This one keeps a pairing, and works out in one search how often each row
// has to be differentiated for those pairs to last. It's a form of the Hungarian method.
import ./pairing { Pairing }
import ./signature { Signature, Times }

// A row whose columns are still to be looked at, and how far its count is above the last round's.
type Visit { row: Size, gain: Int }

// If each pair had its column's highest order in the last round, no row passes on more than its own
// gain. So this order makes the search Dijkstra's, which looks at each row once.
fn is_sooner(one: Visit, other: Visit) -> Bool { one.gain > other.gain }

// Raises `times` just until each paired row has its column at the highest order. `before` has the
// last round's counts, which only guide the search.
fn catch_up(signature: Signature, pairs: Pairing, before: Times, edit times: Times) {
  visits = List.filled_by(times.size, row => Visit { row, gain: times[row] - before[row] })
  var waiting = Heap.of(visits, is_sooner)
  while waiting.pop(is_sooner) is some(visit) {
    row = visit.row
    if visit.gain != times[row] - before[row] { continue }
    for column in signature.incidence.rows[row] {
      holder = pairs.row_of[column] else continue
      needed = times[row] + signature.order(row, column) - signature.order(holder, column)
      if needed > times[holder] {
        times[holder] = needed
        waiting.push(Visit { row: holder, gain: needed - before[holder] }, is_sooner)
      }
    }
  }
}

// The signature's rows and columns have to have a complete pairing, or this would never end.
pub fn fewest(signature: Signature) -> Times {
  // A count changes by at most 1 from one row to the next, so unpaired rows that start this far
  // ahead set the order of every column that they lead to. That includes a free one, so each round
  // adds a pair. The last round has no unpaired rows, so nothing is left of their head start.
  head_start: Size = 2 * signature.incidence.rows.size
  var times: Times = List.filled(signature.incidence.rows.size, 0)
  var pairs = pairing.largest(signature.differentiated(times))
  loop {
    before = replace(edit times, pairs.column_of.map(column => if column is none {
      head_start
    } else {
      0
    }))

    catch_up(signature, pairs, before, edit times)
    if pairs.is_complete() { return times }
    pairs = pairing.enlarge(signature.differentiated(times), pairs)
  }
}
