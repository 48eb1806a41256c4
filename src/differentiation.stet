// Finds the fewest times to differentiate each equation, so that all of them can be paired.
//
// Pantelides's method differentiates once in each round, so a chain of a million integrators would
// take a million rounds. This one keeps a pairing, and works out in one search how often each row
// has to be differentiated for those pairs to last. It's a form of the Hungarian method.
import ./cycles
import ./incidence { Incidence }
import ./pairing { Pairing }
import ./plans { Plan, is_at_most, is_fewest, keeps_pairs }
import ./signature { Signature, Times }

// What orders a search, and so sets its speed but not its answer. `times` are counts with which
// each paired row had its column at the highest order in its block.
type Guide { block_of: List<Size>, times: Times }

// A row whose columns are still to be looked at. `gain` is how far its count is above the guide's.
type Visit { row: Size, block: Size, gain: Int }

fn Guide.visit(self, row: Size, count: Size) -> Visit {
  Visit { row, block: @block_of[row], gain: count - @times[row] }
}

// A row never raises one in a later block, and within its own it passes on no more than its gain.
// So this order makes the search Dijkstra's, which looks at each row once.
fn is_sooner(one: Visit, other: Visit) -> Bool { (one.block, one.gain) > (other.block, other.gain) }

spec fn is_waiting(waiting: Heap<Visit>, guide: Guide, times: [Size], row: Int) -> Bool {
  any visit in waiting.items() {
    visit.row == row and visit.gain == (times.get(row) else 0) - (guide.times.get(row) else 0)
  }
}

// Whether each of a row's columns has at least as high an order in the row that holds it.
spec fn holders_keep_up(signature: Signature, pairs: Pairing, times: [Size], row: Int) -> Bool {
  require pairs.fits(signature.incidence), 0 <= row < signature.incidence.rows.size

  every column in signature.incidence.rows[row] {
    if pairs.row_of[column] is some(holder) {
      signature.order_after(times, row, column) <= signature.order_after(times, holder, column)
    }
  }
}

// Raises the rows that hold this row's columns until they keep up with it, and leaves them waiting
// for their turn.
fn raise_holders(
  signature: Signature,
  pairs: Pairing,
  guide: Guide,
  row: Size,
  edit times: Times,
  edit waiting: Heap<Visit>,
) {
  proved require pairs.fits(signature.incidence) and times.size == signature.incidence.rows.size
  claim is_at_most(old times, times)
    and row < times.size
    and holders_keep_up(signature, pairs, times, row)
  claim every visit in (old waiting).items() { waiting.items().has(visit) }
  claim every other in 0..times.size {
    times[other] == (old times)[other] or is_waiting(waiting, guide, times, other)
  }

  claim every plan: Plan {
    if keeps_pairs(signature, plan.times, pairs) and is_at_most(old times, plan.times) {
      is_at_most(times, plan.times)
    }
  }

  for column in signature.incidence.rows[row] {
    holder = pairs.row_of[column] else continue
    needed = times[row] + signature.order(row, column) - signature.order(holder, column)
    if needed > times[holder] {
      times[holder] = needed
      waiting.push(guide.visit(holder, needed), is_sooner)
    }
  }
}

// Raises the counts just until each paired row has its column at the highest order.
fn catch_up(signature: Signature, pairs: Pairing, guide: Guide, take times: Times) -> Times {
  proved require pairs.fits(signature.incidence) and times.size == signature.incidence.rows.size
  claim keeps_pairs(signature, result, pairs)
  claim every plan: Plan {
    if keeps_pairs(signature, plan.times, pairs) and is_at_most(old times, plan.times) {
      is_at_most(result, plan.times)
    }
  }

  var waiting = Heap.of(List.filled_by(times.size, row => guide.visit(row, times[row])), is_sooner)
  while waiting.pop(is_sooner) is some(visit) {
    invariant times.size == signature.incidence.rows.size
    invariant every row in 0..times.size {
      is_waiting(waiting, guide, times, row) or holders_keep_up(signature, pairs, times, row)
    }

    invariant every plan: Plan {
      if keeps_pairs(signature, plan.times, pairs) and is_at_most(old times, plan.times) {
        is_at_most(times, plan.times)
      }
    }

    if visit.gain == times[visit.row] - guide.times[visit.row] {
      raise_holders(signature, pairs, guide, visit.row, edit times, edit waiting)
    }
  }

  times
}

// Keeps only the mentions that some complete pairing uses, which are those within a block.
fn within_blocks(signature: Signature, complete: Pairing, block_of: [Size]) -> Signature {
  rows = List.filled_by(block_of.size, row => signature.incidence.rows[row].filter(column => {
    complete.row_of[column] is some(holder) and block_of[holder] == block_of[row]
  }))

  Signature { ..signature, incidence: Incidence.new(rows, signature.incidence.column_count) }
}

// Finds a complete pairing that differentiation can make possible, and leaves the guide to suit it.
fn choose_pairs(signature: Signature, edit guide: Guide) -> Pairing {
  claim result.fits(signature.incidence) and result.is_complete()

  // A count changes by at most 1 from one row to the next, so unpaired rows that start this far
  // ahead set the order of every column that they lead to. That includes a free one, so each round
  // adds a pair. Usually it adds most of them.
  head_start: Size = 2 * guide.times.size
  var pairs = pairing.largest(signature.differentiated(guide.times))
  while not pairs.is_complete() {
    starts: Times = pairs.column_of.map(column => if column is none { head_start } else { 0 })
    guide.times = catch_up(signature, pairs, guide, starts)
    pairs = pairing.enlarge(signature.differentiated(guide.times), pairs)
  }

  pairs
}

// `complete` is any complete pairing of the signature's rows and columns.
pub fn fewest(signature: Signature, complete: Pairing) -> Times {
  proved require complete.fits(signature.incidence)
  claim is_fewest(signature, result)

  never_differentiated: Times = List.filled(signature.incidence.rows.size, 0)
  block_of = cycles.number_blocks(signature.incidence, complete).block_of
  var guide = Guide { block_of, times: never_differentiated }

  // Across blocks, rows would crowd out each other's pairs, and it could take a round for each.
  pairs = choose_pairs(within_blocks(signature, complete, guide.block_of), edit guide)
  times = catch_up(signature, pairs, guide, never_differentiated)
  prove every plan: Plan {
    if plan.works(signature) { is_at_most(times, plan.times) }
  } by {
    plans.pairs_suit_every_plan(signature, Plan { times, pairs }, plan)
  }

  times
}
