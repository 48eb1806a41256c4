// Says what it is to differentiate as little as possible, with no mention of how that's searched
// for. None of this is ever run.
import ./pairing { Pairing, partner_in }
import ./signature { Signature }

// How often to differentiate each row, and which column to solve it for.
pub spec data Plan { times: List<Size>, pairs: Pairing }

// Whether each paired row has its column at the highest order, after differentiating.
pub spec fn keeps_pairs(signature: Signature, times: [Size], pairs: Pairing) -> Bool {
  pairs.fits(signature.incidence)
    and times.size == signature.incidence.rows.size
    and every row in 0..times.size {
      if pairs.column_of[row] is some(column) { signature.has_highest(times, row, column) }
    }
}

// Whether it pairs all of the equations and unknowns.
pub spec fn Plan.works(self, signature: Signature) -> Bool {
  keeps_pairs(signature, @times, @pairs)
    and not @pairs.column_of.has(none)
    and not @pairs.row_of.has(none)
}

pub spec fn is_at_most(times: [Size], other: [Size]) -> Bool {
  times.size == other.size and every row in 0..times.size { times[row] <= other[row] }
}

// Whether these counts are enough, and no plan that works has a lower count for any row.
pub spec fn is_fewest(signature: Signature, times: [Size]) -> Bool {
  (any plan: Plan { plan.times == times and plan.works(signature) }) and every plan: Plan {
    if plan.works(signature) { is_at_most(times, plan.times) }
  }
}

// How many more times `other` differentiates a row than `one` does.
spec fn lead(one: Plan, other: Plan, row: Int) -> Int {
  (other.times.get(row) else 0) - (one.times.get(row) else 0)
}

spec fn rows_ahead(one: Plan, other: Plan, least: Int) -> [Int] {
  claim result.all_distinct(row => row)
  claim every row in result { 0 <= row < one.times.size and lead(one, other, row) >= least }
  claim every row in 0..one.times.size { lead(one, other, row) < least or result.has(row) }

  range_list(0, one.times.size).filter(row => lead(one, other, row) >= least)
}

// The row that `other` pairs with the column that `one` gives to this row.
spec fn heir(one: Plan, other: Plan, row: Int) -> Int {
  partner_in(other.pairs.row_of, partner_in(one.pairs.column_of, row))
}

// No heir's lead is lower than its row's, and no two rows have the same heir. So the rows with at
// least some lead are each other's heirs, and no heir's lead can be higher either.
proof fn heir_has_the_same_lead(signature: Signature, one: Plan, other: Plan, row: Int) {
  require one.works(signature), other.works(signature), 0 <= row < one.times.size
  claim lead(one, other, heir(one, other, row)) == lead(one, other, row)

  prove every each in 0..one.times.size {
    0 <= heir(one, other, each) < one.times.size
      and lead(one, other, heir(one, other, each)) >= lead(one, other, each)
  }

  ahead = rows_ahead(one, other, lead(one, other, heir(one, other, row)))
  pigeonhole(ahead, each => heir(one, other, each), ahead)
}

// The pairs of one plan that works can be used in any other. So it can't matter which are chosen.
pub proof fn pairs_suit_every_plan(signature: Signature, one: Plan, other: Plan) {
  require one.works(signature), other.works(signature)
  claim keeps_pairs(signature, other.times, one.pairs)

  prove every row in 0..one.times.size {
    if one.pairs.column_of[row] is some(column) { signature.has_highest(other.times, row, column) }
  } by {
    heir_has_the_same_lead(signature, one, other, row)
  }
}
