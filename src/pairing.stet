// Pairs as many equations as possible with unknowns that they mention.
import ./incidence { Incidence }
import ./spares

pub type Pairing { pub readonly column_of: List<Size?>, pub readonly row_of: List<Size?> }
  // Partners name each other, so no row or column has two.
  claim every row in 0..@column_of.size {
    if @column_of[row] is some(column) { column < @row_of.size and @row_of[column] == row }
  }
  claim every column in 0..@row_of.size {
    if @row_of[column] is some(row) { row < @column_of.size and @column_of[row] == column }
  }

// Whether this is a pairing of these rows and columns, in which each row mentions its partner.
pub spec fn Pairing.fits(self, incidence: Incidence) -> Bool {
  @column_of.size == incidence.rows.size
    and @row_of.size == incidence.column_count
    and every row in 0..@column_of.size {
      if @column_of[row] is some(column) { incidence.rows[row].has(column) }
    }
}

pub spec fn Pairing.pair_count(self) -> Int { @column_of.count(column => column is not none) }

// A row's partner in `column_of`, or a column's in `row_of`. It's -1 if there's none.
pub spec fn partner_in(partners: [Size?], at: Int) -> Int {
  if partners.get(at) is some(some(partner)) { partner } else { -1 }
}

// Whether no other pairing of these rows and columns has more pairs.
pub spec fn Pairing.is_largest(self, incidence: Incidence) -> Bool {
  @fits(incidence) and every other: Pairing {
    if other.fits(incidence) { other.pair_count() <= @pair_count() }
  }
}

// The pairing in which a paired row has handed its column to an unpaired one.
pub spec fn Pairing.handed_over(self, giver: Size, taker: Size, column: Size) -> Pairing {
  require giver < @column_of.size, @column_of[giver] == column
  require taker < @column_of.size, @column_of[taker] is none
  claim result.pair_count() == @pair_count()

  Pairing {
    column_of: @column_of.with_item_at(giver, none).with_item_at(taker, column),
    row_of: @row_of.with_item_at(column, taker),
  }
}

// Whether every row and every column has a partner.
pub fn Pairing.is_complete(self) -> Bool {
  claim result == (not @column_of.has(none) and not @row_of.has(none))

  @column_of.all(column => column is not none) and @row_of.all(row => row is not none)
}

// The same pairs, as a pairing of the transpose.
pub fn Pairing.transposed(self) -> Pairing { Pairing { column_of: @row_of, row_of: @column_of } }

// Pairs a row with the column at `position` in it. Their earlier partners are left unpaired.
fn Pairing.pair(edit self, incidence: Incidence, row: Size, position: Size) {
  proved require @fits(incidence)
  claim @fits(incidence)

  column = incidence.rows[row][position]
  if @column_of[row] is some(earlier) { @row_of[earlier] = none }
  if @row_of[column] is some(earlier) { @column_of[earlier] = none }
  @column_of[row] = column
  @row_of[column] = row
}

// For each column, how many rows would have to change partners to free it. It's none if no such
// changes would. A price may be too low, but never too high.
type Prices = List<Int?>

// Whether a row has a price on the column that it holds, if it holds one.
spec fn Pairing.can_move(self, prices: [Int?], row: Int) -> Bool {
  if @column_of.get(row) is some(some(held)) { prices.get(held) is some(some(_)) }
}

// Whether every column that could be freed has a price: those that are free, and those whose holder
// mentions one with a price.
pub spec fn Pairing.is_priced_by(self, incidence: Incidence, prices: [Int?]) -> Bool {
  @fits(incidence)
    and prices.size == @row_of.size
    and every column in 0..prices.size { @row_of[column] is not none or prices[column] is not none }
    and every row in 0..@column_of.size {
      every column in incidence.rows[row] { prices[column] is none or @can_move(prices, row) }
    }
}

// Gives this price to the columns that these rows hold, if they have none, and leaves those waiting
// for their turn.
fn Pairing.price_held_columns(
  self,
  rows: [Size],
  price: Int,
  edit prices: Prices,
  edit waiting: Deque<Size>,
) {
  claim prices.size == old prices.size and every row in rows { @can_move(prices, row) }
  claim every column in 0..prices.size {
    if (old waiting).has(column) { waiting.has(column) }
  }

  claim every column in 0..prices.size {
    prices[column] == (old prices)[column] or (prices[column] is not none and waiting.has(column))
  }

  for row in rows {
    if @column_of[row] is some(held) and prices[held] is none {
      prices[held] = price
      waiting.push_back(held)
    }
  }
}

// The exact prices, by a breadth-first search from the free columns. `flipped` is the transpose.
fn Pairing.prices(self, incidence: Incidence, flipped: Incidence) -> Prices {
  proved require @fits(incidence) and flipped.is_transpose_of(incidence)
  claim @is_priced_by(incidence, result)

  var prices: Prices = List.filled(@row_of.size, none), waiting = Deque<Size>()
  for column, holder in @row_of {
    invariant every other in 0..prices.size { prices[other] is none or waiting.has(other) }

    if holder is none {
      prices[column] = 0
      waiting.push_back(column)
    }
  }

  while waiting.pop_front() is some(column) {
    invariant every other in 0..prices.size {
      if prices[other] is none {
        @row_of[other] is not none
      } else {
        waiting.has(other) or every row in flipped.rows[other] { @can_move(prices, row) }
      }
    }

    price = prices[column] else panic("a waiting column has a price")
    @price_held_columns(flipped.rows[column], price + 1, edit prices, edit waiting)
  }

  prices
}

// The position of a row's cheapest column, and the price of the one that it would fall back on.
type Bid { position: Size, fallback: Int? }

// It's none if none of these columns can be freed. A tie goes to the first.
fn best_bid(columns: [Size], prices: Prices) -> Bid? {
  var best: Bid? = none, lowest: Int? = none
  for position, column in columns {
    price = prices[column] else continue
    if is_cheaper(price, lowest) {
      best = Bid { position, fallback: lowest }
      lowest = price
    } else if edit best is some(bid) and is_cheaper(price, bid.fallback) {
      bid.fallback = price
    }
  }

  best
}

fn is_cheaper(price: Int, other: Int?) -> Bool { price < (other else return true) }

// Each waiting row takes its cheapest column, whose holder then waits in its turn. That never loses
// a pair. Prices go stale meanwhile, so this stops once it has cost about as much as new ones
// would.
fn Pairing.hold_auction(
  edit self,
  incidence: Incidence,
  take prices: Prices,
  take waiting: Deque<Size>,
) {
  proved require @fits(incidence)
  claim @fits(incidence)

  var work_left = incidence.rows.sum(columns => columns.size)
  while work_left > 0 and waiting.pop_front() is some(row) {
    columns = incidence.rows[row]
    work_left -= columns.size
    bid = best_bid(columns, prices) else continue
    column = columns[bid.position]
    if @row_of[column] is some(holder) { waiting.push_back(holder) }
    @pair(incidence, row, bid.position)
    prices[column] = bid.fallback.map(price => price + 1)
  }
}

// Returns a pairing with as many pairs as possible.
pub fn largest(incidence: Incidence) -> Pairing {
  claim result.is_largest(incidence)

  no_pairs = Pairing {
    column_of: List.filled(incidence.rows.size, none),
    row_of: List.filled(incidence.column_count, none),
  }

  enlarge(incidence, no_pairs)
}

// Adds as many pairs as possible, by the push-relabel method. The prices steer each row toward a
// free column, where a blind search could wander over a whole grid for each pair. It ends because
// each round raises a price, and an exact one is never above the number of rows.
pub fn enlarge(incidence: Incidence, take pairing: Pairing) -> Pairing {
  proved require pairing.fits(incidence)
  claim result.is_largest(incidence)

  flipped = incidence.transposed()
  loop {
    prices = pairing.prices(incidence, flipped)
    var bidders = Deque<Size>()
    for row, partner in pairing.column_of {
      if partner is none and incidence.rows[row].any(column => prices[column] is not none) {
        bidders.push_back(row)
      }
    }

    if bidders.is_empty() {
      proof spares.no_bidder_means_largest(incidence, pairing, prices)
      return pairing
    }

    pairing.hold_auction(incidence, prices, bidders)
  }
}
