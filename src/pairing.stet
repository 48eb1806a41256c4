// Pairs as many equations as possible with unknowns that they mention.
import ./incidence { Incidence }

pub type Pairing { pub readonly column_of: List<Size?>, pub readonly row_of: List<Size?> }
  // Partners name each other, so no row or column has two.
  claim every row in 0..@column_of.size {
    if @column_of[row] is some(column) { column < @row_of.size and @row_of[column] == row }
  }
  claim every column in 0..@row_of.size {
    if @row_of[column] is some(row) { row < @column_of.size and @column_of[row] == column }
  }

// Whether this is a pairing of these rows and columns, in which each row mentions its partner.
pub spec fn Pairing.fits(self, incidence: Incidence) -> Bool {
  @column_of.size == incidence.rows.size
    and @row_of.size == incidence.column_count
    and every row in 0..@column_of.size {
      if @column_of[row] is some(column) { incidence.rows[row].has(column) }
    }
}

pub spec fn Pairing.pair_count(self) -> Int { @column_of.count(column => column is not none) }

// Whether no other pairing of these rows and columns has more pairs.
pub spec fn Pairing.is_largest(self, incidence: Incidence) -> Bool {
  @fits(incidence) and every other: Pairing {
    if other.fits(incidence) { other.pair_count() <= @pair_count() }
  }
}

// The pairing in which a paired row has handed its column to an unpaired one.
pub spec fn Pairing.handed_over(self, giver: Size, taker: Size, column: Size) -> Pairing {
  require giver < @column_of.size, @column_of[giver] == column
  require taker < @column_of.size, @column_of[taker] is none
  claim result.pair_count() == @pair_count()

  Pairing {
    column_of: @column_of.with_item_at(giver, none).with_item_at(taker, column),
    row_of: @row_of.with_item_at(column, taker),
  }
}

// Whether every row and every column has a partner.
pub fn Pairing.is_complete(self) -> Bool {
  claim result == (not @column_of.has(none) and not @row_of.has(none))

  @column_of.all(column => column is not none) and @row_of.all(row => row is not none)
}

// The same pairs, as a pairing of the transpose.
pub fn Pairing.transposed(self) -> Pairing { Pairing { column_of: @row_of, row_of: @column_of } }

// Pairs a row with the column at `position` in it. Their earlier partners are left unpaired.
fn Pairing.pair(edit self, incidence: Incidence, row: Size, position: Size) {
  proved require @fits(incidence)
  claim @fits(incidence)

  column = incidence.rows[row][position]
  if @column_of[row] is some(earlier) { @row_of[earlier] = none }
  if @row_of[column] is some(earlier) { @column_of[earlier] = none }
  @column_of[row] = column
  @row_of[column] = row
}

// A row on the search's path, and how many of its columns have been tried.
type Step { row: Size, tried: Size = 0 }

// A row and the position in it of the column that it should take.
type Move { row: Size, position: Size }

// Looks for a chain of moves that pairs `start`, and leaves every paired row with some partner. It
// skips the rows that are marked as seen, and marks those that it visits. The path is a list and
// not a recursion, since it can be as long as the model.
fn Pairing.find_moves(
  self,
  incidence: Incidence,
  start: Size,
  is_backward: Bool,
  edit is_seen: [Bool],
) -> List<Move> {
  var path: List<Step> = [Step { row: start }]
  while path.pop() is some(step) {
    columns = incidence.rows[step.row]
    if step.tried == 0 and columns.find_where(column => @row_of[column] is none) is some(free) {
      var moves = path.map(earlier => Move {
        row: earlier.row,
        position: nth_position(incidence.rows[earlier.row], earlier.tried - 1, is_backward),
      })

      moves.push(Move { row: step.row, position: free })
      return moves
    }

    if step.tried == columns.size { continue }
    path.push(Step { row: step.row, tried: step.tried + 1 })
    column = columns[nth_position(columns, step.tried, is_backward)]
    if @row_of[column] is some(holder) and not is_seen[holder] {
      is_seen[holder] = true
      path.push(Step { row: holder })
    }
  }

  []
}

fn nth_position(columns: [Size], n: Size, is_backward: Bool) -> Size {
  if is_backward { columns.size - 1 - n } else { n }
}

// Returns a pairing with as many pairs as possible, by Pothen and Fan's method. Each round visits
// a row at most once. Rounds scan the rows' columns in alternate directions, so that few are
// needed.
pub fn largest(incidence: Incidence) -> Pairing {
  claim result.fits(incidence)

  var pairing = Pairing {
    column_of: List.filled(incidence.rows.size, none),
    row_of: List.filled(incidence.column_count, none),
  }

  var has_grown = true, is_backward = false
  while has_grown {
    has_grown = false
    var is_seen = List.filled(incidence.rows.size, false)
    for start in 0..incidence.rows.size {
      if pairing.column_of[start] is not none { continue }
      moves = pairing.find_moves(incidence, start, is_backward, edit is_seen)
      for move in moves {
        pairing.pair(incidence, move.row, move.position)
        has_grown = true
      }
    }

    is_backward = not is_backward
  }

  pairing
}
