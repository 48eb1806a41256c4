// Finds what the census has to know about each loop and sum. That takes as long as the loop is, so
// it's done once, as the source is read, and not on each of the turns that come to the loop.
import ./source { Place }
import ./syntax { Equation, Expr, Loop, Range, Statement }

fn has_sum(expr: Expr) -> Bool { expr.form is :sum(_, _) or expr.operands.any(has_sum) }

fn reads(expr: Expr, counter: Str) -> Bool {
  :reference(reference) = expr.form else return expr.operands.any(each => reads(each, counter))
  reference.segments.any(segment => {
    segment.name.text == counter or segment.indexes.any(index => reads(index, counter))
  })
}

fn range_reads(range: Range, counter: Str) -> Bool {
  reads(range.first, counter) or reads(range.last, counter)
}

// Whether a counter is read by one of an `if`'s conditions that has a sum in it or after it.
fn pieces_vary(choice: Expr, counter: Str) -> Bool {
  if not has_sum(choice) { return false }
  var is_read = false
  for piece in choice.pieces() {
    is_read = is_read or reads(piece.condition, counter)
    if is_read and (has_sum(piece.condition) or has_sum(piece.branch)) { return true }
  }

  is_read and has_sum(choice.last_branch())
}

// Whether a counter's value could change how many turns an expression's sums take.
fn sums_vary(expr: Expr, counter: Str) -> Bool {
  varies_here = match expr.form {
    :sum(range, _) => range_reads(range, counter)
    :choice => pieces_vary(expr, counter)
    :conjunction(_) | :disjunction(_) => has_sum(expr) and reads(expr, counter)
    else => false
  }

  varies_here or expr.operands.any(operand => sums_vary(operand, counter))
}

// Whether a counter's value could change how many turns and equations some statements come to.
fn statements_vary(statements: [Statement], counter: Str) -> Bool {
  statements.any(statement => match statement {
    :equation(equation) => sums_vary(equation.left, counter) or sums_vary(equation.right, counter)
    :connect(_) => false
    :repeat(inner) => range_reads(inner.range, counter) or statements_vary(inner.body, counter)
  })
}

fn joins_own_connector(statement: Statement) -> Bool {
  match statement {
    :equation(_) => false
    :connect(ends) => ends.any(end => end.segments.size == 1)
    :repeat(inner) => inner.joins_own_connector
  }
}

pub fn loop_of(take range: Range, take body: List<Statement>) -> Loop {
  does_vary = statements_vary(body, range.counter.text)
  Loop { range, does_vary, joins_own_connector: body.any(joins_own_connector), body }
}

pub fn sum_of(take range: Range, take term: Expr, place: Place) -> Expr {
  does_vary = sums_vary(term, range.counter.text)
  Expr { form: :sum(range, does_vary), operands: [term], place }
}

pub fn equation_of(
  take label: Text?,
  take text: Text,
  take left: Expr,
  take right: Expr,
  place: Place,
) -> Equation {
  Equation { has_sum: has_sum(left) or has_sum(right), label, text, left, right, place }
}
