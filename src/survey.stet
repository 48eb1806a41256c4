// Finds what the census has to know about each loop and sum. That takes as long as the loop is, so
// it's done once, as the source is read, and not on each of the turns that come to the loop.
import ./syntax { Expr, Loop, Range, Statement }

pub fn has_sum(expr: Expr) -> Bool { expr.form is :sum(_, _) or expr.operands.any(has_sum) }

fn reads(expr: Expr, counter: Str) -> Bool {
  :reference(reference) = expr.form else return expr.operands.any(each => reads(each, counter))
  reference.segments.any(segment => {
    segment.name.text == counter or segment.indexes.any(index => reads(index, counter))
  })
}

fn range_reads(range: Range, counter: Str) -> Bool {
  reads(range.first, counter) or reads(range.last, counter)
}

// Whether a counter is read by one of an `if`'s conditions that has a sum in it or after it.
fn pieces_vary(operands: [Expr], counter: Str) -> Bool {
  last_sum = operands.find_last_where(has_sum) else return false
  for at in 0..operands.size - 1 by 2 {
    if at <= last_sum and reads(operands[at], counter) { return true }
  }

  false
}

// Whether a counter's value could change how many turns an expression's sums take.
pub fn sums_vary(expr: Expr, counter: Str) -> Bool {
  varies_here = match expr.form {
    :sum(range, _) => range_reads(range, counter)
    :choice => pieces_vary(expr.operands, counter)
    :conjunction(_) | :disjunction(_) => has_sum(expr) and reads(expr, counter)
    else => false
  }

  varies_here or expr.operands.any(operand => sums_vary(operand, counter))
}

// Whether a counter's value could change how many turns and equations some statements come to.
fn statements_vary(statements: [Statement], counter: Str) -> Bool {
  statements.any(statement => match statement {
    :equation(equation) => sums_vary(equation.left, counter) or sums_vary(equation.right, counter)
    :connect(_) => false
    :repeat(inner) => range_reads(inner.range, counter) or statements_vary(inner.body, counter)
  })
}

fn joins_own_connector(statement: Statement) -> Bool {
  match statement {
    :equation(_) => false
    :connect(ends) => ends.any(end => end.segments.size == 1)
    :repeat(inner) => inner.joins_own_connector
  }
}

pub fn loop_of(take range: Range, take body: List<Statement>) -> Loop {
  does_vary = statements_vary(body, range.counter.text)
  Loop { range, does_vary, joins_own_connector: body.any(joins_own_connector), body }
}
