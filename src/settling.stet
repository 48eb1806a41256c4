// Works out exact numbers and conditions from parameters and loop counters, and so which branch of
// an `if` counts.
part of tree

fn Tree.value(self, scope: Scope, expr: Expr) -> Number? {
  match expr.form {
    :number(value) => value
    :reference(reference) => if @resolve(scope, reference) is :constant(value) {
      value
    } else {
      none
    }
    :built_in(function) => exact.call(function, try @arguments(scope, expr))
    :call(_) => {
      // It has no value, but its arguments can still hold a mistake.
      _ = @arguments(scope, expr)
      none
    }
    :negation => exact.apply(:whole(0), :subtract, try @value(scope, expr.operands[0]))
    :arithmetic(operators) => {
      var total = try @value(scope, expr.operands[0])
      for at, operator in operators {
        total = try exact.apply(total, operator, try @value(scope, expr.operands[at + 1]))
      }

      total
    }
    :choice => @value(scope, try @chosen_branch(scope, expr))
    :derivative(_)
      | :sum(_, _)
      | :comparison(_)
      | :inversion(_)
      | :conjunction(_)
      | :disjunction(_) => none
  }
}

fn Tree.arguments(self, scope: Scope, call: Expr) -> List<Number>? {
  var values = List<Number>()
  for operand in call.operands { values.push(try @value(scope, operand)) }
  values
}

// A parameter can also hold a settled condition, as 1 or 0.
fn Tree.parameter_value(self, scope: Scope, expr: Expr) -> Number? {
  @value(scope, expr) else :whole(if try @truth(scope, expr) { 1 } else { 0 })
}

// A mistake, such as an index that's out of range, doesn't count in what turns out to be passed
// over. So here it only leaves the number unknown. If it does count, it's met again when the
// expression is expanded.
fn Tree.tentative_value(self, scope: Scope, expr: Expr) -> Number? {
  @value(scope, expr) catch source.Mistake(_) { none }
}

// Whether a condition holds, or none if it isn't settled.
fn Tree.truth(self, scope: Scope, expr: Expr) -> Bool? {
  match expr.form {
    :comparison([relation]) => {
      left = try @tentative_value(scope, expr.operands[0])
      exact.compare(left, relation, try @tentative_value(scope, expr.operands[1]))
    }
    :inversion(count) => (try @truth(scope, expr.operands[0])) == (count % 2 == 0)
    :conjunction(_) => @joint_truth(scope, expr.operands, decisive: false)
    :disjunction(_) => @joint_truth(scope, expr.operands, decisive: true)
    :choice => @truth(scope, try @chosen_branch(scope, expr))
    else => not (try @tentative_value(scope, expr)).is_zero()
  }
}

// One side that's `decisive` settles an `and` or an `or`, whatever the others hold.
fn Tree.joint_truth(self, scope: Scope, sides: [Expr], decisive: Bool) -> Bool? {
  var are_all_settled = true
  for side in sides {
    truth = @truth(scope, side)
    if truth == decisive { return decisive }
    if truth is none { are_all_settled = false }
  }

  if are_all_settled { not decisive } else { none }
}

// The branch of an `if` that's taken, if that's settled.
fn Tree.chosen_branch(self, scope: Scope, choice: Expr) -> read Expr? {
  from choice

  for piece in choice.pieces() {
    if try @truth(scope, piece.condition) { return piece.branch }
  }

  choice.last_branch()
}

// Calls `visit` with each of an expression's operands that isn't passed over. It's lent the scope,
// to take the turns of a sum in.
pub fn Tree.for_each_live_operand(
  self,
  edit scope: Scope,
  expr: Expr,
  visit: fn(edit Scope, Expr) fails source.Mistake,
) {
  match expr.form {
    :choice => {
      for piece in expr.pieces() {
        match @truth(scope, piece.condition) {
          some(true) => return visit(edit scope, piece.branch)
          some(false) => {}
          none => {
            visit(edit scope, piece.condition)
            visit(edit scope, piece.branch)
          }
        }
      }

      visit(edit scope, expr.last_branch())
    }
    :conjunction(true) | :disjunction(true) if @truth(scope, expr) is not none => {}
    else => for operand in expr.operands { visit(edit scope, operand) }
  }
}
