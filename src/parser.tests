fn show_reference(reference: Reference) -> Text {
  reference.segments
    .map(segment => {
      indexes = segment.indexes.map(show).join(", ")
      if indexes.is_empty() { segment.name.text } else { "{segment.name.text}[{indexes}]" }
    })
    .join(".")
}

// Writes an expression with all of its grouping in parentheses.
fn show(expr: Expr) -> Text {
  operands = expr.operands.map(show)
  listed = operands.join(", ")
  match expr.form {
    :number(value) => if value is some(whole) { "{whole}" } else { "real" }
    :reference(reference) => show_reference(reference)
    :derivative(reference) => "{show_reference(reference)}'"
    :call(function) => "{function}({listed})"
    :negation => "(-{listed})"
    :arithmetic(operators) => {
      var text = "({operands[0]}"
      for at, operator in operators { text.add(" {operator.symbol} {operands[at + 1]}") }
      text + ")"
    }
    :logic => "logic({listed})"
    :sum(range) => "sum({listed}; {range.counter.text}, {show(range.first)}, {show(range.last)})"
  }
}

fn grouped(text: Str) -> Text {
  var parser = Parser { tokens: lexer.tokenize(0, text) }
  show(parser.expression()) catch Mistake(mistake) { mistake.message }
}

test grouped {
  "a - b + c * d / 2"                    => "(a - b + (c * d / 2))"
  "-a ^ b ^ -2"                          => "(-(a ^ (b ^ (-2))))"
  "+(a + 1.5) * 99999999999999999999"    => "((a + real) * real)"
  "cell[k + 1, 2].p.v"                   => "cell[(k + 1), 2].p.v"
  "der(plate.T) + max(a, der)"           => "(plate.T' + max(a, der))"
  "if a < 0 and not b then c else d + 1" => "logic(logic(a, 0, logic(b)), c, (d + 1))"
  "sum(q[k] for k in 1:n - 1)"           => "sum(q[k]; k, 1, (n - 1))"
  "a +"                                  => "expected an expression, but found the end of the file"
  "(a b"                                 => "expected `)`, but found `b`"
  "a.in"                                 => "expected a name, but found `in`"
  "der(a * b)"                           => "expected `)`, since `der` takes just a variable, but found `*`"
  "der(2)"                               => "expected the name of a variable, but found `2`"
}

test "a sum can be of any length, but nesting is limited" {
  expect grouped("a + ".repeat(20_000) + "a") succeeds
  expect grouped("(".repeat(max_nesting - 1) + "a" + ")".repeat(max_nesting - 1)) == "a"
  expect grouped("(".repeat(max_nesting) + "a") fails TooDeep {}
}
