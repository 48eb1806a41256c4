import ./mistakes { mistake_of }

fn show_reference(reference: Reference) -> Text {
  reference.segments
    .map(segment => {
      indexes = segment.indexes.map(show).join(", ")
      if indexes.is_empty() { segment.name.text } else { "{segment.name.text}[{indexes}]" }
    })
    .join(".")
}

// Writes an expression with all of its grouping in parentheses.
fn show(expr: Expr) -> Text {
  operands = expr.operands.map(show)
  listed = operands.join(", ")
  match expr.form {
    :number(value) => if value?.as_whole() is some(whole) { "{whole}" } else { "real" }
    :reference(reference) => show_reference(reference)
    :derivative(reference) => "{show_reference(reference)}'"
    :call(function) => "{function}({listed})"
    :built_in(function) => "{function.name}({listed})"
    :negation => "(-{listed})"
    :arithmetic(operators) => {
      var text = "({operands[0]}"
      for at, operator in operators { text.add(" {operator.symbol} {operands[at + 1]}") }
      text + ")"
    }
    :comparison(relations) => {
      var text = "({operands[0]}"
      for at, relation in relations { text.add(" {relation.symbol} {operands[at + 1]}") }
      text + ")"
    }
    :inversion(count) => "({"not ".repeat(count)}{listed})"
    :conjunction(_) => "({operands.join(" and ")})"
    :disjunction(_) => "({operands.join(" or ")})"
    :choice => "if({listed})"
    :sum(range, _) => "sum({listed}; {range.counter.text}, {show(range.first)}, {show(range.last)})"
  }
}

fn grouped(text: Str) -> Text {
  var parser = Parser { tokens: lexer.tokenize(0, text) }
  show(parser.expression()) catch Mistake(mistake) { mistake.message }
}

test grouped {
  "a - b + c * d / 2"                    => "(a - b + (c * d / 2))"
  "-a ^ b ^ -2"                          => "(-(a ^ (b ^ (-2))))"
  "+(a + 1.5) * 99999999999999999999"    => "((a + real) * real)"
  "cell[k + 1, 2].p.v"                   => "cell[(k + 1), 2].p.v"
  "der(plate.T) + max(a, der)"           => "(plate.T' + max(a, der))"
  "if a < 0 and not b then c else d + 1" => "if(((a < 0) and (not b)), c, (d + 1))"
  "a or b and c and d or e"              => "(a or (b and c and d) or e)"
  "not k == 1 and not not a + 1"         => "((not (k == 1)) and (not not (a + 1)))"
  "a < b <= c > d >= e == f != g"        => "(a < b <= c > d >= e == f != g)"
  "2 * not a == not b"                   => "((2 * (not a)) == (not b))"
  "sum(q[k] for k in 1:n - 1)"           => "sum(q[k]; k, 1, (n - 1))"
  "a +"                                  => "expected an expression, but found the end of the file"
  "(a b"                                 => "expected `)`, but found `b`"
  "a.in"                                 => "expected a name, but found `in`"
  "der(a * b)"                           => "expected `)`, since `der` takes just a variable, but found `*`"
  "der(2)"                               => "expected the name of a variable, but found `2`"
}

test "a sum can be of any length, but nesting is limited" {
  expect grouped("a + ".repeat(20_000) + "a") succeeds
  expect grouped("(".repeat(max_nesting - 1) + "a" + ")".repeat(max_nesting - 1)) == "a"
  expect grouped("(".repeat(max_nesting) + "a") fails TooDeep {}
}

test "logic can be of any length" {
  link = each("a and ", "not a or ", "a < ", "not a * ", "not a == ")
  expect grouped(link.repeat(2000) + "a").count("a") >= 2001
}

test "an `if` is nesting unless it comes straight after `else`" {
  (before, after) = each(
    ("if ", " then a else a"),
    ("if a then ", " else a"),
    ("if a then a else (", ")"),
    ("if a then a else a + ", ""),
    ("if a then a else if a then ", " else a"),
  )
  expect grouped(before.repeat(max_nesting) + "a" + after.repeat(max_nesting)) fails TooDeep {}
}

test "a chain takes nothing from the nesting that's allowed in its pieces" {
  deepest = "(".repeat(max_nesting - 2) + "a" + ")".repeat(max_nesting - 2)
  pieces = "if a then a else ".repeat(each(0, 1, 20_000))
  expect grouped("{pieces}if {deepest} then {deepest} else {deepest}") succeeds
  expect grouped("{pieces}if a then a else ({deepest})") fails TooDeep {}
}

test "a `not` takes nothing from the nesting that's allowed after it" {
  depth = max_nesting - 3
  expect grouped("not not a + (".repeat(depth) + "a" + ")".repeat(depth)).count("not") == 2 * depth
  expect grouped("not ".repeat(max_nesting - 1) + "a").ends_with("not a)")
}

const sample = """
  function ocv(soc, T);
  connector Pipe \{ potential p; flow flow; }
  model Plate \{
    parameter n = 2, area;
    for k in 1:n \{
      heat: T[k]   =  /* in kelvin */
        300;
      connect(inlet, channel[k].a, outlet);
    }
    unknown T[n];
    Channel channel[n](length = 2 * area, width = 1);
  }
  """

test "a file's definitions are read with their members and statements" {
  [function, connector, model] = parse(0, sample) else panic("expected three definitions")
  expect function.kind == :function(2)
  expect connector.members.map(member => member.content)
    == [:variable(:potential), :variable(:flow)]
  expect model.members.map(member => member.name.text) == ["n", "area", "T", "channel"]
  expect model.members[1].content == :parameter(none)
  expect model.members[3].content is :instance(of, [_, _]) and of.text == "Channel"

  [:repeat(syntax.Loop { body: [:equation(equation), :connect(ends)], .. })] =
    model.statements else panic("expected a loop")
  expect equation.label == "heat" and equation.text == "T[k] = 300" and equation.place.line == 6
  expect ends.map(show_reference) == ["inlet", "channel[k].a", "outlet"]
}

fn mistake_in(text: Str) -> Text {
  mistake_of(() => { _ = parse(0, text) })
}

test mistake_in {
  ""                                    => "no mistake"
  `class A {}`                          => "1:1 expected `model`, `connector` or `function`, but found `class`"
  `model A { x = 1;`                    => "1:17 expected `}`, but found the end of the file"
  `model A { x = 1 }`                   => "1:17 expected `;`, but found `}`"
  `model A { x == 1; }`                 => "1:17 expected `=`, but found `;`"
  `model A { unknown x = 1; }`          => "1:21 expected `;`, but found `=`"
  `model A { flow i; }`                 => "1:11 a flow belongs in a connector"
  `model A { connect(p); }`             => "1:20 expected `,` and another connector, but found `)`"
  `model A { for k in 1:2 { Pin p; } }` => "1:26 a loop can't hold a declaration"
  `connector A { unknown v; }`          => "1:15 expected `potential`, `flow` or `}`, but found `unknown`"
}

test "deep nesting is a mistake and not a crash" {
  deep = each("-".repeat(9000), "not ".repeat(9000), `for k in 1:1 {`.repeat(9000))
  expect mistake_in(`model A {` + deep).ends_with("this is nested more than 500 deep")
}
