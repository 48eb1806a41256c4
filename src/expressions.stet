// Parses expressions. The functions go from the loosest operators to the tightest.
part of parser

fn Parser.expression(edit self) -> Expr {
  place = @peek().place
  first = @conjunction()
  if @peek().text != "or" { return first }
  var operands: List<Expr> = [first]
  while @eat("or") { operands.push(@conjunction()) }
  Expr { form: :disjunction(@is_in_condition), operands, place }
}

fn Parser.conjunction(edit self) -> Expr {
  place = @peek().place
  first = @inversion()
  if @peek().text != "and" { return first }
  var operands: List<Expr> = [first]
  while @eat("and") { operands.push(@inversion()) }
  Expr { form: :conjunction(@is_in_condition), operands, place }
}

// A run of `not`s makes one expression, so that it takes nothing from the nesting that's allowed
// in the comparison after it.
fn Parser.inversion(edit self) -> Expr {
  place = @peek().place
  var count = 0
  while @eat("not") {
    count += 1
    if count == max_nesting { fail TooDeep {} }
  }

  operand = @comparison()
  if count == 0 { operand } else { Expr { form: :inversion(count), operands: [operand], place } }
}

fn Parser.comparison(edit self) -> Expr {
  place = @peek().place
  var operands: List<Expr> = [@terms()], relations = List<Relation>()
  while Relation.all.first_where(each => each.symbol == @peek().text) is some(relation) {
    @at += 1
    relations.push(relation)
    operands.push(@terms())
  }

  if relations.is_empty() { return operands.remove(0) }
  Expr { form: :comparison(relations), operands, place }
}

fn Parser.eat_operator(edit self, choices: [Operator]) -> Operator? {
  for operator in choices {
    if @eat(operator.symbol) { return operator }
  }

  none
}

fn chain(take operands: List<Expr>, take operators: List<Operator>) -> Expr {
  if operators.is_empty() { return operands.remove(0) }
  place = operands[0].place
  Expr { form: :arithmetic(operators), operands, place }
}

fn Parser.terms(edit self) -> Expr {
  var operands: List<Expr> = [@factors()], operators = List<Operator>()
  while @eat_operator([:add, :subtract]) is some(operator) {
    operators.push(operator)
    operands.push(@factors())
  }

  chain(operands, operators)
}

fn Parser.factors(edit self) -> Expr {
  var operands: List<Expr> = [@factor()], operators = List<Operator>()
  while @eat_operator([:multiply, :divide]) is some(operator) {
    operators.push(operator)
    operands.push(@factor())
  }

  chain(operands, operators)
}

fn Parser.factor(edit self) -> Expr {
  max_depth max_nesting

  place = @peek().place
  if @eat("+") { return @factor() }
  if @eat("-") {
    return Expr { form: :negation, operands: [@factor()], place }
  }

  // This is a `not` in the middle of arithmetic or a comparison, as in `2 * not x`.
  if @eat("not") {
    return Expr { form: :inversion(1), operands: [@factor()], place }
  }

  base = @primary()
  if @eat("^") { chain([base, @factor()], [:power]) } else { base }
}

fn Parser.primary(edit self) -> Expr {
  place = @peek().place
  if @peek().kind == :number {
    value = exact.parse(@peek().text)
    @at += 1
    return Expr { form: :number(value), place }
  }

  if @eat("(") {
    inner = @expression()
    @need(")")
    return inner
  }

  if @peek().text == "if" { return @choice() }
  if @eat_call("der") {
    if @peek().kind != :name { fail @expected("the name of a variable") }
    variable = @reference()
    if not @eat(")") { fail @expected("`)`, since `der` takes just a variable") }
    return Expr { form: :derivative(variable), place }
  }

  if @eat_call("sum") {
    term = @expression()
    @need("for")
    range = @range()
    @need(")")
    return survey.sum_of(range, term, place)
  }

  if @peek().kind != :name { fail @expected("an expression") }
  if @peek(1).text != "(" { return Expr { form: :reference(@reference()), place } }
  function = @name()
  form: syntax.Form = if syntax.BuiltIn.from_name(function.text) is some(built_in) {
    :built_in(built_in)
  } else {
    :call(function.text)
  }

  Expr { form, operands: @expressions_between("(", ")"), place }
}

// An `if` straight after `else` is another piece of the same expression, so it isn't nesting.
fn Parser.choice(edit self) -> Expr {
  place = @peek().place
  var operands = List<Expr>()
  while @eat("if") {
    was_in_condition = replace(edit @is_in_condition, true)
    operands.push(@expression())
    @is_in_condition = was_in_condition
    @need("then")
    operands.push(@expression())
    @need("else")
  }

  operands.push(@expression())
  Expr { form: :choice, operands, place }
}

// Parses a list with commas. It's empty if `open` doesn't come next.
fn Parser.expressions_between(edit self, open: Str, close: Str) -> List<Expr> {
  if not @eat(open) { return [] }
  var items: List<Expr> = [@expression()]
  while @eat(",") { items.push(@expression()) }
  @need(close)
  items
}

fn Parser.reference(edit self) -> Reference {
  var segments = List<Segment>()
  loop {
    segments.push(Segment { name: @name(), indexes: @expressions_between("[", "]") })
    if not @eat(".") { return Reference { segments } }
  }
}

fn Parser.range(edit self) -> Range {
  counter = @name()
  @need("in")
  first = @expression()
  @need(":")
  Range { counter, first, last: @expression() }
}
