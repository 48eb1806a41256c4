// Checks that every name means something that may be used where it stands. That covers the models
// which aren't being expanded too. Later stages rely on it, and look names up without checking.
import ./library { Library, Template }
import ./syntax { Expr, Loop, Member, Name, Range, Reference, Segment, Statement }

// Names that every model knows, unless it declares them itself.
const time = "time"
const pi = "pi"

type Meaning = constant | time | variable | connector(Text) | component

table Context | rule: Str {
  declaration | "a declaration can only use its model's own parameters"
  index       | "an index or a range can only use parameters and loop counters"
  equation    | "an equation can only use variables and parameters"
}

type Scope { library: read Library, template: read Template, counters: List<Text> = [] }

fn Scope.check_indexes(edit self, segment: Segment, dimensions: Int) {
  if segment.indexes.size != dimensions {
    name = segment.name
    if dimensions == 0 { fail name.place.mistake("`{name.text}` isn't an array") }
    fail name.place.mistake("`{name.text}` needs {dimensions.with_noun("index", "indexes")}")
  }

  for index in segment.indexes { @check_expr(index, :index) }
}

// The meaning of a name that isn't one of the model's members.
fn Scope.undeclared_meaning(self, name: Str) -> Meaning? {
  if name == pi or @counters.any(counter => counter == name) { return :constant }
  if name == time { :time } else { none }
}

fn Scope.meaning(edit self, reference: Reference) -> Meaning {
  library = @library
  var holder: read Template? = @template, meaning = Meaning.component
  for depth, segment in reference.segments {
    name = segment.name
    template = holder
      else fail name.place.mistake("`{reference.segments[depth - 1].name.text}` has no members")

    holder = none
    member = template.member(name.text) else {
      undeclared = if depth == 0 { @undeclared_meaning(name.text) } else { none }
      meaning = undeclared
        else fail name.place.mistake("`{name.text}` isn't declared in {template.name.text}")

      @check_indexes(segment, 0)
      continue
    }

    @check_indexes(segment, member.sizes.size)
    match member.content {
      :parameter(_) => meaning = :constant
      :variable(_) => meaning = :variable
      :instance(of, _) => {
        inner = library.template(of)
        meaning = if inner.kind == :connector { :connector(of.text) } else { :component }
        holder = inner
      }
    }
  }

  meaning
}

fn Scope.check_use(edit self, reference: Reference, context: Context) {
  meaning = @meaning(reference)
  is_allowed = match context {
    :declaration => meaning == :constant and reference.segments.size == 1
    :index => meaning == :constant
    :equation => meaning is :constant | :time | :variable
  }

  if not is_allowed { fail reference.place().mistake(context.rule) }
}

// Checks a range, and brings its counter into scope until the caller pops it.
fn Scope.push_range(edit self, range: Range) {
  @check_expr(range.first, :index)
  @check_expr(range.last, :index)
  counter = range.counter
  if @template.positions.has(counter.text) or @undeclared_meaning(counter.text) is not none {
    fail counter.place.mistake("`{counter.text}` is in use, so it can't be a counter")
  }

  @counters.push(counter.text)
}

fn check_arguments(call: Expr, function: Str, arity: Size) {
  if call.operands.size != arity {
    fail call.place.mistake("`{function}` takes {arity.with_noun("argument", "arguments")}")
  }
}

fn Scope.check_expr(edit self, expr: Expr, context: Context) {
  match expr.form {
    :reference(reference) => @check_use(reference, context)
    :derivative(reference) => {
      if context != :equation { fail expr.place.mistake(context.rule) }
      if @meaning(reference) != :variable { fail expr.place.mistake("`der` needs a variable") }
    }
    :call(function) => {
      arity = @library.arity(function)
        else fail expr.place.mistake("there's no function named `{function}`")
      check_arguments(expr, function, arity)
    }
    :built_in(function) => check_arguments(expr, function.name, function.arity)
    :sum(range, _) => {
      if context != :equation {
        fail expr.place.mistake("`sum` can't be used in a declaration, an index or a range")
      }

      @push_range(range)
    }
    :number(_) | :negation | :arithmetic(_) => {}
    :comparison(_) | :inversion(_) | :conjunction(_) | :disjunction(_) | :choice => {}
  }

  for operand in expr.operands { @check_expr(operand, context) }
  if expr.form is :sum(_, _) { _ = @counters.pop() }
}

fn Scope.check_connect(edit self, ends: [Reference]) {
  var first_type: Text? = none
  for end in ends {
    :connector(connector_type) =
      @meaning(end) else fail end.place().mistake("this isn't a connector")
    if end.segments.size > 2 {
      fail end.place().mistake("a model can only connect its own connectors and its components'")
    }

    if first_type is some(first) and first != connector_type {
      fail end.place().mistake("{connector_type} can't be connected to {first}")
    }

    first_type = connector_type
  }
}

fn Scope.check_statement(edit self, statement: Statement) {
  match statement {
    :equation(equation) => {
      @check_expr(equation.left, :equation)
      @check_expr(equation.right, :equation)
    }
    :connect(ends) => @check_connect(ends)
    :repeat(Loop { range, body, .. }) => {
      @push_range(range)
      for inner in body { @check_statement(inner) }
      _ = @counters.pop()
    }
  }
}

fn Scope.check_settings(edit self, of: Name, settings: [syntax.Setting]) {
  for at, setting in settings {
    name = setting.parameter
    if @library.template(of).member(name.text)?.content is not some(:parameter(_)) {
      fail name.place.mistake("{of.text} has no parameter named `{name.text}`")
    }

    if settings[..at].any(earlier => earlier.parameter.text == name.text) {
      fail name.place.mistake("`{name.text}` is set more than once")
    }

    @check_expr(setting.value, :declaration)
  }
}

fn Scope.check_member(edit self, member: Member) {
  for size in member.sizes { @check_expr(size, :declaration) }
  match member.content {
    :parameter(some(value)) => @check_expr(value, :declaration)
    :instance(of, settings) => @check_settings(of, settings)
    :parameter(none) | :variable(_) => {}
  }
}

// With as many potentials as flows, a junction gives each connector one equation for each flow,
// however many are joined there. So each model can be counted on its own.
fn check_connector(connector: Template) {
  if connector.members.first_where(member => not member.sizes.is_empty()) is some(array) {
    fail array.name.place.mistake(
      "a connector can't hold an array, but there can be an array of connectors"
    )
  }

  flows = connector.members.count(member => member.content == :variable(:flow))
  if flows * 2 != connector.members.size {
    fail connector.name.place.mistake("a connector needs as many potentials as flows")
  }
}

pub fn check(library: Library) {
  for _, template in library.templates {
    if template.kind == :connector { check_connector(template) }
    var scope = Scope { library, template }
    for member in template.members { scope.check_member(member) }
    for statement in template.statements { scope.check_statement(statement) }
  }
}
