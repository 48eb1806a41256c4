// Expands a draft in a slow, obvious way, from the rules in README.md and NOTES.md. It works with
// full names and not numbers, and calls none of the code that it checks.
import ./drafts { Member, Model, Range, Segment, Statement, Term, Whole, connectors, model_names }
import ./spelling

pub type Origin = written(label: Text) | connection | unconnected

pub data Equation {
  path: Text,  // of the component that it belongs to
  origin: Origin,
  text: Text,
  counters: List<(Text, Int)> = [],
  values: List<Text> = [],
  derivatives: List<Text> = [],
  turns: Int = 0,  // of its sums
}

// `holder` is the path of the component that it's in, and `answerable` that of the one which has to
// give it an equation.
pub data Variable { name: Text, holder: Text, answerable: Text }

pub data Expansion {
  equations: List<Equation> = [],
  variables: List<Variable> = [],     // without the checked model's own inputs
  model_of: Map<Text, Text> = Map(),  // for each component's path
  elements: Int = 0,                  // variables, connectors and components
  turns: Int = 0,                     // of loops and sums
}

data Scope { path: Text, n: Int, counters: List<(Text, Int)> = [] }
data Port { name: Text, kind: Size, is_own: Bool }

fn inside(path: Str, name: Str) -> Text {
  if path.is_empty() { name } else { "{path}.{name}" }
}

fn Scope.value(self, whole: Whole) -> Int {
  @counters.sum(((name, value)) => if whole.counter == name { value } else { 0 }) + whole.offset
}

fn Scope.turns(self, range: Range) -> List<Scope> {
  var turns = List<Scope>()
  for value in @value(range.first)..=(range.last else @n + 1) {
    turns.push(Scope { ..self, counters: @counters + [(range.counter, value)] })
  }

  turns
}

fn Scope.chosen(self, whole: Whole, terms: [Term]) -> Term {
  if @value(whole) > @n { terms[0] } else { terms[1] }
}

// The `n` of a member, in a model that has this one.
fn inner_n(models: [Model], n: Int, member: Member) -> Int {
  match member.content {
    :component(model, :left_alone) => models[model].n
    :component(_, :fixed(given)) => given
    else => n
  }
}

fn Scope.name(self, models: [Model], reference: [Segment]) -> Text {
  var name = copy @path, n = @n
  for segment in reference {
    name = inside(name, segment.member.name)
    match segment.indexes.map(index => @value(index)) {
      [row] => name.add("[{row % (n + 1) + 1}]")
      [row, column] => name.add("[{row % (n + 1) + 1},{column % 2 + 1}]")
      else => {}
    }

    n = inner_n(models, n, segment.member)
  }

  name
}

fn Scope.elements(self, member: Member) -> List<Text> {
  name = inside(@path, member.name)
  rows = List.filled_by(@n + 1, at => at + 1)
  match member.dimensions {
    0 => [name]
    1 => rows.map(row => "{name}[{row}]")
    else => rows.flat_map(row => [1, 2].map(column => "{name}[{row},{column}]"))
  }
}

fn Equation.add_mentions(edit self, models: [Model], scope: Scope, term: Term) {
  match term {
    :value(reference) => @values.push(scope.name(models, reference))
    :derivative(reference) => @derivatives.push(scope.name(models, reference))
    :formula(_, operands) => for operand in operands { @add_mentions(models, scope, operand) }
    :sum(range, terms) => for turn in scope.turns(range) {
      @turns += 1
      @add_mentions(models, turn, terms[0])
    }
    :choice(whole, terms) => @add_mentions(models, scope, scope.chosen(whole, terms))
  }
}

// Adds a statement's equations, and returns the ends of each of its connects.
fn Expansion.add_statement(
  edit self,
  models: [Model],
  scope: Scope,
  statement: Statement,
) -> List<List<Text>> {
  match statement {
    :equation(label, term) => {
      var equation = Equation {
        path: scope.path,
        origin: :written(label),
        text: spelling.term_text(term),
        counters: scope.counters,
      }

      equation.add_mentions(models, scope, term)
      @turns += equation.turns
      @equations.push(equation)
      []
    }
    :connect(ends) => [ends.map(end => scope.name(models, end))]
    :repeat(range, body) => scope.turns(range).flat_map(turn => {
      @turns += 1
      body.flat_map(inner => @add_statement(models, turn, inner))
    })
  }
}

fn Expansion.equate(edit self, path: Str, origin: Origin, left: [Port], right: [Port], name: Str) {
  sides = [left, right].map(ports => ports.map(port => "{port.name}.{name}"))
  texts = sides.map(names => if names.is_empty() { "0" } else { names.join(" + ") })
  @equations.push(Equation { path, origin, text: texts.join(" = "), values: sides[0] + sides[1] })
}

// `ports` are in the order that decides which is a junction's first.
fn Expansion.add_junctions(edit self, path: Str, ports: [Port], connects: [List<Text>]) {
  var groups = ports.map(port => Set.of([port.name]))
  for ends in connects {
    var merged = Set<Text>()
    for group in groups.filter(group => ends.any(end => group.has(end))) { merged.add_all(group) }
    groups.retain(group => not ends.any(end => group.has(end)))
    groups.push(merged)
  }

  for group in groups {
    junction = ports.filter(port => group.has(port.name))
    own = junction.filter(port => port.is_own)
    inner = junction.filter(port => not port.is_own)
    connector = connectors[junction[0].kind]
    for name in connector.potentials {
      for other in junction[1..] { @equate(path, :connection, [junction[0]], [other], name) }
    }

    for name in connector.flows {
      if junction.size > 1 {
        @equate(path, :connection, inner, own, name)
      } else if own.is_empty() {
        @equate(path, :unconnected, inner, [], name)
      }

      if path.is_empty() {
        for port in own { @equate(path, :unconnected, [port], [], name) }
      }
    }
  }
}

// Adds all that's in a component, and returns its own connectors. The root is its own `parent`.
fn Expansion.add_component(
  edit self,
  models: [Model],
  number: Size,
  scope: Scope,
  parent: Str,
) -> List<Port> {
  model = models[number]
  holder = scope.path
  @model_of[holder] = model_names[number]
  var own = List<Port>(), inner = List<Port>()
  for member in model.members.sorted_by(member => member.name[..]) {
    for name in scope.elements(member) {
      @elements += 1
      match member.content {
        :unknown => @variables.push(Variable { name, holder, answerable: holder })
        :input => if not holder.is_empty() {
          @variables.push(Variable { name, holder, answerable: parent })
        }
        :connector(kind) => {
          @elements += connectors[kind].members().size
          own.push(Port { name, kind, is_own: true })
          for each in connectors[kind].potentials {
            @variables.push(Variable { name: "{name}.{each}", holder, answerable: holder })
          }

          for each in connectors[kind].flows {
            @variables.push(Variable { name: "{name}.{each}", holder, answerable: parent })
          }
        }
        :component(used, _) => {
          within = Scope { path: name, n: inner_n(models, scope.n, member) }
          ports = @add_component(models, used, within, holder)
          inner.append(ports.map(port => Port { ..port, is_own: false }))
        }
      }
    }
  }

  connects = model.statements.flat_map(statement => @add_statement(models, scope, statement))
  @add_junctions(scope.path, own + inner, connects)
  own
}

pub fn expand(models: [Model]) -> Expansion {
  var expansion = Expansion {}
  root = models.size - 1
  _ = expansion.add_component(models, root, Scope { path: "", n: models[root].n }, "")
  expansion
}

fn Expansion.is_state(self, variable: Str) -> Bool {
  @equations.any(equation => equation.derivatives.any(name => name == variable))
}

pub fn Expansion.unknowns(self) -> List<Text> {
  @variables.map(each => if @is_state(each.name) { "der({each.name})" } else { each.name })
}

// How many more equations a component has than unknowns that it answers for.
pub fn Expansion.surplus(self, path: Str) -> Int {
  @equations.count(equation => equation.path == path)
    - @variables.count(variable => variable.answerable == path)
}

// For each equation, the unknowns that it mentions, sorted by name.
pub fn Expansion.mentions(self) -> List<List<Text>> {
  unknowns = Set.of(@unknowns())
  @equations.map(equation => {
    named = equation.values + equation.derivatives.map(name => "der({name})")
    Set.of(named).intersection(unknowns).keys().sorted()
  })
}
