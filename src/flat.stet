// Turns a model into one flat list of equations and one of unknowns.
import ./equation { Equation }
import ./incidence { Incidence }
import ./junctions { End }
import ./library { Library }
import ./names
import ./syntax { Expr, Reference, Statement }
import ./tree { Scope, Tree }

// A state is a variable whose derivative is mentioned somewhere. Its value is known from the last
// time step, so it's the derivative that has to be solved for.
pub data Unknown { variable: Size, is_state: Bool }

// Neither list's order depends on the order of the source.
pub data Model {
  tree: Tree,
  equations: List<Equation>,
  unknowns: List<Unknown>,
  unknown_of: List<Size?>,  // for each variable, unless it's given
}

// What one instance's statements come to, with their loops unrolled.
type Unrolled { equations: List<Equation> = [], connects: List<List<End>> = [] }

fn add_mentions(edit equation: Equation, tree: Tree, scope: Scope, expr: Expr) {
  match expr.form {
    :reference(reference) => if tree.resolve(scope, reference) is :variable(id) {
      equation.values.push(id)
    }
    :derivative(reference) => {
      :variable(id) =
        tree.resolve(scope, reference) else panic("`der` was checked to have a variable")
      equation.derivatives.push(id)
    }
    :sum(range) => tree.for_each_turn(
      scope,
      range,
      turn => add_mentions(edit equation, tree, turn, expr.operands[0]),
    )
    :number(_) | :call(_) | :negation | :arithmetic(_) | :logic => for operand in expr.operands {
      add_mentions(edit equation, tree, scope, operand)
    }
  }
}

fn resolve_ends(tree: Tree, scope: Scope, references: [Reference]) -> List<End> {
  var ends = List<End>(), seen = Set<Size>()
  for reference in references {
    :instance(connector) =
      tree.resolve(scope, reference) else panic("an end was checked to be a connector")
    if seen.has(connector) {
      fail tree.mistake(scope, reference.place(), "this connector is connected to itself")
    }

    seen.add(connector)
    ends.push(End { connector, place: reference.place() })
  }

  ends
}

fn Unrolled.add(edit self, tree: Tree, scope: Scope, statements: [Statement]) {
  for statement in statements {
    match statement {
      :equation(written) => {
        var equation = Equation {
          instance: scope.instance,
          origin: :written,
          label: written.label else "",
          text: written.text,
          counters: scope.counters,
          place: written.place,
        }

        add_mentions(edit equation, tree, scope, written.left)
        add_mentions(edit equation, tree, scope, written.right)
        @equations.push(equation)
      }
      :connect(references) => @connects.push(resolve_ends(tree, scope, references))
      :repeat(range, body) => tree.for_each_turn(scope, range, turn => @add(tree, turn, body))
    }
  }
}

// An instance's written equations, and then those for its connections.
fn equations_of(tree: Tree, instance: Size) -> List<Equation> {
  var unrolled = Unrolled {}
  unrolled.add(tree, Scope { instance }, tree.instances[instance].template.statements)

  // Equations that tie here read the same and mention the same variables, so it can't matter
  // which of them was written first.
  unrolled.equations.sort_by(
    equation => (equation.label[..], equation.text[..], equation.counters[..])
  )
  unrolled.equations + junctions.equations(tree, instance, unrolled.connects)
}

fn unknowns_of(tree: Tree, equations: [Equation]) -> List<Unknown> {
  var is_state = List.filled(tree.variables.size, false), unknowns = List<Unknown>()
  for equation in equations {
    for id in equation.derivatives { is_state[id] = true }
  }

  for id, variable in tree.variables {
    // The root's inputs are supplied by whoever runs the model.
    is_given = variable.role == :input and tree.instances[variable.instance].parent is none
    if not is_given {
      unknowns.push(Unknown { variable: id, is_state: is_state[id] })
    }
  }

  unknowns
}

// Expands the model that's chosen, or else the only one that no other uses.
pub fn flatten(library: Library, chosen: Str?) -> Model {
  from library

  names.check(library)
  expanded = tree.expand(library, library.root(chosen))
  var equations = List<Equation>()
  for instance in expanded.order {
    if not expanded.instances[instance].is_connector() {
      equations.append(equations_of(expanded, instance))
    }
  }

  unknowns = unknowns_of(expanded, equations)
  var unknown_of: List<Size?> = List.filled(expanded.variables.size, none)
  for number, unknown in unknowns { unknown_of[unknown.variable] = number }
  Model { tree: expanded, equations, unknowns, unknown_of }
}

pub fn Model.unknown_name(self, number: Size) -> Text {
  unknown = @unknowns[number]
  name = @tree.variables[unknown.variable].name
  if unknown.is_state { "der({name})" } else { name }
}

// The states whose values these equations mention, in order.
pub fn Model.states_in(self, equations: [Size]) -> List<Text> {
  var states = equations.flat_map(number => @equations[number].values).filter(id => {
    @unknown_of[id] is some(unknown) and @unknowns[unknown].is_state
  })

  states.sort()
  states.dedup()
  states.map(id => @tree.variables[id].name)
}

// Whether a state's value is known, or can stand for its derivative. It can once a solver has
// differentiated the equation.
pub type States = known | differentiated

// Which unknowns each equation mentions, by their positions in the two lists.
pub fn Model.incidence(self, states: States = :known) -> Incidence {
  rows = @equations.map(equation => {
    var row = equation.values.filter_map(id => @unknown_of[id])
    if states == :known { row.retain(unknown => not @unknowns[unknown].is_state) }
    row.append(equation.derivatives.filter_map(id => @unknown_of[id]))
    row.sort()
    row.dedup()
    row
  })

  Incidence.new(rows, @unknowns.size)
}
