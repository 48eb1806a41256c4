// Turns a model into one flat list of equations and one of unknowns.
import ./census
import ./equation { Equation }
import ./incidence { Incidence }
import ./junctions { End }
import ./library { Library }
import ./names
import ./signature { Signature }
import ./syntax { Expr, Loop, Reference, Statement }
import ./tree { Scope, Tree }

// A state is a variable whose derivative is mentioned somewhere. Its value is known from the last
// time step, so it's the derivative that has to be solved for.
pub data Unknown { variable: Size, is_state: Bool }

// Neither list's order depends on the order of the source.
pub type Model {
  pub readonly tree: Tree,
  pub readonly equations: List<Equation>,
  pub readonly unknowns: List<Unknown>,
  unknown_of: List<Size?>,  // for each variable, unless it's given
}
  // Each variable stands for one unknown, unless it's one of the checked model's own inputs.
  claim @unknown_of.size == @tree.variables.size
  claim every id in 0..@unknown_of.size {
    match @unknown_of[id] {
      some(number) => number < @unknowns.size and @unknowns[number].variable == id
      none => is_root_input(@tree, id)
    }
  }
  claim every number, unknown in @unknowns {
    unknown.variable < @unknown_of.size
      and @unknown_of[unknown.variable] == number
      and not is_root_input(@tree, unknown.variable)
  }
  // It's a state just if some equation mentions its derivative.
  claim every unknown in @unknowns {
    unknown.is_state == any equation in @equations { equation.derivatives.has(unknown.variable) }
  }

spec fn is_root_input(tree: Tree, id: Int) -> Bool {
  tree.variables.get(id) is some(variable)
    and variable.role == :input
    and tree.instances.get(variable.instance) is some(holder)
    and holder.parent is none
}

// What one instance's statements come to, with their loops unrolled.
type Unrolled { equations: List<Equation> = [], connects: List<List<End>> = [] }

// A loop can name the same things on each of millions of turns. So a list has its repeats merged
// once it's clearly longer than the number of different things that it could hold.
fn is_worth_merging(size: Size, most_different: Size) -> Bool { size > 2 * most_different + 1000 }

fn add_mention(edit mentions: List<Size>, tree: Tree, variable: Size) {
  mentions.push(variable)
  if is_worth_merging(mentions.size, tree.variables.size) {
    mentions = sorted_without_repeats(mentions)
  }
}

fn add_mentions(edit equation: Equation, tree: Tree, edit scope: Scope, expr: Expr) {
  match expr.form {
    :reference(reference) => if tree.resolve(scope, reference) is :variable(id) {
      add_mention(edit equation.values, tree, id)
    }
    :derivative(reference) => {
      :variable(id) =
        tree.resolve(scope, reference) else panic("`der` was checked to have a variable")
      add_mention(edit equation.derivatives, tree, id)
    }
    :sum(range, _) => tree.for_each_turn(edit scope, range, (edit turn) => {
      add_mentions(edit equation, tree, edit turn, expr.operands[0])
    })
    else => tree.for_each_live_operand(edit scope, expr, (edit same, operand) => {
      add_mentions(edit equation, tree, edit same, operand)
    })
  }
}

fn resolve_ends(tree: Tree, scope: Scope, references: [Reference]) -> List<End> {
  var ends = List<End>(), seen = Set<Size>()
  for reference in references {
    :instance(connector) =
      tree.resolve(scope, reference) else panic("an end was checked to be a connector")
    if seen.has(connector) {
      fail tree.mistake(scope, reference.place(), "this connector is connected to itself")
    }

    seen.add(connector)
    ends.push(End { connector, place: reference.place() })
  }

  ends
}

fn Unrolled.add(edit self, tree: Tree, edit scope: Scope, statements: [Statement]) {
  for statement in statements {
    match statement {
      :equation(written) => {
        var equation = Equation {
          instance: scope.instance,
          origin: :written,
          label: written.label else "",
          text: written.text,
          counters: scope.counters,
          place: written.place,
        }

        add_mentions(edit equation, tree, edit scope, written.left)
        add_mentions(edit equation, tree, edit scope, written.right)
        @equations.push(equation)
      }
      :connect(references) => {
        @connects.push(resolve_ends(tree, scope, references))
        if is_worth_merging(@connects.size, tree.instances.size) {
          @connects = junctions.group(@connects)
        }
      }
      :repeat(Loop { range, body, .. }) =>
        tree.for_each_turn(edit scope, range, (edit turn) => @add(tree, edit turn, body))
    }
  }
}

// An instance's written equations, and then those for its connections.
fn equations_of(tree: Tree, instance: Size) -> List<Equation> {
  var unrolled = Unrolled {}, scope = Scope { instance }
  unrolled.add(tree, edit scope, tree.instances[instance].template.statements)

  // Equations that tie here read the same and mention the same variables, so which of them was
  // written first shows only in their places, and in what each is folded with.
  unrolled.equations.sort_by(
    equation => (equation.label[..], equation.text[..], equation.counters[..])
  )
  unrolled.equations + junctions.equations(tree, instance, unrolled.connects)
}

// For each variable, whether one of these equations mentions its derivative.
fn find_states(variable_count: Size, equations: [Equation]) -> List<Bool> {
  claim result.size == variable_count
  claim every id in 0..variable_count {
    result[id] == any equation in equations { equation.derivatives.has(id) }
  }

  var is_state = List.filled(variable_count, false)
  for equation in equations {
    for id in equation.derivatives { is_state[id] = true }
  }

  is_state
}

fn Model.new(take tree: Tree, take equations: List<Equation>) -> Model {
  is_state = find_states(tree.variables.size, equations)
  var unknowns = List<Unknown>(), unknown_of: List<Size?> = List.filled(tree.variables.size, none)
  for id, variable in tree.variables {
    // The root's inputs are supplied by whoever runs the model.
    is_given = variable.role == :input and tree.instances[variable.instance].parent is none
    if not is_given {
      unknown_of[id] = unknowns.size
      unknowns.push(Unknown { variable: id, is_state: is_state[id] })
    }
  }

  Model { tree, equations, unknowns, unknown_of }
}

// Expands the model that's chosen, or else the only one that no other uses.
pub fn flatten(library: Library, chosen: Str?) -> Model {
  from library

  names.check(library)
  root = library.root(chosen)
  census.check(library, root)
  expanded = tree.expand(library, root)
  var equations = List<Equation>()
  for instance in expanded.order {
    if not expanded.instances[instance].is_connector() {
      equations.append(equations_of(expanded, instance))
    }
  }

  Model.new(expanded, equations)
}

// The name of an unknown's variable, or of its derivative of this order.
pub fn Model.name_at_order(self, number: Size, order: Size) -> Text {
  name = @tree.variables[@unknowns[number].variable].name
  match order {
    0 => name
    1 => "der({name})"
    else => "der({name}, {order})"
  }
}

pub fn Model.unknown_name(self, number: Size) -> Text {
  @name_at_order(number, if @unknowns[number].is_state { 1 } else { 0 })
}

// The states whose values these equations mention, in order.
pub fn Model.states_in(self, equations: [Size]) -> List<Text> {
  states = equations.flat_map(number => @equations[number].values).filter(id => {
    @unknown_of[id] is some(unknown) and @unknowns[unknown].is_state
  })

  sorted_without_repeats(states).map(id => @tree.variables[id].name)
}

// Whether a state's value is known, or can stand for its derivative. It can once a solver has
// differentiated the equation.
pub type States = known | differentiated

// Whether an equation has an unknown in it. For a state, that's its derivative and not its value.
pub spec fn is_mentioned(equation: Equation, unknown: Unknown, states: States) -> Bool {
  if unknown.is_state and states == :known {
    equation.derivatives.has(unknown.variable)
  } else {
    equation.values.has(unknown.variable) or equation.derivatives.has(unknown.variable)
  }
}

// The unknowns that stand for these variables.
fn Model.unknowns_for(self, variables: [Size]) -> List<Size> {
  claim every number in result { number < @unknowns.size }
  claim every number, unknown in @unknowns { result.has(number) == variables.has(unknown.variable) }

  variables.filter_map(id => @unknown_of[id])
}

fn sorted_without_repeats(take numbers: List<Size>) -> List<Size> {
  claim every number in result { (old numbers).has(number) }
  claim every number in old numbers { result.has(number) }
  claim every at in 1..result.size { result[at - 1] < result[at] }

  numbers.sort()
  numbers.dedup()
  numbers
}

fn Model.row(self, equation: Equation, states: States) -> List<Size> {
  claim every number, unknown in @unknowns {
    result.has(number) == is_mentioned(equation, unknown, states)
  }

  var row = @unknowns_for(equation.values)
  if states == :known { row.retain(unknown => not @unknowns[unknown].is_state) }
  row.append(@unknowns_for(equation.derivatives))
  sorted_without_repeats(row)
}

// Which unknowns each equation mentions, by their positions in the two lists.
pub fn Model.incidence(self, states: States = :known) -> Incidence {
  claim result.rows.size == @equations.size and result.column_count == @unknowns.size
  claim every row, equation in @equations {
    every column, unknown in @unknowns {
      result.rows[row].has(column) == is_mentioned(equation, unknown, states)
    }
  }

  Incidence.new(@equations.map(equation => @row(equation, states)), @unknowns.size)
}

// The same table with each variable's derivatives counted as that variable, and their orders.
pub fn Model.signature(self) -> Signature {
  claim result.incidence.rows.size == result.derivatives.size == @equations.size
  claim result.incidence.column_count == @unknowns.size
  claim every row, equation in @equations {
    every column, unknown in @unknowns {
      result.incidence.rows[row].has(column) == is_mentioned(equation, unknown, :differentiated)
        and result.derivatives[row].has(column) == equation.derivatives.has(unknown.variable)
    }
  }

  Signature {
    incidence: @incidence(:differentiated),
    derivatives: @equations.map(equation => Set.of(@unknowns_for(equation.derivatives))),
  }
}
