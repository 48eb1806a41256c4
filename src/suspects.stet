// Points to where a faulty part probably comes from.
//
// One missing equation can leave most of a circuit underdetermined. But a well-made component has
// just as many equations as the unknowns that it answers for, whatever it's connected to. So one
// whose own count is off, in the same direction as a part that it touches, is the place to look.
import ./flat { Model }
import ./parts { Part }
import ./tree { Tree }

// Instances of one model that each have `surplus` more equations than they should.
pub data Suspect { instances: List<Size>, surplus: Int }

// The component that a variable is declared in, directly or in a connector.
fn holder(tree: Tree, variable: Size) -> Size {
  id = tree.variables[variable].instance
  if not tree.instances[id].is_connector() { return id }
  tree.instances[id].parent else panic("a connector is in a component")
}

// The component that has to supply an equation for a variable. Inputs and flows are settled from
// outside the component that holds them.
fn answerable(tree: Tree, variable: Size) -> Size {
  id = holder(tree, variable)
  match tree.variables[variable].role {
    :unknown | :potential => id
    :input | :flow => tree.instances[id].parent else id
  }
}

// For each instance, how many more equations it has than unknowns that it answers for.
pub fn surpluses(model: Model) -> List<Int> {
  var counts = List.filled(model.tree.instances.size, 0)
  for equation in model.equations { counts[equation.instance] += 1 }
  for unknown in model.unknowns { counts[answerable(model.tree, unknown.variable)] -= 1 }
  counts
}

// `surplus_of` comes from `surpluses`.
pub fn of(model: Model, surplus_of: [Int], part: Part) -> List<Suspect> {
  var touched = part.equations.map(equation => model.equations[equation].instance)
  for unknown in part.unknowns {
    variable = model.unknowns[unknown].variable
    touched.extend([holder(model.tree, variable), answerable(model.tree, variable)])
  }

  touched.retain(id => surplus_of[id].sign() == part.surplus().sign())
  touched.sort()
  touched.dedup()

  var suspects = Map<(Text, Int), Suspect>()
  for id in touched {
    surplus = surplus_of[id]
    key = (copy model.tree.instances[id].template.name.text, surplus)
    suspects.get_or_insert(key, Suspect { instances: [], surplus }).instances.push(id)
  }

  suspects.values()
}
