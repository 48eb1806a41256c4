// Works out which equations are alike, so that a report can fold them into one line.
import ./basis { Basis }
import ./equation { Equation, Origin }
import ./flat { Model }
import ./source { Place }
import ./tree { Tree }

type Source =
  | written(Place)  // which has a column, so it tells apart two equations on one line
  | generated(Origin, model: Text, connector: Text, member: Text)

fn source_of(tree: Tree, equation: Equation) -> Source {
  if equation.origin == :written { return :written(equation.place) }

  // All of a generated equation's variables are the same member of the same kind of connector.
  variable = tree.variables[equation.values[0]]
  member = variable.name.cut_last('.').1 else panic("a connector's variable has a path")
  model = tree.instances[equation.instance].template
  connector = tree.instances[variable.instance].template
  :generated(equation.origin, model.name.text, connector.name.text, member)
}

// A number for each equation, which it shares with just those that are alike.
pub fn classes(model: Model, basis: Basis) -> List<Size> {
  var numbers = Map<(Source, Size), Size>(), class_of = List<Size>()
  for at, equation in model.equations {
    likeness = (source_of(model.tree, equation), basis.times_differentiated(at))
    class_of.push(numbers.get_or_insert(likeness, numbers.size))
  }

  class_of
}
