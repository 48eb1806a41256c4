// Expands a model into all of its components, connectors and variables.
part of tree

fn Instance.new(template: Template, parent: Size?, place: Place) -> Instance {
  Instance { template, parent, place, slots: List.filled(template.members.size, none) }
}

// The full names of a member's elements, with the last index changing fastest.
fn element_names(path: Str, name: Str, sizes: [Int]) -> List<Text> {
  whole_name = if path.is_empty() { "{name}" } else { "{path}.{name}" }
  if sizes.is_empty() { return [whole_name] }
  if sizes.has(0) { return [] }
  var names: List<Text> = ["{whole_name}["]
  for dimension, size in sizes {
    end = if dimension == sizes.size - 1 { "]" } else { "," }
    names = names.flat_map(start => List.filled_by(size, at => "{start}{at + 1}{end}"))
  }

  names
}

fn Tree.sizes(self, scope: Scope, member: Member) -> List<Int> {
  var sizes = List<Int>()
  for expr in member.sizes {
    size = @whole_value(scope, expr)
    if size < 0 {
      fail @mistake(scope, expr.place, "an array can't have {size} elements")
    }

    sizes.push(size)
  }

  sizes
}

// Gives values to the parameters that the instance's parent didn't set.
fn Tree.set_parameters(edit self, id: Size) {
  template = @instances[id].template
  for position in template.parameter_order {
    if @instances[id].slots[position] is not none { continue }
    value = if template.members[position].content is :parameter(some(expr)) {
      @parameter_value(Scope { instance: id }, expr)
    } else {
      none
    }

    @instances[id].slots[position] = Slot { elements: :constant(value) }
  }
}

// An instance for a member, with just the parameters that its declaration sets, and no path yet.
fn Tree.new_child(
  self,
  scope: Scope,
  member: Member,
  template: Template,
  settings: [syntax.Setting],
) -> Instance {
  from template

  var child = Instance.new(template, scope.instance, member.name.place)
  for setting in settings {
    slot = Slot { elements: :constant(@parameter_value(scope, setting.value)) }
    child.slots[template.positions[setting.parameter.text]] = slot
  }

  child
}

// Adds a copy of `child` under each path, and returns the number of the first. They get their
// parameters here, and their other members in their turn.
fn Tree.add_children(
  edit self,
  parent: Size,
  take child: Instance,
  take paths: List<Text>,
) -> Size {
  from child

  first = @instances.size
  for at, path in take paths {
    @instances[parent].children.push(first + at)
    @instances.push(Instance { ..copy child, path })

    // They all have the same parameters, so the rest are copied with the first one's.
    if at == 0 {
      @set_parameters(first)
      child.slots = @instances[first].slots
    }
  }

  first
}

// Returns the number of the first.
fn Tree.add_variables(edit self, instance: Size, role: Role, take names: List<Text>) -> Size {
  first = @variables.size
  for name in take names { @variables.push(Variable { name, role, instance }) }
  first
}

fn Tree.add_members(edit self, library: Library, id: Size) {
  from library

  scope = Scope { instance: id }
  template = @instances[id].template
  for position, member in template.members {
    sizes = @sizes(scope, member)
    names = element_names(@instances[id].path, member.name.text, sizes)
    elements: Elements = match member.content {
      :parameter(_) => continue
      :variable(role) => :variables(@add_variables(id, role, names))
      :instance(of, settings) => {
        child = @new_child(scope, member, library.template(of), settings)
        :instances(@add_children(id, child, names))
      }
    }

    @instances[id].slots[position] = Slot { elements, sizes }
  }
}

// Starts from the model itself, and has `add_members` fill in each instance, depth first.
fn grow(model: Template, add_members: fn(edit Tree, Size) fails source.Mistake) -> Tree {
  var tree = Tree { instances: [Instance.new(model, none, model.name.place)] }
  tree.set_parameters(root)
  var waiting: List<Size> = [root]
  while waiting.pop() is some(id) {
    tree.order.push(id)
    add_members(edit tree, id)
    for child in reverse tree.instances[id].children { waiting.push(child) }
  }

  tree
}

// The library's names and the model's size have to have been checked.
pub fn expand(library: Library, model: Template) -> Tree {
  grow(model, (edit tree, id) => tree.add_members(library, id))
}
