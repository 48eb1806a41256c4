// Expands a model into all of its components, connectors and variables.
part settling

import ./exact { Number }
import ./library { Library, Template }
import ./source { Place }
import ./syntax { Expr, Member, Range, Reference, Role, Segment }

// What a reference stands for. An array's elements have consecutive numbers.
pub type Target = constant(Number?) | variable(Size) | instance(Size)

// A member of one instance. For an array, `first` is its first element.
pub data Slot { first: Target, sizes: List<Int> = [] }

// A component or a connector. The root is the model that's being checked, and its path is empty.
pub type Instance {
  pub readonly template: read Template,
  pub readonly path: Text = "",
  pub readonly parent: Size?,
  pub readonly children: List<Size> = [],
  pub readonly place: Place,  // where it's declared
  slots: List<Slot?>,         // one for each of the template's members, filled in as it's expanded
}

pub data Variable { name: Text, role: Role, instance: Size }

pub type Tree {
  pub readonly instances: List<Instance>,
  pub readonly variables: List<Variable> = [],
  pub readonly order: List<Size> = [],  // of the instances: depth first, by name and then index
  is_outline: Bool,
}

pub const root: Size = 0

// Where an expression is read: in which instance, and at which turn of the loops around it.
pub data Scope { instance: Size, counters: List<(Text, Int)> = [] }

// Describes the loops' turn, as in `row = 1, k = 2`.
pub fn turn_text(counters: [(Text, Int)]) -> Text {
  counters.map(((name, value)) => "{name} = {value}").join(", ")
}

// A mistake that may only arise in some instances of a model says which one it arose in.
pub fn Tree.mistake(self, scope: Scope, place: Place, message: Str) -> source.Mistake {
  var text = copy message
  path = @instances[scope.instance].path
  if not path.is_empty() { text.add(", in {path}") }
  if not scope.counters.is_empty() { text.add(", when {turn_text(scope.counters)}") }
  place.mistake(text)
}

fn Tree.whole_value(self, scope: Scope, expr: Expr) -> Int {
  @value(scope, expr)?.as_whole()
    else fail @mistake(scope, expr.place, "this can't be worked out as a whole number")
}

// A range's first and last values.
pub fn Tree.bounds(self, scope: Scope, range: Range) -> (Int, Int) {
  (@whole_value(scope, range.first), @whole_value(scope, range.last))
}

// Calls `visit` for each turn of a loop.
pub fn Tree.for_each_turn(self, scope: Scope, range: Range, visit: fn(Scope) fails source.Mistake) {
  (first, last) = @bounds(scope, range)
  var inner = copy scope
  inner.counters.push((range.counter.text, 0))
  for value in first..=last {
    inner.counters[scope.counters.size].1 = value
    visit(inner)
  }
}

// How many elements of an array come before the one that a segment names.
pub fn Tree.offset(self, scope: Scope, slot: Slot, segment: Segment) -> Int {
  var offset = 0
  for dimension, expr in segment.indexes {
    index = @whole_value(scope, expr)
    size = slot.sizes[dimension]
    if not 1 <= index <= size {
      fail @mistake(scope, expr.place, "index {index} of `{segment.name.text}` is outside 1:{size}")
    }

    // An empty array's other sizes can be too large to multiply, and one of its indexes will fail.
    if not slot.sizes.has(0) { offset = offset * size + index - 1 }
  }

  offset
}

fn Tree.element(self, scope: Scope, slot: Slot, segment: Segment) -> Target {
  offset = @offset(scope, slot, segment)
  if @is_outline { return slot.first }
  match slot.first {
    :constant(value) => :constant(value)
    :variable(first) => :variable(first + offset)
    :instance(first) => :instance(first + offset)
  }
}

pub fn Tree.resolve(self, scope: Scope, reference: Reference) -> Target {
  // A counter can't have a member's name, and is quicker to find.
  for (name, value) in scope.counters {
    if name == reference.segments[0].name.text { return :constant(:whole(value)) }
  }

  var target = Target.instance(scope.instance)
  for segment in reference.segments {
    :instance(holder) = target else panic("only an instance has members")
    instance = @instances[holder]

    // A name that's neither a counter nor a member is `time` or `pi`.
    position = instance.template.positions.get(segment.name.text) else return :constant(none)
    target = @element(scope, instance.slot(position), segment)
  }

  target
}

// A member, which is given by its position in the template.
pub fn Instance.slot(self, position: Size) -> read Slot {
  @slots[position] else panic("a member is expanded before it's used")
}

pub fn Instance.is_connector(self) -> Bool { @template.kind == :connector }

// The variable for a connector's member, which is given by its position in the template.
pub fn Instance.variable(self, position: Size) -> Size {
  some(:variable(id)) = @slots[position]?.first else panic("a connector holds only variables")
  id
}

fn Instance.new(template: Template, parent: Size?, place: Place) -> Instance {
  Instance { template, parent, place, slots: List.filled(template.members.size, none) }
}

// The full names of a member's elements, with the last index changing fastest.
fn element_names(path: Str, name: Str, sizes: [Int]) -> List<Text> {
  whole_name = if path.is_empty() { "{name}" } else { "{path}.{name}" }
  if sizes.is_empty() { return [whole_name] }
  if sizes.has(0) { return [] }
  var names: List<Text> = ["{whole_name}["]
  for dimension, size in sizes {
    end = if dimension == sizes.size - 1 { "]" } else { "," }
    names = names.flat_map(start => List.filled_by(size, at => "{start}{at + 1}{end}"))
  }

  names
}

fn Tree.sizes(self, scope: Scope, member: Member) -> List<Int> {
  var sizes = List<Int>()
  for expr in member.sizes {
    size = @whole_value(scope, expr)
    if size < 0 {
      fail @mistake(scope, expr.place, "an array can't have {size} elements")
    }

    sizes.push(size)
  }

  sizes
}

// Gives values to the parameters that the instance's parent didn't set.
fn Tree.set_parameters(edit self, scope: Scope) {
  template = @instances[scope.instance].template
  for position in template.parameter_order {
    if @instances[scope.instance].slots[position] is not none { continue }
    value = if template.members[position].content is :parameter(some(expr)) {
      @parameter_value(scope, expr)
    } else {
      none
    }

    @instances[scope.instance].slots[position] = Slot { first: :constant(value) }
  }
}

// Adds an instance's variables, and its children, which are left to be expanded in their turn.
fn Tree.add_members(edit self, library: Library, scope: Scope) {
  from library

  id = scope.instance
  template = @instances[id].template

  // In an outline, this finds an earlier child with the same model and settings.
  var alike = Map<(Text, List<Slot?>), Size>()
  for position, member in template.members {
    sizes = @sizes(scope, member)
    kept_sizes = if @is_outline { sizes.map(size => min(size, 1)) } else { sizes }
    names = element_names(@instances[id].path, member.name.text, kept_sizes)
    match member.content {
      :parameter(_) => {}
      :variable(role) => {
        @instances[id].slots[position] = Slot { first: :variable(@variables.size), sizes }
        for name in take names { @variables.push(Variable { name, role, instance: id }) }
      }
      :instance(of, settings) => {
        var child = Instance.new(library.template(of), id, member.name.place)
        for setting in settings {
          slot = Slot { first: :constant(@parameter_value(scope, setting.value)) }
          child.slots[child.template.positions[setting.parameter.text]] = slot
        }

        var first = @instances.size
        if @is_outline and not names.is_empty() {
          first = alike.get_or_insert((of.text, child.slots), first)
        }

        @instances[id].slots[position] = Slot { first: :instance(first), sizes }
        if first < @instances.size { continue }
        for path in take names {
          // An array's elements have the same parameters, so those are worked out only once.
          if @instances.size == first + 1 {
            @set_parameters(Scope { instance: first })
            child.slots = @instances[first].slots
          }

          @instances[id].children.push(@instances.size)
          @instances.push(Instance { ..child, path })
        }
      }
    }
  }
}

// Calls `visit` with each instance and its number, before any of its children is expanded.
fn grow(
  library: Library,
  model: Template,
  is_outline: Bool,
  visit: fn(Size, Instance) fails source.Mistake,
) -> Tree {
  from library, model

  var tree = Tree { instances: [Instance.new(model, none, model.name.place)], is_outline }
  var waiting: List<Size> = [root]
  while waiting.pop() is some(instance) {
    tree.order.push(instance)
    tree.set_parameters(Scope { instance })
    tree.add_members(library, Scope { instance })
    visit(instance, tree.instances[instance])
    for child in reverse tree.instances[instance].children { waiting.push(child) }
  }

  tree
}

// The library's names and the model's size have to have been checked.
pub fn expand(library: Library, model: Template) -> Tree {
  grow(library, model, is_outline: false, (_, _) => {})
}

// Expands only the first element of each array, and the first of an instance's children that have
// the same model and settings. A reference to any of the others leads to that one. There can still
// be too many, so `visit` sees each instance as it's expanded, and can fail.
pub fn outline(
  library: Library,
  model: Template,
  visit: fn(Size, Instance) fails source.Mistake,
) -> Tree {
  from library, model

  grow(library, model, is_outline: true, visit)
}
