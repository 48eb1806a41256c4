// A model's components, connectors and variables, and what a reference to one of them stands for.
part expanding, outlining, settling

import ./exact { Number }
import ./library { Library, Template }
import ./source { Place }
import ./syntax { Expr, Member, Range, Reference, Role, Segment }

// What a reference stands for.
pub type Target = constant(Number?) | variable(Size) | instance(Size)

// A member of one instance. `sizes` is empty unless it's an array.
pub data Slot { elements: Elements, sizes: List<Int> = [] }

pub type Elements =
  | constant(Number?)       // a parameter
  | variables(first: Size)  // these have consecutive numbers
  | instances(first: Size)  // and so do these
  | stand_in(Size)          // one instance that stands for them all
  | left_out                // there's nothing to look up in them, and they have no value

// A component or a connector. The root is the model that's being checked, and its path is empty.
pub type Instance {
  pub readonly template: read Template,
  pub readonly path: Text = "",
  pub readonly parent: Size?,
  pub readonly children: List<Size> = [],
  pub readonly place: Place,  // where it's declared
  slots: List<Slot?>,         // one for each of the template's members, filled in as it's expanded
}

pub data Variable { name: Text, role: Role, instance: Size }

pub type Tree {
  pub readonly instances: List<Instance>,
  pub readonly variables: List<Variable> = [],
  pub readonly order: List<Size> = [],  // of the instances: depth first, by name and then index
}

pub const root: Size = 0

// Where an expression is read: in which instance, and at which turn of the loops around it.
pub data Scope { instance: Size, counters: List<(Text, Int)> = [] }

// Describes the loops' turn, as in `row = 1, k = 2`.
pub fn turn_text(counters: [(Text, Int)]) -> Text {
  counters.map(((name, value)) => "{name} = {value}").join(", ")
}

// A mistake that may only arise in some instances of a model says which one it arose in.
pub fn Tree.mistake(self, scope: Scope, place: Place, message: Str) -> source.Mistake {
  var text = copy message
  path = @instances[scope.instance].path
  if not path.is_empty() { text.add(", in {path}") }
  if not scope.counters.is_empty() { text.add(", when {turn_text(scope.counters)}") }
  place.mistake(text)
}

fn Tree.whole_value(self, scope: Scope, expr: Expr) -> Int {
  @value(scope, expr)?.as_whole()
    else fail @mistake(scope, expr.place, "this can't be worked out as a whole number")
}

// A range's first and last values.
pub fn Tree.bounds(self, scope: Scope, range: Range) -> (Int, Int) {
  (@whole_value(scope, range.first), @whole_value(scope, range.last))
}

// Calls `visit` for each turn of a loop, with its counter added to the scope for that long.
pub fn Tree.for_each_turn(
  self,
  edit scope: Scope,
  range: Range,
  visit: fn(edit Scope) fails source.Mistake,
) {
  (first, last) = @bounds(scope, range)
  depth = scope.counters.size
  scope.counters.push((range.counter.text, 0))
  for value in first..=last {
    scope.counters[depth].1 = value
    visit(edit scope)
  }

  scope.counters.truncate(depth)
}

// How many elements of an array come before the one that a segment names.
pub fn Tree.offset(self, scope: Scope, slot: Slot, segment: Segment) -> Int {
  var offset = 0
  for dimension, expr in segment.indexes {
    index = @whole_value(scope, expr)
    size = slot.sizes[dimension]
    if not 1 <= index <= size {
      fail @mistake(scope, expr.place, "index {index} of `{segment.name.text}` is outside 1:{size}")
    }

    // An empty array's other sizes can be too large to multiply, and one of its indexes will fail.
    if not slot.sizes.has(0) { offset = offset * size + index - 1 }
  }

  offset
}

fn Tree.element(self, scope: Scope, slot: Slot, segment: Segment) -> Target {
  offset = @offset(scope, slot, segment)
  match slot.elements {
    :constant(value) => :constant(value)
    :variables(first) => :variable(first + offset)
    :instances(first) => :instance(first + offset)
    :stand_in(id) => :instance(id)
    :left_out => :constant(none)
  }
}

fn Tree.resolve_member(self, scope: Scope, reference: Reference) -> Target {
  var target = Target.instance(scope.instance)
  for segment in reference.segments {
    :instance(holder) = target else panic("only an instance has members")
    instance = @instances[holder]

    // A name that's neither a counter nor a member is `time` or `pi`.
    position = instance.template.positions.get(segment.name.text) else return :constant(none)
    target = @element(scope, instance.slot(position), segment)
  }

  target
}

// This is inline because an index reads its counters on every turn.
pub inline fn Tree.resolve(self, scope: Scope, reference: Reference) -> Target {
  // A counter can't have a member's name, and is quicker to find.
  for (name, value) in scope.counters {
    if name == reference.segments[0].name.text { return :constant(:whole(value)) }
  }

  @resolve_member(scope, reference)
}

// A member, which is given by its position in the template.
pub fn Instance.slot(self, position: Size) -> read Slot {
  @slots[position] else panic("a member is expanded before it's used")
}

pub fn Instance.is_connector(self) -> Bool { @template.kind == :connector }

// The variable for a connector's member, which is given by its position in the template.
pub fn Instance.variable(self, position: Size) -> Size {
  some(:variables(id)) = @slots[position]?.elements else panic("a connector holds only variables")
  id
}
