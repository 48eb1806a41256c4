// The definitions from all the files, by name.
//
// Definitions and their members are sorted by name here, and later stages keep to that order. That
// is how the order of the source is kept from reaching the report.
import graph
import ./source { Mistake }
import ./syntax { BuiltIn, Definition, Expr, Kind, Member, Name, Statement }

// A definition whose members can be looked up.
pub data Template {
  kind: Kind,
  name: Name,
  members: List<Member>,
  positions: Map<Text, Size>,   // in `members`
  parameter_order: List<Size>,  // each parameter comes after those that its value names
  statements: List<Statement>,
}

pub type Library { pub readonly templates: Map<Text, Template> }

// A definition with one of these names could never be used.
const special_words: List<Text> = [
  "parameter", "unknown", "input", "potential", "flow", "der", "sum", "connect",
]

// Sorts things by name, and fails at the later of two that share one.
fn sort_by_name<T>(edit items: List<T>, name_of: fn(T) -> Name) {
  items.sort_by(item => name_of(item).text)
  for at in 1..items.size {
    name = name_of(items[at])
    if name.text == name_of(items[at - 1]).text {
      fail name.place.mistake("`{name.text}` is declared more than once")
    }
  }
}

// The first name of each reference in an expression.
fn names_in(expr: Expr) -> List<Text> {
  if expr.form is :reference(reference) { return [reference.segments[0].name.text] }
  expr.operands.flat_map(names_in)
}

fn show_cycle(names: [Text]) -> Text { (names + [names[0]]).join(" -> ") }

fn order_parameters(members: [Member], positions: Map<Text, Size>) -> List<Size> {
  var parameters = List<Size>(), needs = List<(Size, Size)>()
  for position, member in members {
    :parameter(value) = member.content else continue
    parameters.push(position)
    for name in names_in(value else continue) {
      if positions.get(name) is some(other) and members[other].content is :parameter(_) {
        needs.push((position, other))
      }
    }
  }

  match graph.dependency_order(parameters, needs) {
    :sorted(order) => order
    :cycle(cycle) => {
      names = show_cycle(cycle.map(position => members[position].name.text))
      fail members[cycle[0]].name.place.mistake("this parameter depends on itself: {names}")
    }
  }
}

fn Template.new(take definition: Definition) -> Template {
  name = definition.name
  if special_words.has(name.text) or BuiltIn.from_name(name.text) is not none {
    fail name.place.mistake("`{name.text}` is built in, so it can't be defined")
  }

  var members = take definition.members, positions = Map<Text, Size>()
  sort_by_name(edit members, member => member.name)
  for position, member in members { positions[member.name.text] = position }
  parameter_order = order_parameters(members, positions)
  Template {
    kind: definition.kind,
    name,
    members,
    positions,
    parameter_order,
    statements: definition.statements,
  }
}

pub fn Template.member(self, name: Str) -> read Member? {
  from self

  @members[try @positions.get(name)]
}

// The model or connector that a declaration names.
pub fn Library.template(self, name: Name) -> read Template {
  from self

  template = @templates.get(name.text)
    else fail name.place.mistake("there's no model or connector named `{name.text}`")

  if template.kind is :function(_) {
    fail name.place.mistake("`{name.text}` is a function, and not a model or a connector")
  }

  template
}

// How many arguments a declared function takes, or none if there's no such function.
pub fn Library.arity(self, function: Str) -> Size? {
  if @templates.get(function)?.kind is some(:function(arity)) { arity } else { none }
}

// Each pair names a model, and a model or a connector that it holds.
fn Library.uses(self) -> List<(Text, Text)> {
  var pairs = List<(Text, Text)>()
  for name, template in @templates {
    for member in template.members {
      if member.content is :instance(used, _) { pairs.push((name, @template(used).name.text)) }
    }
  }

  pairs
}

pub fn Library.new(take definitions: List<Definition>) -> Library {
  sort_by_name(edit definitions, definition => definition.name)
  var library = Library { templates: Map() }
  for definition in take definitions {
    name = copy definition.name.text
    library.templates[name] = Template.new(definition)
  }

  if graph.dependency_order(library.templates.keys(), library.uses()) is :cycle(cycle) {
    fail library.templates[cycle[0]].name.place.mistake(
      "this model contains itself: {show_cycle(cycle)}"
    )
  }

  library
}

// The model to check: the one that's named, or else the only one that no other model uses.
pub fn Library.root(self, chosen: Str?) -> read Template {
  from self

  if chosen is some(name) {
    if @templates.get(name) is some(template) and template.kind == :model { return template }
    fail Mistake { place: none, message: "there's no model named `{name}`" }
  }

  used = Set.of(@uses().map(((_, name)) => name))
  unused = @templates.keys().filter(name => @templates[name].kind == :model and not used.has(name))
  if unused is [only] { return @templates[only] }
  if unused.is_empty() {
    fail Mistake { place: none, message: "there's no model to check" }
  }

  fail Mistake { place: none, message: "choose a model with --model: {unused.join(", ")}" }
}
