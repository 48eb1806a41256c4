// Makes up models that have nested components, arrays, loops, sums, switches and three kinds of
// connector. A draft has its own types, so that tests can tell what it means without the code that
// they check.
import random { Rng }

pub data Connector { name: Text, potentials: List<Text>, flows: List<Text> }

pub const connectors: List<Connector> = [
  Connector { name: "Pin", potentials: ["v"], flows: ["i"] },
  Connector { name: "Pipe", potentials: ["pressure", "level"], flows: ["heat", "mass"] },
  Connector { name: "열", potentials: ["온도"], flows: ["Q"] },
]

// A model can use those before it. The last is the one that's checked.
pub const model_names: List<Text> = ["셀", "Plate", "Module", "Pack"]

// Each model has the parameters `R`, `n` and `size`, which is `n + 1`.
pub data Model { n: Int, members: List<Member>, statements: List<Statement> = [] }

// An array is declared as `x[size]` or `x[size, 2]`.
pub data Member { name: Text, content: Content, dimensions: Size = 0 }
pub type Content = unknown | input | connector(Size) | component(Size, Setting)

// What a component's `n` is.
pub type Setting = left_alone | passed_down | fixed(Int)

// A loop's counter, if there is one, plus a number.
pub data Whole { counter: Text?, offset: Int }

// An index wraps around its array, so that it's never out of range.
pub data Segment { member: Member, indexes: List<Whole> }
pub data Range { counter: Text, first: Whole, last: Int? }  // with no `last`, it ends at `size`

pub type Term =
  | value(List<Segment>)
  | derivative(List<Segment>)
  | formula(Text, List<Term>)  // with a # in the text for each operand
  | sum(Range, List<Term>)
  | choice(Whole, List<Term>)  // the first term if the number is above `n`, and else the second

pub type Statement =
  | equation(Text, Term)  // a label, which may be empty, and a formula with an = in it
  | connect(List<List<Segment>>)
  | repeat(Range, List<Statement>)

// No condition here is ever settled.
const formulas: List<Text> = [
  "R",
  "time",
  "-#",
  "# * #",
  "(# - 2 / #)",
  "(#) ^ (#)",
  "(# + # - # + # + #)",
  "exp(#)",
  "curve(#, #)",
  "(if # > time and not time * # then # else #)",
]

// The members that lead from a model to a variable or a connector.
type Route = List<Member>

pub fn Connector.members(self) -> List<Member> {
  (@potentials + @flows).map(name => Member { name, content: :unknown })
}

// Every route from these members, however deep.
fn routes(models: [Model], members: [Member]) -> List<Route> {
  var found = List<Route>()
  for member in members {
    found.push([member])
    inner = match member.content {
      :connector(kind) => routes(models, connectors[kind].members())
      :component(model, _) => routes(models, models[model].members)
      :unknown | :input => List<Route>()
    }

    for route in inner { found.push([member] + route) }
  }

  found
}

fn end_of(route: Route) -> Content { route[route.size - 1].content }

// Writes one model's statements.
type Author { rng: Rng, variables: List<Route>, der_chance: F64 }

fn Author.pick<T: Copy>(edit self, items: [T]) -> T {
  @rng.choice(items) else panic("there's something to choose")
}

fn Author.whole(edit self, counters: [Text]) -> Whole {
  Whole { counter: @rng.choice(counters), offset: @rng.between(0, 2) }
}

fn Author.reference(edit self, route: Route, counters: [Text]) -> List<Segment> {
  route.map(member => Segment {
    member,
    indexes: List.filled_by(member.dimensions, _ => @whole(counters)),
  })
}

fn Author.term(edit self, counters: [Text], depth: Int) -> Term {
  choice = @rng.below(if depth == 0 { 40 } else { 100 })
  if choice < 40 {
    reference = @reference(@pick(copy @variables), counters)
    return if @rng.chance(@der_chance) { :derivative(reference) } else { :value(reference) }
  }

  if choice < 55 {
    range = Range { counter: "j{counters.size}", first: @whole(counters), last: none }
    return :sum(range, [@term(counters + [range.counter], depth - 1)])
  }

  if choice >= 90 {
    return :choice(@whole(counters), List.filled_by(2, _ => @term(counters, depth - 1)))
  }

  text = if choice < 70 { "R" } else { @pick(formulas) }
  :formula(text, List.filled_by(text.count("#"), _ => @term(counters, depth - 1)))
}

// An equation for each element of a variable. It may also name a flow that's beside it.
fn Author.define(edit self, route: Route, flow: Text? = none) -> Statement {
  var ranges = List<Range>(), target = List<Segment>()
  for member in route {
    var indexes = List<Whole>()
    for dimension in 0..member.dimensions {
      counter = "k{ranges.size}"
      indexes.push(Whole { counter, offset: @rng.below(2) })
      last: Int? = if dimension == 1 { 2 } else { none }
      ranges.push(Range { counter, first: Whole { counter: none, offset: 1 }, last })
    }

    target.push(Segment { member, indexes })
  }

  var right = @term(ranges.map(range => range.counter), 2)
  if flow is some(name) {
    beside = Segment { member: Member { name, content: :unknown }, indexes: [] }
    right = :formula("R * # + #", [:value([target[0], beside]), right])
  }

  left = if flow is none and @rng.chance(0.25) { Term.derivative(target) } else { :value(target) }
  var statement = Statement.equation(@pick(["", "law", "균형"]), :formula("# = #", [left, right]))
  for range in reverse ranges { statement = :repeat(range, [statement]) }
  statement
}

// A loop that joins some of the components' connectors, and may start after it ends.
fn Author.join(edit self, ports: [Route]) -> Statement {
  range = Range { counter: "k", first: Whole { counter: none, offset: @rng.below(3) }, last: none }
  var body = List<Statement>()
  for _ in 0..3 {
    kind = end_of(@pick(ports))
    ends = @rng.sample(ports.filter(port => end_of(port) == kind), @rng.between(2, 3))
    if ends.size > 1 {
      body.push(:connect(ends.map(end => @reference(end, [range.counter]))))
    }
  }

  :repeat(range, body)
}

fn draw_members(edit rng: Rng, earlier_models: Size) -> List<Member> {
  var contents: List<Content> = [:unknown, :connector(rng.below(3))]
  if rng.chance(0.5) { contents.push(:unknown) }
  if rng.chance(0.4) { contents.push(:input) }
  if rng.chance(0.6) { contents.push(:connector(rng.below(3))) }
  for _ in 0..min(earlier_models, 2) {
    settings: List<Setting> = [:left_alone, :passed_down, :fixed(rng.below(2))]
    contents.push(:component(rng.below(earlier_models), settings[rng.below(3)]))
  }

  var names: List<Text> = ["a", "b", "B", "p", "p2", "x", "전압"]
  rng.shuffle(edit names)
  List.filled_by(contents.size, at => Member {
    name: names[at],
    content: contents[at],
    dimensions: if rng.chance(0.7) { 0 } else if rng.chance(0.8) { 1 } else { 2 },
  })
}

// A model that has an equation for all that it answers for.
fn draw_model(edit rng: Rng, earlier: [Model], der_chance: F64) -> Model {
  members = draw_members(edit rng, earlier.size)
  all = routes(earlier, members)
  ports = all.filter(route => route.size == 2 and end_of(route) is :connector(_))
  variables = all.filter(route => end_of(route) is :unknown | :input)
  var author = Author { rng: random.new(rng.next()), variables, der_chance }
  var statements = List<Statement>()
  for route in all {
    match (route.size, end_of(route)) {
      (1, :unknown) | (2, :input) => statements.push(author.define(route))
      (1, :connector(kind)) => {
        inner = rng.choice(ports.filter(port => end_of(port) == end_of(route)))
        if inner is some(port) and route[0].dimensions == 0 and rng.chance(0.5) {
          statements.push(:connect([author.reference(route, []), author.reference(port, [])]))
          continue
        }

        for at, name in connectors[kind].potentials {
          potential = Member { name, content: :unknown }
          statements.push(author.define(route + [potential], connectors[kind].flows[at]))
        }
      }
      else => {}
    }
  }

  if not ports.is_empty() { statements.push(author.join(ports)) }
  Model { n: rng.below(3), members, statements }
}

pub type FlawCount = Int where 0 <= it <= 4

// With no flaws, a draft is usually sound. Each flaw loses or repeats a statement. A tied draft has
// so much `der` in its terms that it's usually of high index.
pub fn draw(seed: Int, flaw_count: FlawCount, is_tied: Bool = false) -> List<Model> {
  der_chance = if is_tied { 0.4 } else { 0.01 }
  var rng = random.new(seed), models = List<Model>()
  for _ in model_names { models.push(draw_model(edit rng, models, der_chance)) }
  for _ in 0..flaw_count {
    edit statements = models[rng.below(models.size)].statements
    if statements.is_empty() { continue }
    at = rng.below(statements.size)
    if rng.chance(0.5) { statements.remove(at) } else { statements.push(statements[at]) }
  }

  models
}
