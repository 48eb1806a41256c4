import ./samples { library_of }

const board_text = """
  connector Pin \{ potential v; flow i; }
  model Part \{ Pin p; }
  model Board \{ Pin own; Part a, b, c, d; }
  """

table Pin | path: Str {
  own     | "own"
  a       | "a.p"
  b       | "b.p"
  c       | "c.p"
  d       | "d.p"
}

// The equations for the connectors with these paths, when they're joined in `text`'s root model.
fn equations_for(text: Str, connects: [List<Text>]) -> List<Text> {
  library = library_of(text)
  root = tree.expand(library, library.root(none))
  ends = connects.map(paths => paths.map(path => End {
    connector: root.instances.find_where(instance => instance.path == path)
      else panic("no such connector"),
    place: Place { file: 0, line: 1, column: 1 },
  }))

  equations(root, tree.root, ends).map(equation => equation.text)
}

// The equations for a Board with these connections.
fn generated(connects: [List<Pin>]) -> List<Text> {
  equations_for(board_text, connects.map(pins => pins.map(pin => copy pin.path)))
}

test "potentials are equal, flows balance, and nothing flows through an open connector" {
  expect generated([[:b, :own, :a]]) == [
    "a.p.i + b.p.i = own.i",
    "own.v = a.p.v",
    "own.v = b.p.v",
    "c.p.i = 0",
    "d.p.i = 0",
    "own.i = 0",
  ]
}

test "a connection that's repeated, or closes a ring, adds nothing" {
  expect generated([[:a, :b], [:b, :a], [:b, :c], [:c, :a]]) == generated([[:a, :b, :c]])
}

// Spells each junction as a single `connect`, by merging groups one pair at a time.
fn plain_junctions(pairs: [(Pin, Pin)]) -> List<List<Pin>> {
  var groups = Pin.all.map(pin => copy [pin][..])
  for (one, other) in pairs {
    merged = groups.filter(pins => pins.has(one) or pins.has(other)).flat_map(pins => pins)
    groups.retain(pins => not pins.has(one) and not pins.has(other))
    groups.push(merged)
  }

  groups.filter(pins => pins.size > 1)
}

test "the equations depend only on what's joined to what" (drawn: List<(Pin, Pin)>) {
  pairs = drawn.filter(((one, other)) => one != other)
  junctions = plain_junctions(pairs)
  texts = generated(pairs.map(((one, other)) => copy [one, other][..]))
  expect texts == generated(junctions)

  // There's an equation for each part's pin, and one for each side of `own` that's accounted for.
  expect texts.size == if junctions.any(pins => pins.has(:own)) { 6 } else { 5 }
}

// A Pipe's potentials and flows are mixed together, both as they're written and by name.
const plant_text = """
  connector Pipe \{ flow heat; potential pressure; flow mass; potential level; }
  connector Pin \{ potential v; flow i; }
  model Pump \{ Pipe a, b; Pin p; }
  model Plant \{ Pump pump[2]; Pipe supply, tap[1]; Pin p; }
  """

data Kind { potentials: List<Text>, flows: List<Text> }

const pipe_kind = Kind { potentials: ["level", "pressure"], flows: ["heat", "mass"] }
const pin_kind = Kind { potentials: ["v"], flows: ["i"] }

// These are in the order that NOTES.md gives: the model's own, and then by name and index.
table Port | path: Str   | is_own: Bool | is_pipe: Bool {
  own_pin  | "p"         | true         | false
  supply   | "supply"    | true         | true
  tap      | "tap[1]"    | true         | true
  a1       | "pump[1].a" | false        | true
  b1       | "pump[1].b" | false        | true
  pin1     | "pump[1].p" | false        | false
  a2       | "pump[2].a" | false        | true
  b2       | "pump[2].b" | false        | true
  pin2     | "pump[2].p" | false        | false
}

fn plant_equations(connects: [List<Port>]) -> List<Text> {
  equations_for(plant_text, connects.map(ports => ports.map(port => copy port.path)))
}

test "each potential is set equal to its like, and each flow has a balance of its own" {
  expect plant_equations([[:a2, :tap], [:pin2, :pin1], [:b1, :supply], [:tap, :b1]]) == [
    "pump[1].b.heat + pump[2].a.heat = supply.heat + tap[1].heat",
    "supply.level = tap[1].level",
    "supply.level = pump[1].b.level",
    "supply.level = pump[2].a.level",
    "pump[1].b.mass + pump[2].a.mass = supply.mass + tap[1].mass",
    "supply.pressure = tap[1].pressure",
    "supply.pressure = pump[1].b.pressure",
    "supply.pressure = pump[2].a.pressure",
    "pump[1].p.i + pump[2].p.i = 0",
    "pump[1].p.v = pump[2].p.v",
    "pump[1].a.heat = 0",
    "pump[1].a.mass = 0",
    "pump[2].b.heat = 0",
    "pump[2].b.mass = 0",
    "p.i = 0",
    "supply.heat = 0",
    "supply.mass = 0",
    "tap[1].heat = 0",
    "tap[1].mass = 0",
  ]
}

// All the ports that a chain of connects leads to from this one, including itself.
fn junction_of(port: Port, connects: [List<Port>]) -> List<Port> {
  var reached = Set.of([port])
  for _ in Port.all {
    for ports in connects {
      if ports.any(each => reached.has(each)) { reached.extend(ports) }
    }
  }

  Port.all.filter(each => reached.has(each))
}

fn total(ports: [Port], flow: Str) -> Text {
  if ports.is_empty() { "0" } else { ports.map(port => "{port.path}.{flow}").join(" + ") }
}

// The equations that README.md and NOTES.md call for, worked out for one port at a time.
fn plain_equations(connects: [List<Port>]) -> List<Text> {
  var texts = List<Text>()
  for port in Port.all {
    kind = if port.is_pipe { pipe_kind } else { pin_kind }
    junction = junction_of(port, connects)
    first = junction[0]
    for name in kind.potentials {
      if port != first { texts.push("{first.path}.{name} = {port.path}.{name}") }
    }

    for name in kind.flows {
      if port.is_own or junction.size == 1 { texts.push("{port.path}.{name} = 0") }
      if port == first and junction.size > 1 {
        inner = total(junction.filter(each => not each.is_own), name)
        texts.push("{inner} = {total(junction.filter(each => each.is_own), name)}")
      }
    }
  }

  texts
}

type Ports = List<Port> where 2 <= it.size <= 4
type Connects = List<Ports> where it.size <= 6

test "any connections of two kinds of connector get just their equations" (drawn: Connects) {
  // The name check refuses a connect that mixes kinds, and flattening one that repeats an end.
  var connects = List<List<Port>>()
  for ports in drawn {
    var ends = List<Port>()
    for port in ports {
      if port.is_pipe == ports[0].is_pipe { ends.push_unique(port) }
    }

    if ends.size > 1 { connects.push(ends) }
  }

  expect plant_equations(connects).sorted() == plain_equations(connects).sorted()
}

test "every way of joining five pipes in pairs gets just its equations" {
  pipes: List<Port> = [:b2, :supply, :a1, :tap, :a2]
  var pairs = List<List<Port>>()
  for at, port in pipes {
    for earlier in pipes[..at] { pairs.push([port, earlier]) }
  }

  for chosen in 0..1 << pairs.size {
    var connects = List<List<Port>>()
    for at, pair in pairs {
      if ((chosen >> at) & 1) == 1 { connects.push(pair) }
    }

    expect plant_equations(connects).sorted() == plain_equations(connects).sorted()
  }
}
