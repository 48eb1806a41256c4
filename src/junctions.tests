import ./library { Library }
import ./parser

const board_text = """
  connector Pin \{ potential v; flow i; }
  model Part \{ Pin p; }
  model Board \{ Pin own; Part a, b, c, d; }
  """

table Pin | path: Str {
  own     | "own"
  a       | "a.p"
  b       | "b.p"
  c       | "c.p"
  d       | "d.p"
}

// The equations for a Board with these connections.
fn generated(connects: [List<Pin>]) -> List<Text> {
  library = Library.new(parser.parse(0, board_text))
  board = tree.expand(library, library.root(none))
  ends = connects.map(pins => pins.map(pin => End {
    connector: board.instances.find_where(instance => instance.path == pin.path)
      else panic("no such pin"),
    place: Place { file: 0, line: 1, column: 1 },
  }))

  equations(board, tree.root, ends).map(equation => equation.text)
}

test "potentials are equal, flows balance, and nothing flows through an open connector" {
  expect generated([[:b, :own, :a]]) == [
    "a.p.i + b.p.i = own.i",
    "own.v = a.p.v",
    "own.v = b.p.v",
    "c.p.i = 0",
    "d.p.i = 0",
    "own.i = 0",
  ]
}

test "a connection that's repeated, or closes a ring, adds nothing" {
  expect generated([[:a, :b], [:b, :a], [:b, :c], [:c, :a]]) == generated([[:a, :b, :c]])
}

// Spells each junction as a single `connect`, by merging groups one pair at a time.
fn plain_junctions(pairs: [(Pin, Pin)]) -> List<List<Pin>> {
  var groups = Pin.all.map(pin => copy [pin][..])
  for (one, other) in pairs {
    merged = groups.filter(pins => pins.has(one) or pins.has(other)).flat_map(pins => pins)
    groups.retain(pins => not pins.has(one) and not pins.has(other))
    groups.push(merged)
  }

  groups.filter(pins => pins.size > 1)
}

test "the equations depend only on what's joined to what" (drawn: List<(Pin, Pin)>) {
  pairs = drawn.filter(((one, other)) => one != other)
  junctions = plain_junctions(pairs)
  texts = generated(pairs.map(((one, other)) => copy [one, other][..]))
  expect texts == generated(junctions)

  // There's an equation for each part's pin, and one for each side of `own` that's accounted for.
  expect texts.size == if junctions.any(pins => pins.has(:own)) { 6 } else { 5 }
}
