import random
import ./drafts { FlawCount }
import ./printed { without_places }
import ./samples { brief, check_pack, check_text, example_pack, example_parts }
import ./spelling

fn edited_pack(before: Str, after: Str) -> Text {
  text = example_parts + example_pack
  expect text.count(before) == 1
  check_text(text.replace(before, after), brief).report
}

test "a missing equation is traced to its component" {
  expect edited_pack("ohm:", "//") == """
    Underdetermined: 23 equations for 24 unknowns, 1 too few.
      Look at Resistor (m:14), which has 1 equation too few of its own. It's used here as load.

    Pack can't be solved: it has 43 equations for 44 unknowns, with 1 underdetermined part.

    """
}

test "an input with no equation is traced to the model that should give it one" {
  expect edited_pack("plate.inlet = 298;", "")
    .contains("  Look at Pack (m:49), which has 1 equation too few of its own.\n\n")
}

test "a long list of instances is cut short" {
  text = example_parts.replace("voltage:", "//") + example_pack.replace("n = 3", "n = 96")
  expect check_text(text, brief).report.contains("here as cell[1], cell[2], cell[3] and 93 more.\n")
}

test "losing or repeating any one equation of a part is blamed on that part alone" {
  lines = example_parts.lines()
  var model = ""
  for at, line in lines {
    if line.words().list() is ["model", name, ..] { model = name }
    if not line.contains(" = ") or line.contains("parameter") { continue }
    for (replacement, direction) in [("", "too few"), ("{line}{line}", "too many")] {
      edited =
        [lines[..at].join("\n"), replacement, lines[at + 1..].join("\n"), example_pack].join("\n")
      outcome = check_text(edited, brief)
      hints = outcome.report.lines().filter(each => each.contains("Look at"))
      expect not outcome.is_sound and not hints.is_empty()
      expect hints.all(hint => hint.contains("Look at {model} ") and hint.contains(direction))
    }
  }
}

test "components that are joined wrongly aren't blamed themselves" {
  report = edited_pack("Ground ground;", "Ground ground, second; connect(ground.p, second.p);")
  expect report.contains("1 overdetermined part and 1 underdetermined part")
  expect not report.contains("Look at")
}

test "states that are tied together are named, and explained" {
  tied = `model A { unknown a, b, q; der(a) = q; der(b) = -q; a = b; }`
  report = check_text(tied).report
  expect report.starts_with("""
    Overdetermined: 1 equation for 0 unknowns, 1 too many.
      Equations:
        a = b  (m:1)
      States, which count as known:
        a
        b

    """)
  expect report.contains("high index")
  expect not check_text(tied.replace("a = b", "1 = 2"), brief).report.contains("high index")
}

// Edits to a small, sound circuit.
type PinNumber = Int where 0 <= it < 7
type Edit = delete(u8) | repeat(u8) | join(PinNumber, PinNumber) | fix_voltage(PinNumber)
type Edits = List<Edit> where it.size <= 3

const pins: List<Text> = ["c.p", "c.n", "r[1].p", "r[1].n", "r[2].p", "r[2].n", "g.p"]

// One definition's source. Its declarations are kept apart, so that edits can leave those alone.
data Snippet { heading: Text, declarations: List<Text>, statements: List<Text> = [] }

fn circuit() -> List<Snippet> {
  [
    Snippet { heading: "connector Pin", declarations: ["potential v;", "flow i;"] },
    Snippet { heading: "model Ground", declarations: ["Pin p;"], statements: ["p.v = 0;"] },
    Snippet {
      heading: "model Resistor",
      declarations: ["Pin p;", "Pin n;", "parameter R;"],
      statements: ["ohm: p.v - n.v = R * p.i;", "p.i + n.i = 0;"],
    },
    Snippet {
      heading: "model Cell",
      declarations: ["Pin p;", "Pin n;", "Resistor r;", "Resistor e;", "unknown soc;"],
      statements: ["der(soc) = p.i;", "connect(p, r.p);", "connect(r.n, e.p);", "connect(e.n, n);"],
    },
    Snippet {
      heading: "model Circuit",
      declarations: [
        "Cell c;", "Resistor r[n];", "Ground g;", "parameter n = m;", "parameter m = 2;",
      ],
    },
  ]
}

// Writes the edited circuit in the order that `seed` gives. It's all on one line, so that the
// places in a report are the same for every order.
fn circuit_text(edits: Edits, seed: Int) -> Text {
  var snippets = circuit(), rng = random.new(seed)
  var joins: List<List<Int>> = [[0, 2], [2, 4], [1, 3, 5], [6, 5]]
  for change in edits {
    match change {
      :delete(n) | :repeat(n) => {
        edit statements = snippets[1 + n % 3].statements
        if statements.is_empty() { continue }
        at = Int(n) / 3 % statements.size
        if change is :delete(_) { statements.remove(at) } else { statements.push(statements[at]) }
      }
      :join(one, other) => if one != other { joins.push([one, other]) }
      :fix_voltage(pin) => snippets[4].statements.push("{pins[pin]}.v = 1;")
    }
  }

  for edit ends in joins {
    rng.shuffle(edit ends)
    snippets[4].statements.push("connect({ends.map(pin => pins[pin]).join(", ")});")
  }

  rng.shuffle(edit snippets)
  var text = ""
  for snippet in snippets {
    var body = snippet.declarations + snippet.statements
    rng.shuffle(edit body)
    text.add("{snippet.heading} \{ {body.join(" ")} } ")
  }

  text
}

test "reordering the source never changes the report" (edits: Edits, seed: Int) {
  outcome = check_text(circuit_text(edits, 0))
  expect outcome == check_text(circuit_text(edits, seed))
  if edits.is_empty() { expect outcome.is_sound }
}

test "reordering a model's files, loops and connects changes only the places in its report" (
  seed: Int,
  flaw_count: FlawCount,
  order: Int,
) {
  one = check_pack(spelling.draft(seed, flaw_count))
  other = check_pack(spelling.draft(seed, flaw_count, order: order))
  expect one.is_sound == other.is_sound
  expect without_places(one.report) == without_places(other.report)
}

// If they didn't, the tests that use them could pass and show little.
test "drafts get every kind of report" {
  reports = List.filled_by(40, seed => check_pack(spelling.draft(seed, seed % 5)).report)
  for phrase in [
    "structurally sound",
    "Solve these",
    "overdetermined parts",
    "underdetermined parts",
    "States,",
    "Look at",
    "connection: ",
    "unconnected: ",
    "sum(",
    " > n then ",
    " > time and ",
    "der(",
    ", k1 = ",
    "(file2:",
  ] {
    expect reports.count(report => report.contains(phrase)) >= 3
  }
}

test "a component can be checked alone, with its connectors open" {
  expect check_text(example_parts, Options { model: "CoolingPlate" }).is_sound

  // A cell's voltages float until it's grounded, but that's no fault of its own.
  cell = check_text(example_parts, Options { model: "Cell" })
  expect not cell.is_sound and not cell.report.contains("Look at")
}

// Whether the report on a model with this body says that its own connectors count as open.
fn explains_connectors(body: Str) -> Bool {
  report = check_text("model A \{ {body} }\n{example_parts}", Options { model: "A" }).report
  report.contains("A's own connectors count as open")
}

test explains_connectors {
  `Pin p;`               => true
  `Pin p[2]; Resistor r; connect(p[1], r.p); connect(p[2], r.n);` => true
  `Pin p; p.v = 0;`      => false  // It's sound.
  `Resistor r;`          => false
  `Pin p[0]; unknown x;` => false
}

test "the note on high index comes before the one on open connectors" {
  text =
    `connector Pin { potential v; flow i; } model A { Pin p; unknown y; der(p.v) = y; p.v = 1; }`
  expect check_text(text, brief).report.contains("Try --reduce.\n\nA's own connectors")
}
