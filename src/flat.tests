import ./checker
import ./drafts { FlawCount }
import ./expansion
import ./mistakes { mistake_of }
import ./samples { library_of }
import ./spelling

const parts = """
  connector Pin \{ potential v; flow i; }
  model Load \{ Pin p; input demand; p.i = demand; }
  model Box \{ Pin p; Load load; connect(p, load.p); load.demand = 1; }
  """

// The unknowns that each equation mentions, in a model with this body.
fn mentions(body: Str) -> Text {
  library = library_of("model A \{\n{body} }\n{parts}")
  model = flatten(library, "A")
  model.incidence().rows
    .map(row => row.map(column => model.unknown_name(column)).join(" "))
    .join("; ")
}

test "an equation mentions each unknown once, and nothing that's known" {
  expect mentions(`parameter R; input u; unknown x, y; y * y = R * x + der(u) + u * time;`) == "x y"
  expect mentions(`unknown x, y, z; 0 = if x > 0 then y else z;`) == "x y z"
}

// The unknowns that are mentioned by `0 = expression`.
fn mentioned_by(expression: Str) -> Text {
  mentions("parameter m = 2, on = m == 2; unknown a, b, c, x[2]; 0 = {expression};")
}

test mentioned_by {
  "if m then a else b"                                 => "a"
  "if not m == 1 then a else b"                        => "a"
  "if m == 2 or m == 1 and 0 then a else b"            => "a"
  "if x[3] > 0 or m == 2 then a else b"                => "a"
  "if c > 0 and (m == 2 or x[3] > 0) then a else b"    => "a b c"
  "if (m == 2 or x[3] > 0) == (c > 0) then a else b"   => "a b c"
  "if (if m == 2 then m > 1 else c > 0) then a else b" => "a"
  "if sum(x[j] for j in 1:2) > 0 then a else b"        => "a b x[1] x[2]"
  "if sum(1 for j in 1:2) == 2 then a else b"          => "a b"
  "if m == 2 then a else sum(der(a) for j in 1:pi)"    => "a"
  "if 0 < m < 3 then a else b"                         => "a b"
  "if on then a else b"                                => "a"
  "if pi > 3 then a else b"                            => "a b"
  "m == 2 or a > 0"                                    => "a"
  "if m == 2 then m == 2 or a > 0 else b"              => "a"
}

test "a state is known in every equation, and its derivative isn't" {
  expect mentions(`unknown x, y; der(x) = y - x; y = x;`) == "der(x) y; y"
  expect mentions(`Load a; der(a.p.v) = a.p.v;`) == "der(a.p.v); a.p.i; a.demand a.p.i"
}

test "loops and sums are unrolled, and may be empty" {
  expect mentions(`unknown x[3]; for k in 1:3 { 0 = sum(x[j] for j in k + 1:3); }`)
    == "x[2] x[3]; x[3]; "
  expect mentions(`unknown x[2, 3]; for r in 1:2 { for c in 3:r + 1 { x[r, c - 1] = 0; } }`)
    == "x[2,2]"
}

test "a connector joins one junction inside its component, and another outside" {
  expect mentions(`Box a, b; connect(a.p, b.p);`).split_text("; ").list().first_items(6) == [
    "a.p.i b.p.i",
    "a.p.v b.p.v",
    "a.load.demand",
    "a.load.p.i a.p.i",
    "a.load.p.v a.p.v",
    "a.load.demand a.load.p.i",
  ]
}

test "thousands of repeats come to the same as one" {
  model = """
    Load a[4]; unknown x[3], y[3];
    0 = sum(x[min(k, 2)] + der(y[min(k, 2)]) for k in 1:#) + x[3];
    for k in 1:# \{ connect(a[min(k, 2)].p, a[3].p); }
    """
  expect mentions(model.replace("#", "5000")) == mentions(model.replace("#", "2"))
}

test "equations are numbered alike in any order" {
  first = `for k in 1:1 { x[k] = 0; }`
  second = `for k in 2:3 { x[k] = 0; }`
  expect mentions(each("unknown x[3]; {first} {second}", "{second} {first} unknown x[3];"))
    == "x[1]; x[2]; x[3]"
}

test "the table holds just the unknowns that each equation mentions" (
  seed: Int,
  flaw_count: FlawCount,
) {
  models = drafts.draw(seed, flaw_count)
  files = spelling.files(models, seed)
  library = checker.read_library(files)
  model = flatten(library, "Pack")
  system = model.incidence()
  unknowns = List.filled_by(system.column_count, column => model.unknown_name(column))
  rows = List.filled_by(system.rows.size, row => {
    found = model.equations[row]
    named = system.rows[row].map(column => unknowns[column]).sorted()
    "{model.tree.instances[found.instance].path}: {found.text} {found.counters} {named}"
  })

  expanded = expansion.expand(models)
  plain_mentions = expanded.mentions()
  plain_rows = List.filled_by(expanded.equations.size, row => {
    expected = expanded.equations[row]
    "{expected.path}: {expected.text} {expected.counters} {plain_mentions[row]}"
  })

  expect unknowns.sorted() == expanded.unknowns().sorted()
  expect rows.sorted() == plain_rows.sorted()
}

fn mistake_in(body: Str) -> Text {
  mistake_of(() => { _ = mentions(body) })
}

test mistake_in {
  `unknown x[2]; x[0] = 1;`                            => "2:17 index 0 of `x` is outside 1:2"
  `unknown x[2]; for k in 1:2 { x[k + 1] = 1; }`       => "2:32 index 3 of `x` is outside 1:2, when k = 2"
  `unknown x[2^62, 9, 0]; x[2^62, 9, 1] = 1;`          => "2:35 index 1 of `x` is outside 1:0"
  `for k in 1:time {}`                                 => "2:12 an index or a range can only use parameters and loop counters"
  `for k in 1:pi {}`                                   => "2:12 this can't be worked out as a whole number"
  `for k in 1:if 0 then 1 else pi {}`                  => "2:12 this can't be worked out as a whole number"
  `unknown x[2]; 0 = if x[3] > 0 and 1 then 1 else 2;` => "2:24 index 3 of `x` is outside 1:2"
  `0 = if 1 then 0 else z;`                            => "2:22 `z` isn't declared in A"
  `parameter a = if 1 then 0 else a;`                  => "2:11 this parameter depends on itself: a -> a"
  `Load a; connect(a.p, a.p);`                         => "2:22 this connector is connected to itself"
}
