// Pads models up to each limit on their size, to show that they're counted exactly.
import ./census
import ./checker { File }
import ./drafts { FlawCount }
import ./expansion
import ./mistakes { mistake_of }
import ./names
import ./samples { brief, check_pack, files_of }
import ./spelling

// The padding adds # to its own count, and leaves the others far below their limits.
table Limit | most: Int   | padding: Str                | words: Str {
  elements  | 5_000_000   | `unknown pad[#];`           | "5,000,000 variables, connectors and components"
  equations | 5_000_000   | `for pad in 1:# { 0 = 0; }` | "5,000,000 equations"
  turns     | 100_000_000 | `for pad in 1:# {}`         | "100,000,000 turns of loops and sums"
}

fn padded(files: [File], limit: Limit, amount: Int) -> List<File> {
  heading = "model Pack \{"
  padding = limit.padding.replace("#", "{amount}")
  files.map(file => File { ..file, bytes: file.bytes.replace(heading, "{heading} {padding}") })
}

// What the count finds wrong with the model Pack, which isn't expanded.
fn census_of(files: [File]) -> Text {
  mistake_of(() => {
    library = checker.read_library(files)
    names.check(library)
    census.check(library, library.root("Pack"))
  })
}

// `count` is how much the model Pack should add toward the limit.
fn expect_count(files: [File], limit: Limit, count: Int) {
  expect census_of(padded(files, limit, limit.most - count)) == "no mistake"
  over = padded(files, limit, limit.most - count + 1)
  message = mistake_of(() => { _ = check_pack(over, brief) })

  expect message.contains("too large") and message.contains(limit.words)
}

test "a model is too large just if it's over a limit, in any order" (
  seed: Int,
  flaw_count: FlawCount,
  order: Int,
) {
  models = drafts.draw(seed, flaw_count)
  expanded = expansion.expand(models)
  files = spelling.files(models, order)
  expect_count(files, :turns, expanded.turns)
  expect_count(files, :equations, expanded.equations.size)
  expect_count(files, :elements, expanded.elements)
}

const parts = """
  connector Pipe \{ potential p, level; flow heat, mass; }
  model Pump \{ parameter n = 2; Pipe a; }
  model Huge \{ unknown x[10^12]; for k in 1:10^15 \{} }
  """

fn pack(body: Str) -> List<File> { files_of("model Pack \{\n{body} }\n{parts}") }

test "loops and sums are counted exactly where their turns differ" {
  (body, turns) = each(
    (`for i in 1:4 { for j in i:3 {} }`, 4 + 6),
    (`for i in 1:3 { for j in 1:2 { 0 = sum(1 for k in 1:i); } }`, 3 + 6 + 12),
    (`Pump c[2](n = 3); for i in 1:2 { for j in 1:c[i].n {} }`, 2 + 6),
    (`for i in 1:3 { 0 = if i == 2 then sum(1 for j in 1:5) else 0; }`, 3 + 5),
    (
      `for i in 1:3 { 0 = if time > 0 then 0 else if i == 2 then 0 else sum(1 for j in 1:5); }`,
      3 + 10,
    ),
    (
      `for i in 1:3 { 0 = if time > 0 then sum(1 for j in 1:5) else if i == 2 then 0 else 1; }`,
      3 + 15,
    ),
    (`for i in 1:3 { 0 = if i < 1.5 then sum(1 for j in 1:5) else 0; }`, 3 + 5),
    (`for i in 1:3 { 0 = if i == 1 or sum(1 for j in 1:5) > 0 then 1 else 0; }`, 3 + 10),
    (`0 = if sum(i == 1 or sum(1 for j in 1:5) > 0 for i in 1:3) then 1 else 0;`, 3 + 10),
    (`0 = if time > 0 then sum(1 for j in 1:5) else sum(1 for j in 1:2);`, 7),
    (`for i in 9223372036854775806:9223372036854775807 { for j in i:i {} }`, 4),
  )
  expect_count(pack(body), :turns, turns)
}

test "a model's own connector brings equations once, however often it's joined" {
  body = `Pipe own[5], p, q; Pump pump; for k in 1:9 { connect(own[mod(k, 3) + 1], p, pump.a); }`
  expect_count(pack(body), :equations, 2 * (7 + 4 + 1))
}

test "components of one model are counted apart if their settings differ" {
  body = `Pump a(n = 3), b, c[2](n = 3), d[0](n = 7), e(n = 7); for k in 1:a.n + b.n + e.n {}`
  expect_count(pack(body), :turns, 3 + 2 + 7)
  expect_count(pack(body), :elements, 5 * 6)
}

test "what's passed over or never expanded doesn't count" {
  body = each(
    `0 = if 1 then 0 else sum(1 for k in 1:10^15);`,
    `0 = if sum(1 for k in 1:10^15) > 0 and 0 then 1 else 0;`,
    `unknown x[if 0 then 10^15 else 1];`,
    `for k in 1:0 { for j in 1:10^15 { 0 = 0; } }`,
    `Huge none[0];`,
  )
  expect census_of(pack(body)) == "no mistake"
}

test "beside another mistake, the order still doesn't decide whether a model is too large" {
  mistake = each(`for j in 1:pi {}`, `0 = sum(1 for j in 1:c[3].n);`, `connect(own[3], c[1].a);`)
  large =
    each(`for k in 1:10^7 { 0 = 0; }`, `for k in 1:4999991 { 0 = 0; } connect(own[1], c[1].a);`)
  (before, after) = each(("", ""), (`for i in 1:1 {`, `}`))
  [one, other] = ["{mistake} {large}", "{large} {mistake}"].map(body => {
    census_of(pack("Pump c[2]; Pipe own[2]; {before} {body} {after}")).contains("too large")
  }) else panic("there are two orders")

  expect one == other
}

// These come to light on the first turn of the loop over `k`, or after 90 million turns in it.
const other_mistakes: List<Text> = [
  `for b in 1:k / 2 {}`,
  `for b in 1:(if k < 10 then 0 else pi) {}`,
  `0 = sum(1 for b in 1:(if k < 10 then 0 else 1.0));`,
  `for b in 1:c[max(1, k - 7)].n {}`,
  `connect(own[max(1, k - 7)], c[1].a);`,
  `connect(own[1], own[1]);`,
]

const runaways: List<Text> = [
  `for j in 1:10^7 { connect(own[1], c[1].a); }`,
  `for j in 1:10^7 { connect(c[1].a, c[2].a); }`,
  `for j in 1:10^(15 * min(k - 1, 1)) { connect(own[1], own[2]); }`,
  `0 = sum(own[1].p for j in 1:10^7);`,
]

// A test's own time limit is what fails this, if the program starts on the loop.
test "a runaway loop is refused at once, whatever other mistake is beside it" {
  (mistake, runaway) = (each(other_mistakes), each(runaways))
  (before, after) = each(("", ""), (`for i in k:k {`, `}`))
  body = each("{before} {mistake} {after} {runaway}", "{before} {runaway} {after} {mistake}")
  files = pack("Pump c[2]; Pipe own[2]; for k in 1:10^6 \{ {body} }")
  message = mistake_of(() => { _ = check_pack(files) })
  expect ["too large", "whole number", "is outside", "to itself"].any(
    words => message.contains(words)
  )
}

fn mistake_in(body: Str) -> Text { census_of(pack(body)) }

test mistake_in {
  `Pump p[900000];`                 => "3:28 this makes the model too large, with over 5,000,000 variables, connectors and components; it's expanded 900,000 times"
  `input u[2^62, 2^62];`            => "2:7 this makes the model too large, with over 5,000,000 variables, connectors and components"
  `for k in 1:6000000 { 0 = 0; }`   => "2:22 this makes the model too large, with over 5,000,000 equations; it's expanded 6,000,000 times"
  `0 = sum(1 for k in -2^62:2^62);` => "2:15 this makes the model too large, with over 100,000,000 turns of loops and sums"
}
