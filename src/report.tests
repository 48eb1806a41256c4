// Reads the reports on generated models back, and compares them with a plain expansion of each
// model. The blocks and parts to expect come from `diagnose`, whose answers are proved.
import ./cases { Case }
import ./checker { File, Options }
import ./drafts { FlawCount }
import ./plain_reduction
import ./printed
import ./samples { brief, check_pack, check_text, files_of, reduced }
import ./spelling

// Finds the equation that's shown, and checks that its place is where it comes from.
fn Case.read_equation(self, shown: Str) -> Size {
  row = @row_of(shown)
  equation = @expanded.equations[row]
  line = printed.read_place(shown).source_line(@files)
  match equation.origin {
    :written("") => expect line == "{equation.text};"
    :written(label) => expect line == "{label}: {equation.text};"
    :connection => expect line.starts_with("connect(")
    // It's the declaration of the component whose connector is open, or of the root's connector.
    :unconnected => {
      within = if equation.path.is_empty() { 0 } else { equation.path.size + 1 }
      expect first_name(line.cut(' ').1 else "") == first_name(equation.text[within..])
    }
  }

  row
}

const after_name = ascii_set(".[(;")

fn first_name(text: Str) -> Text { text[..text.find_in(after_name) else text.size] }

fn count_of(count: Int, noun: Str) -> Text { count.with_noun(noun, "{noun}s") }

fn Case.check_solution(self, report: Str, solution: Solution) {
  lines = report.lines()
  blocks = printed.read_order(lines[..lines.size - 2])

  // Following the report from the top solves for each unknown once, from what's known by then.
  var solved = Set<Text>(), rows_of = List<List<Size>>()
  for block in blocks {
    rows = block.lines.map(line => @read_equation(line.equation))
    solved.extend(block.lines.map(line => line.unknown))
    for at, line in block.lines {
      expect line.others == 0 and @mentions[rows[at]].has(line.unknown)
      expect @mentions[rows[at]].all(name => solved.has(name))
    }

    expect block.heading
      == if rows.size == 1 { none } else { "Solve these {rows.size.with_commas()} together:" }
    rows_of.push(rows)
  }

  shown_unknowns = blocks.flat_map(block => block.lines).map(line => line.unknown)
  expect shown_unknowns.sorted() == @unknowns.sorted()
  expect rows_of.map(rows => @sorted_wordings(rows)).sorted()
    == solution.blocks.map(block => @sorted_wordings(block)).sorted()

  largest = blocks.map(block => block.lines.size).max() else 0
  ending = if largest > 1 { " The largest has {count_of(largest, "equation")}." } else { "" }
  totals = "{count_of(@wordings.size, "equation")} in {count_of(blocks.size, "block")}"
  expect lines.last_items(2) == ["", "Pack is structurally sound: {totals}.{ending}"]
}

fn Case.sorted_wordings(self, rows: [Size]) -> List<Text> {
  rows.map(row => @wordings[row]).sorted()
}

// A part's heading, and then a line for each hint and each thing that it lists, in alphabetical
// order.
type ShownPart = List<Text>

// Replaces the components that a hint names with how many there are.
fn Case.read_hint(self, hint: Str) -> Text {
  (blame, some(list)) = hint.cut_text(" It's used here as ") else return "{hint} 1"
  (named, rest) = list.trim_suffix(".").cut_text(" and ")
  more = if rest is some(text) { text.cut(' ').0.to_int() else panic("it's a count") } else { 0 }
  paths = named.split_text(", ")
  expect paths.all(path => blame.starts_with("{@expanded.model_of[path]}, "))
  "{blame} {paths.size + more}"
}

// The models that touch a part, and whose own count is off in the same direction.
fn Case.expected_hints(self, part: Part, is_over: Bool) -> List<Text> {
  var touched = Set.of(part.equations.map(row => @expanded.equations[row].path))
  for column in part.unknowns {
    touched.extend([@expanded.variables[column].holder, @expanded.variables[column].answerable])
  }

  var counts = Map<Text, Int>()
  for path in touched {
    excess = if is_over { @expanded.surplus(path) } else { -@expanded.surplus(path) }
    if excess <= 0 { continue }
    amount = "{count_of(excess, "equation")} too {if is_over { "many" } else { "few" }}"
    counts.increment("{@expanded.model_of[path]}, which has {amount} of its own.")
  }

  counts.map((blame, count) => "{blame} {count}")
}

fn Case.read_part(self, paragraph: Str) -> ShownPart {
  lines = paragraph.lines()
  var title = "", items = List<Text>()
  for line in lines[1..] {
    if line.strip_prefix("  Look at ") is some(hint) {
      expect printed.read_place(line).source_line(@files) == "model {hint.cut(' ').0} \{"
      items.push(@read_hint(printed.without_place(hint)))
    } else if line.strip_prefix("    ") is some(item) {
      items.push(
        "{title} {if title == "Equations:" { @wordings[@read_equation(item)] } else { item }}"
      )
    } else {
      title = line.trim()
    }
  }

  items.sort()
  items.insert(0, lines[0])
  items
}

fn Case.expected_part(self, part: Part, is_over: Bool) -> ShownPart {
  var items = part.unknowns.map(column => "Unknowns: {@unknowns[column]}")
    + part.equations.map(row => "Equations: {@wordings[row]}")
    + @expected_hints(part, is_over)
  for name in part.equations.flat_map(row => @expanded.equations[row].values) {
    if is_over and @unknowns.has("der({name})") {
      items.push_unique("States, which count as known: {name}")
    }
  }

  (rows, columns) = (part.equations.size, part.unknowns.size)
  sizes = "{count_of(rows, "equation")} for {count_of(columns, "unknown")}"
  items.sort()
  items.insert(
    0,
    if is_over {
      "Overdetermined: {sizes}, {(rows - columns).with_commas()} too many."
    } else {
      "Underdetermined: {sizes}, {(columns - rows).with_commas()} too few."
    },
  )

  items
}

fn Case.check_faults(self, report: Str, faults: Faults) {
  paragraphs = report.split_text("\n\n").filter(text => not text.starts_with("This may be"))

  // A draft always has a connector of its own.
  expect paragraphs[paragraphs.size - 2]
    == "Pack's own connectors count as open, so a correct component can fail when it's checked alone."
  shown = paragraphs[..paragraphs.size - 2].map(paragraph => @read_part(paragraph))
  over = faults.overdetermined.map(part => @expected_part(part, is_over: true))
  under = faults.underdetermined.map(part => @expected_part(part, is_over: false))
  expect shown.sorted() == (over + under).sorted()

  counts = [
    count_of(over.size, "overdetermined part"),
    count_of(under.size, "underdetermined part"),
  ]
  found = counts.filter(text => not text.starts_with("0 ")).join(" and ")
  sizes = "{count_of(@wordings.size, "equation")} for {count_of(@unknowns.size, "unknown")}"
  expect paragraphs[paragraphs.size - 1] == "Pack can't be solved: it has {sizes}, with {found}.\n"
}

fn check_report(seed: Int, flaw_count: FlawCount) {
  case = Case.new(drafts.draw(seed, flaw_count), seed)
  outcome = check_pack(case.files)
  expected = diagnosis.diagnose(case.system())
  expect outcome.is_sound == (expected is :sound(_))
  match expected {
    :sound(solution) => case.check_solution(outcome.report, solution)
    :faulty(faults) => case.check_faults(outcome.report, faults)
  }
}

test "the report shows the pairs and blocks that were found, under the right names" (seed: Int) {
  check_report(seed, 0)
}

test "the report shows the parts that were found and their hints, under the right names" (
  seed: Int,
  flaw_count: FlawCount,
) {
  check_report(seed, flaw_count)
}

test "a brief report leaves out the lists and nothing else" (seed: Int, flaw_count: FlawCount) {
  files = spelling.draft(seed, flaw_count)
  full = check_pack(files)
  short = check_pack(files, brief)
  lines = full.report.lines()
  expect short.is_sound == full.is_sound
  expect short.report.lines()
    == if full.is_sound {
      copy lines.last_items(1)
    } else {
      lines.filter(line => not line.starts_with("  ") or line.starts_with("  Look at "))
    }
}

fn listed_variables(files: [File]) -> List<Text> {
  library = checker.read_library(files)
  flat.flatten(library, "Pack").tree.variables.map(variable => variable.name)
}

fn Case.check_reduction(self, report: Str) {
  times = plain_reduction.fewest_times(self)
  paragraphs = report.split_text("\n\n").list()
  last = paragraphs.size - 1
  expect paragraphs[1..last].map(text => copy text)
    == plain_reduction.ties(self, times, listed_variables(@files))

  // Apart from its ties and its last sentence, it's the usual report on the differentiated system.
  count = times.count(each => each > 0)
  ending = if count == 0 {
    "\n"
  } else {
    " It needs {count_of(count, "equation")} differentiated.\n"
  }

  verdict = paragraphs[last].strip_suffix(ending) else panic("the verdict ends wrongly")
  case = plain_reduction.differentiated(self, times)
  :sound(solution) = diagnosis.diagnose(case.system()) else panic("it's been reduced")
  case.check_solution("{paragraphs[0]}\n\n{verdict}\n", solution)
}

fn check_reduced_report(seed: Int, flaw_count: FlawCount) {
  case = plain_reduction.merged(Case.new(drafts.draw(seed, flaw_count, is_tied: true), seed))
  outcome = check_pack(case.files, reduced)
  expected = diagnosis.diagnose(case.system())
  expect outcome.is_sound == (expected is :sound(_))
  expect not outcome.report.contains("high index")
  match expected {
    :sound(_) => case.check_reduction(outcome.report)
    :faulty(faults) => case.check_faults(outcome.report, faults)
  }
}

test "a reduced report shows the orders, counts, blocks and ties that it should" (seed: Int) {
  check_reduced_report(seed, 0)
}

test "a reduced report shows the parts that it should, in plain names" (
  seed: Int,
  flaw_count: FlawCount,
) {
  check_reduced_report(seed, flaw_count)
}

// Each of a draft's models has a connector, so this puts the last inside one that has none.
test "a model whose connectors are all its components' isn't told that they're open" (
  seed: Int,
  flaw_count: FlawCount,
  may_reduce: Bool,
) {
  files = spelling.draft(seed, flaw_count) + files_of(`model Top { Pack pack; unknown x; }`, "top")
  outcome = checker.check(files, Options { model: "Top", may_reduce })
  expect not outcome.is_sound and not outcome.report.contains("count as open")
}

test "an overdetermined part lists the states in all of its equations, once each" {
  model = """
    model A \{
      unknown a, b, c, x;
      der(a) = 1; der(b) = 1; der(c) = 1;
      x = a; x = a + b; x = c;
    }
    """
  report = check_text(model).report
  expect report.contains("  States, which count as known:\n    a\n    b\n    c\n  Look at")
}

test "a potential's equation points to where its own connector is first joined" {
  model = """
    connector Pin \{ potential v; flow i; } model Load \{ Pin p; p.v = p.i; }
    model A \{ Load a, b, c;
      connect(b.p, a.p);
      connect(a.p, c.p);
      connect(c.p, b.p);
    }
    """
  report = check_text(model).report
  expect report.contains("a.p.v = b.p.v  (m:3)") and report.contains("a.p.v = c.p.v  (m:4)")
}
