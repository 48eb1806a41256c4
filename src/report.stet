// Words a diagnosis in the author's own names. The verdict comes last, where a terminal leaves it
// in view.
import unicode
import ./basis { Basis }
import ./diagnosis { Faults, Solution }
import ./flat { Model }
import ./listing { Line }
import ./notes { Note }
import ./parts { Part }
import ./source { Place }
import ./suspects { Suspect }
import ./ties { Tie }
import ./tree

const max_names_in_sentence = 4

pub type Report {
  model: read Model,
  basis: read Basis,
  files: [Text],   // the names for places
  is_brief: Bool,  // whether to leave out what's in each part and tie
  text: Text = "",
}

pub fn Report.new(model: Model, basis: Basis, files: [Text], is_brief: Bool) -> Report {
  Report { model, basis, files, is_brief }
}

fn equations(count: Int) -> Text { count.with_noun("equation", "equations") }
fn unknowns(count: Int) -> Text { count.with_noun("unknown", "unknowns") }

fn direction(surplus: Int) -> Text {
  if surplus > 0 { "too many" } else { "too few" }
}

fn Report.line(edit self, line: Str) {
  @text.add(line)
  @text.push('\n')
}

fn Report.place_text(self, place: Place) -> Text { "({@files[place.file]}:{place.line})" }

fn Report.model_name(self) -> Str { @model.tree.instances[tree.root].template.name.text }

fn Report.unknown_name(self, number: Size) -> Text { @basis.unknown_name(@model, number) }

table differentiation_text(count: Size) -> Text {
  0    => ""
  1    => ", differentiated once"
  else => ", differentiated {count.with_commas()} times"
}

// For example, `cell[2].r.ohm: p.v - n.v = R * p.i  (parts.eqs:14)`.
fn Report.equation_text(self, number: Size) -> Text {
  equation = @model.equations[number]
  path = @model.tree.instances[equation.instance].path
  title = match equation.origin {
    :written => [path, equation.label].filter(name => not name.is_empty()).join(".")
    :connection => "connection"
    :unconnected => "unconnected"
  }

  var text = if title.is_empty() { equation.text } else { "{title}: {equation.text}" }
  if not equation.counters.is_empty() { text.add(", for {tree.turn_text(equation.counters)}") }
  text.add(differentiation_text(@basis.times_differentiated(number)))
  "{text}  {@place_text(equation.place)}"
}

table others_text(count: Size) -> Text {
  0    => ""
  else => "  and {count.with_commas()} more like it"
}

fn Report.add_order(edit self, solution: Solution, lines: [Line]) {
  steps = lines.chunks_by(line => line.block)
  names = List.filled_by(@model.unknowns.size, unknown => @unknown_name(unknown))
  name_width = lines.map(line => unicode.display_width(names[line.unknown])).max() else 0
  number_width = "{steps.size}.".size
  for at, step in steps {
    block = solution.blocks[step[0].block]
    var margin = "{at + 1}.".pad_start(number_width)
    if block.size > 1 {
      @line("{margin} Solve these {block.size.with_commas()} together:")
      margin = "|".pad_start(number_width)
    }

    for line in step {
      name = unicode.pad_end(names[line.unknown], name_width)
      @line("{margin} {name}  from  {@equation_text(line.equation)}{others_text(line.others)}")
    }
  }

  @line("")
}

fn Report.add_tie(edit self, tie: Tie) {
  names = tie.states.map(state => @model.name_at_order(state, 0))
  free_values = tie.free_values.with_noun("free initial value")
  @line("Tie at {names[0]}: {names.size.with_noun("state")}, with {free_values}.")
  if not @is_brief { @add_list("States", names) }
  @line("")
}

fn Report.sound_verdict(self, solution: Solution) -> Text {
  blocks = solution.blocks.size.with_noun("block", "blocks")
  var verdict =
    "{@model_name()} is structurally sound: {equations(@model.equations.size)} in {blocks}."
  if solution.blocks.map(block => block.size).max() is some(largest) and largest > 1 {
    verdict.add(" The largest has {equations(largest)}.")
  }

  if @basis is :reduced(reduction) {
    verdict.add(" It needs {equations(reduction.times.count(count => count > 0))} differentiated.")
  }

  verdict
}

// The report on a sound model, which shows these lines of its solving order.
pub fn Report.on_solution(take self, solution: Solution, lines: [Line]) -> Text {
  if not lines.is_empty() { @add_order(solution, lines) }
  if @basis is :reduced(reduction) {
    for tie in reduction.ties { @add_tie(tie) }
  }

  @line(@sound_verdict(solution))
  @text
}

fn some_of(names: [Text]) -> Text {
  if names.size <= max_names_in_sentence { return names.join(", ") }
  shown = names[..max_names_in_sentence - 1]
  "{shown.join(", ")} and {(names.size - shown.size).with_commas()} more"
}

fn Report.suspect_text(self, suspect: Suspect) -> Text {
  instances = @model.tree.instances
  name = instances[suspect.instances[0]].template.name
  count = "{equations(suspect.surplus.abs())} {direction(suspect.surplus)}"
  paths = some_of(suspect.instances.map(id => instances[id].path))
  used_as = if paths.is_empty() { "" } else { " It's used here as {paths}." }
  "Look at {name.text} {@place_text(name.place)}, which has {count} of its own.{used_as}"
}

fn Report.add_list(edit self, title: Str, items: [Text]) {
  if not items.is_empty() { @line("  {title}:") }
  for item in items { @line("    {item}") }
}

fn Report.add_part(edit self, part: Part, surplus_of: [Int]) {
  surplus = part.surplus()
  heading = if surplus > 0 { "Overdetermined" } else { "Underdetermined" }
  @line(
    "{heading}: {equations(part.equations.size)} for {unknowns(part.unknowns.size)}, {surplus.abs().with_commas()} {direction(surplus)}."
  )
  if not @is_brief {
    @add_list("Unknowns", part.unknowns.map(unknown => @unknown_name(unknown)))
    @add_list("Equations", part.equations.map(equation => @equation_text(equation)))
    if surplus > 0 and @basis is :as_written {
      @add_list("States, which count as known", @model.states_in(part.equations))
    }
  }

  for suspect in suspects.of(@model, surplus_of, part) { @line("  {@suspect_text(suspect)}") }
  @line("")
}

fn Report.note_text(self, note: Note) -> Text {
  match note {
    :high_index => """
      This may be a model of high index, whose equations constrain its states. If so, no equation is
      missing or spare, but it needs fewer states, or a solver that reduces the index.
      Try --reduce.
      """
    :open_connectors => "{@model_name()}'s own connectors count as open, so a correct component can fail when it's checked alone."
  }
}

fn Report.faulty_verdict(self, faults: Faults) -> Text {
  (over, under) = (faults.overdetermined.size, faults.underdetermined.size)
  var counts = List<Text>()
  if over > 0 { counts.push(over.with_noun("overdetermined part")) }
  if under > 0 { counts.push(under.with_noun("underdetermined part")) }
  size = "{equations(@model.equations.size)} for {unknowns(@model.unknowns.size)}"
  "{@model_name()} can't be solved: it has {size}, with {counts.join(" and ")}."
}

// The report on a faulty model.
pub fn Report.on_faults(take self, faults: Faults, notes: [Note]) -> Text {
  surplus_of = suspects.surpluses(@model)
  for part in faults.overdetermined { @add_part(part, surplus_of) }
  for part in faults.underdetermined { @add_part(part, surplus_of) }
  for note in notes { @line("{@note_text(note)}\n") }
  @line(@faulty_verdict(faults))
  @text
}
