// Writes a draft as source files, in any order.
import random { Rng }
import ./checker { File }
import ./drafts { Member, Model, Range, Segment, Statement, Term, Whole, connectors, model_names }

fn whole_text(whole: Whole) -> Text {
  if whole.counter is some(counter) { "{counter} + {whole.offset}" } else { "{whole.offset}" }
}

fn range_text(range: Range) -> Text {
  last = if range.last is some(number) { "{number}" } else { "size" }
  "{range.counter} in {whole_text(range.first)}:{last}"
}

fn reference_text(reference: [Segment]) -> Text {
  var text = ""
  for segment in reference {
    sizes: List<Text> = ["{text}size", "2"]
    indexes = List.filled_by(segment.indexes.size, at => {
      "mod({whole_text(segment.indexes[at])}, {sizes[at]}) + 1"
    })

    text.add(segment.member.name)
    if not indexes.is_empty() { text.add("[{indexes.join(", ")}]") }
    text.add(".")
  }

  text.trim_suffix(".")
}

pub fn term_text(term: Term) -> Text {
  match term {
    :value(reference) => reference_text(reference)
    :derivative(reference) => "der({reference_text(reference)})"
    :sum(range, terms) => "sum({term_text(terms[0])} for {range_text(range)})"
    :choice(whole, terms) => {
      "(if {whole_text(whole)} > n then {term_text(terms[0])} else {term_text(terms[1])})"
    }
    :formula(pattern, operands) => {
      var text = ""
      for at, piece in pattern.split('#').list() {
        text.add(piece)
        if operands.get(at) is some(operand) { text.add(term_text(operand)) }
      }

      text
    }
  }
}

fn shuffled(edit rng: Rng, take items: List<Text>, separator: Str) -> Text {
  rng.shuffle(edit items)
  items.join(separator)
}

fn statement_text(edit rng: Rng, statement: Statement) -> Text {
  match statement {
    :equation(label, term) => "{label}{if label.is_empty() { "" } else { ": " }}{term_text(term)};"
    :connect(ends) => "connect({shuffled(edit rng, ends.map(end => reference_text(end)), ", ")});"
    :repeat(range, body) => {
      lines = body.map(inner => statement_text(edit rng, inner))
      "for {range_text(range)} \{\n{shuffled(edit rng, lines, "\n")}\n}"
    }
  }
}

fn member_text(edit rng: Rng, member: Member) -> Text {
  name = "{member.name}{["", "[size]", "[size, 2]"][member.dimensions]}"
  match member.content {
    :unknown => "unknown {name};"
    :input => "input {name};"
    :connector(kind) => "{connectors[kind].name} {name};"
    :component(model, setting) => {
      settings: List<Text> = match setting {
        :left_alone => ["R = 0.5"]
        :passed_down => ["R = size", "n = n"]
        :fixed(n) => ["R = R", "n = {n}"]
      }

      "{model_names[model]} {name}({shuffled(edit rng, settings, ", ")});"
    }
  }
}

// `seed` chooses the order of the definitions, how they're spread over the files, and the order
// within each definition, loop, connect and list of settings. Each statement has a line of its own.
pub fn files(models: [Model], seed: Int) -> List<File> {
  var rng = random.new(seed), definitions: List<Text> = ["function curve(x, y);"]
  for connector in connectors {
    lines = connector.potentials.map(name => "potential {name};")
      + connector.flows.map(name => "flow {name};")
    definitions.push("connector {connector.name} \{\n{shuffled(edit rng, lines, "\n")}\n}")
  }

  for at, model in models {
    var lines: List<Text> = ["parameter R;", "parameter n = {model.n};", "parameter size = n + 1;"]
    for member in model.members { lines.push(member_text(edit rng, member)) }
    for statement in model.statements { lines.push(statement_text(edit rng, statement)) }
    definitions.push("model {model_names[at]} \{\n{shuffled(edit rng, lines, "\n")}\n}")
  }

  rng.shuffle(edit definitions)
  var written = List.filled_by(rng.between(1, 3), at => File { name: "file{at}", bytes: [] })
  for definition in definitions {
    written[rng.below(written.size)].bytes.extend("{definition}\n")
  }

  written
}

// Draws a draft and writes it. The seed chooses the order too, unless `order` does.
pub fn draft(
  seed: Int,
  flaw_count: drafts.FlawCount,
  is_tied: Bool = false,
  order: Int? = none,
) -> List<File> {
  files(drafts.draw(seed, flaw_count, is_tied), order else seed)
}
