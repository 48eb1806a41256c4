// A plain version of `--fold`, which folds the text of a report on a draft by the rules in
// README.md.
import unicode
import ./cases { Case }
import ./checker { File }
import ./printed

// A printed line, with what its equation is like and the unknowns that it needs.
pub data Row { unknown: Text, equation: Text, likeness: Text, needs: List<Text>, others: Int }
pub data Step { heading: Text? = none, rows: List<Row> = [] }

// A text that's the same for two of a report's equations just if they're alike. In a draft, each
// statement has a line of its own, and no two kinds of connector share a member's name.
fn likeness_of(files: [File], shown: Str) -> Text {
  wording = printed.without_place(shown)
  (text, times) = wording.cut_text(", differentiated ")
  place = printed.read_place(shown)
  title = text.cut(':').0
  if title != "connection" and title != "unconnected" { return "{place} {times else ""}" }

  // Its place is in the model that it's made in.
  model = place.source_line(files, start: "model ")
  member = text.trim_suffix(" = 0").cut_last('.').1 else panic("it ends with a connector's member")
  "{title} {model} {member} {times else ""}"
}

pub fn read_steps(case: Case, order: Str) -> List<Step> {
  printed.read_order(order.lines()).map(step => Step {
    heading: step.heading,
    rows: step.lines.map(line => Row {
      unknown: line.unknown,
      equation: line.equation,
      likeness: likeness_of(case.files, line.equation),
      needs: case.mentions[case.row_of(line.equation)],
      others: line.others,
    }),
  })
}

fn merge_steps(blocks: [Step]) -> List<Step> {
  var steps = List<Step>()
  for block in blocks {
    first = block.rows[0]
    latest = steps.find_last_where(
      step => step.heading is none and step.rows[0].likeness == first.likeness
    )
    if block.heading is none
        and latest is some(at)
        and not steps[at + 1..].any(step => step.rows.any(row => first.needs.has(row.unknown))) {
      steps[at].rows.push(first)
    } else {
      steps.push(block)
    }
  }

  steps
}

fn fold_step(step: Step) -> Step {
  var rows = List<Row>()
  for row in step.rows {
    alike = step.rows.filter(other => other.likeness == row.likeness)
    if alike[0] == row { rows.push(Row { ..row, others: alike.size - 1 }) }
  }

  Step { ..step, rows }
}

fn write_steps(steps: [Step]) -> Text {
  width = steps.flat_map(step => step.rows).map(row => unicode.display_width(row.unknown)).max()
  var text = ""
  for at, step in steps {
    number = "{at + 1}.".pad_start("{steps.size}.".size)
    if step.heading is some(heading) { text.add("{number} {heading}\n") }
    margin = if step.heading is none { number } else { "|".pad_start(number.size) }
    for row in step.rows {
      text.add("{margin} {unicode.pad_end(row.unknown, width else 0)}  from  {row.equation}")
      if row.others > 0 { text.add("  and {row.others.with_commas()} more like it") }
      text.add("\n")
    }
  }

  text
}

// The text of a solving order with these blocks, once it's folded.
pub fn fold(blocks: [Step]) -> Text { write_steps(merge_steps(blocks).map(fold_step)) }
