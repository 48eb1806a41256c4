// Reads what's printed in a report on a draft.
import ./checker { File }

// `equation` ends with its place, and `others` counts the lines that are folded into this one.
pub data Line { unknown: Text, equation: Text, others: Int }

// A block, or a step of a folded order. It has a heading if it's solved together.
pub data Step { heading: Text? = none, lines: List<Line> = [] }

fn read_line(unknown: Str, rest: Str) -> Line {
  (equation, count) = rest.trim_suffix(" more like it").cut_text("  and ")
  others = (count else "0").replace(",", "").to_int() else panic("it's a count")
  expect count is none or others > 0
  Line { unknown: unknown.trim_end(), equation, others }
}

// Reads the lines of a solving order, and checks that its steps are numbered in turn.
pub fn read_order(lines: [Str]) -> List<Step> {
  var steps = List<Step>()
  for line in lines {
    (margin, some(rest)) = line.trim_start().cut(' ') else panic("a line has no margin")
    if margin != "|" {
      steps.push(Step {})
      expect margin == "{steps.size}."
    }

    edit step = steps[steps.size - 1]
    if rest.cut_text("  from  ") is (unknown, some(equation)) {
      step.lines.push(read_line(unknown, equation))
    } else {
      step.heading = rest
    }
  }

  steps
}

// The place that a line of a report gives. Its `line` is counted from 1.
pub data Place { file: Int, line: Int }

pub fn read_place(shown: Str) -> Place {
  text = (shown.cut_text(" (file").1 else panic("it has no place")).cut(')').0
  [some(file), some(line)] = text.split(':').map(part => part.to_int()) else panic("bad place")
  Place { file, line }
}

// The last line of the source that begins with `start`, at this place or above it.
pub fn Place.source_line(self, files: [File], start: Str = "") -> Text {
  source = files[@file].bytes.utf8_lossy()
  source.lines()[..@line].last_where(line => line.starts_with(start))
    else panic("there's no such line")
}

pub fn without_place(line: Str) -> Text {
  (before, some(rest)) = line.cut_text(" (file") else return line
  "{before.trim_end()}{rest.cut(')').1 else ""}"
}

pub fn without_places(report: Str) -> List<Text> { report.lines().map(without_place) }
