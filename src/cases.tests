// A draft's source, with its plain expansion in the words that a report would use.
import ./checker { File }
import ./drafts
import ./expansion { Expansion }
import ./incidence { Incidence }
import ./printed
import ./spelling

// How a report shows an equation, apart from its place.
fn wording(equation: expansion.Equation) -> Text {
  title = match equation.origin {
    :written("") => if equation.path.is_empty() { "" } else { "{equation.path}: " }
    :written(label) => if equation.path.is_empty() {
      "{label}: "
    } else {
      "{equation.path}.{label}: "
    }
    :connection => "connection: "
    :unconnected => "unconnected: "
  }

  turn = equation.counters.map(((name, value)) => "{name} = {value}").join(", ")
  "{title}{equation.text}{if turn.is_empty() { "" } else { ", for {turn}" }}"
}

// `wordings` and `mentions` have an item for each of the expansion's equations.
pub data Case {
  files: List<File>,
  expanded: Expansion,
  unknowns: List<Text>,
  wordings: List<Text>,
  mentions: List<List<Text>>,
}

pub fn Case.new(models: [drafts.Model], seed: Int) -> Case {
  expanded = expansion.expand(models)
  Case {
    files: spelling.files(models, seed),
    unknowns: expanded.unknowns(),
    wordings: expanded.equations.map(wording),
    mentions: expanded.mentions(),
    expanded,
  }
}

pub fn Case.system(self) -> Incidence {
  rows = @mentions.map(
    names => names.map(name => Size(@unknowns.find(name) else panic("no such unknown")))
  )
  Incidence.new(rows, @unknowns.size)
}

// The number of the equation that a report shows in this way, with its place.
pub fn Case.row_of(self, shown: Str) -> Size {
  @wordings.find(printed.without_place(shown)) else panic("there's no such equation: {shown}")
}
