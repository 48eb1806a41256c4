// A plain version of `--reduce`, which works out what a report on a draft has to say.
import ./cases { Case }
import ./pantelides
import ./plain
import ./signature { Signature, Times }

// The same case with each variable and its derivatives as one unknown, under its plain name.
pub fn merged(case: Case) -> Case {
  names = case.expanded.variables.map(variable => variable.name)
  mentions = case.expanded.equations.map(equation => {
    names.filter(name => equation.values.has(name) or equation.derivatives.has(name))
  })

  Case { ..case, unknowns: names, mentions }
}

// The case has to be a merged one, here and below.
fn signature_of(case: Case) -> Signature {
  derivatives = case.expanded.equations.map(equation => {
    Set.of(equation.derivatives.filter_map(name => Size.of(try case.unknowns.find(name))))
  })

  Signature { incidence: case.system(), derivatives }
}

fn highest_order(case: Case, times: Times, name: Text) -> Int {
  var highest = 0
  for row, equation in case.expanded.equations {
    if equation.values.has(name) { highest = max(highest, times[row]) }
    if equation.derivatives.has(name) { highest = max(highest, times[row] + 1) }
  }

  highest
}

pub fn fewest_times(case: Case) -> Times { pantelides.times(signature_of(case)) }

pub fn differentiated(case: Case, times: Times) -> Case {
  unknowns = case.unknowns.map(name => match highest_order(case, times, name) {
    0 => name
    1 => "der({name})"
    order => "der({name}, {order})"
  })

  wordings = List.filled_by(times.size, row => match times[row] {
    0 => case.wordings[row]
    1 => "{case.wordings[row]}, differentiated once"
    count => "{case.wordings[row]}, differentiated {count} times"
  })

  rows = plain.unknowns_after(signature_of(case), times)
  Case {
    ..case,
    unknowns,
    wordings,
    mentions: rows.map(row => row.map(column => unknowns[column])),
  }
}

// Each tie's paragraph. `listed` has the model's variables in the order in which parts list them.
pub fn ties(case: Case, times: Times, listed: [Text]) -> List<Text> {
  var pieces = List<List<Size>>()
  for row, names in case.mentions {
    if times[row] == 0 { continue }
    touched =
      pieces.filter(piece => piece.any(other => case.mentions[other].any(name => names.has(name))))
    pieces.retain(piece => not touched.has(piece))
    pieces.push(touched.flat_map(piece => piece) + [Size(row)])
  }

  states =
    listed.filter(name => case.expanded.equations.any(equation => equation.derivatives.has(name)))
  var paragraphs = List<Text>()
  for state in states {
    for piece in pieces {
      variables = Set.of(piece.flat_map(row => case.mentions[row])).keys()
      own = states.filter(name => variables.has(name))
      expect not own.is_empty()
      if own[0] != state { continue }
      free = variables.sum(name => highest_order(case, times, name)) - piece.sum(row => times[row])
      expect 0 <= free < own.size
      counts = "{own.size.with_noun("state")}, with {free.with_noun("free initial value")}"
      paragraphs.push("Tie at {state}: {counts}.\n  States:\n    {own.join("\n    ")}")
    }
  }

  paragraphs
}
