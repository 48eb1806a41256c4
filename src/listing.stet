// Chooses the lines that a solving order shows.
import ./diagnosis { Solution }

// `others` counts the lines that have been folded into this one.
pub data Line { block: Size, unknown: Size, equation: Size, others: Size = 0 }

// A line for each equation, block by block. A block's lines are in the order of their unknowns.
pub fn lines(solution: Solution) -> List<Line> {
  var found = List<Line>()
  for block, equations in solution.blocks {
    start = found.size
    for equation in equations {
      unknown = solution.pairs.column_of[equation] else panic("a sound model has every pair")
      found.push(Line { block, unknown, equation })
    }

    found[start..].sort_by(line => line.unknown)
  }

  found
}

// Lines fold together if they're in the same group.
data Group { step: Size, class: Size }

fn group_of(line: Line, step_of: [Size], class_of: [Size]) -> Group {
  Group { step: step_of[line.equation], class: class_of[line.equation] }
}

// Whether two lines are alike, and in the same step.
spec fn belong_together(one: Line, other: Line, step_of: [Size], class_of: [Size]) -> Bool {
  class_of.get(one.equation) == class_of.get(other.equation)
    and step_of.get(one.equation) == step_of.get(other.equation)
}

// Whether `shown` is the line at this position, and no earlier one belongs with it.
spec fn is_first(shown: Line, at: Int, lines: [Line], step_of: [Size], class_of: [Size]) -> Bool {
  0 <= at < lines.size and lines[at] == Line { ..shown, others: 0 } and every earlier in 0..at {
    not belong_together(shown, lines[earlier], step_of, class_of)
  }
}

// Keeps the first line of each group, and has it count the others. Equations are alike if they have
// the same number in `class_of`, and `step_of` has their steps.
pub fn fold(lines: [Line], step_of: [Size], class_of: [Size]) -> List<Line> {
  require lines.all(line => line.others == 0)

  // Each line is accounted for by just one that's shown, whose count is of just such lines.
  claim every line in lines {
    any shown in result { belong_together(shown, line, step_of, class_of) }
  }

  claim every later in 0..result.size {
    every earlier in 0..later {
      not belong_together(result[earlier], result[later], step_of, class_of)
    }
  }

  claim every shown in result {
    1 + shown.others == lines.count(line => belong_together(shown, line, step_of, class_of))
  }

  // What's shown is the first of those lines.
  claim every shown in result {
    any at in 0..lines.size { is_first(shown, at, lines, step_of, class_of) }
  }

  // No equation goes missing, or is counted twice.
  claim result.sum(shown => 1 + shown.others) == lines.size

  var firsts = Map<Group, Line>()
  for at, line in lines {
    invariant every done in lines[..at] { firsts.has(group_of(done, step_of, class_of)) }
    invariant every key, first in firsts {
      first.equation < step_of.size
        and first.equation < class_of.size
        and key == group_of(first, step_of, class_of)
    }

    invariant every _, first in firsts {
      1 + first.others == lines[..at].count(done => belong_together(first, done, step_of, class_of))
    }

    invariant every _, first in firsts {
      any done in 0..at { is_first(first, done, lines, step_of, class_of) }
    }

    group = group_of(line, step_of, class_of)
    if edit firsts.get(group) is some(first) { first.others += 1 } else { firsts[group] = line }
  }

  firsts.values()
}
