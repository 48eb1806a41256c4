// Chooses the lines that a solving order shows.
import ./blocks { Block }
import ./diagnosis { Solution }

// `others` counts the lines that have been folded into this one.
pub data Line { block: Size, unknown: Size, equation: Size, others: Size = 0 }

// A line for each equation, block by block. A block's lines are in the order of their unknowns.
pub fn lines(solution: Solution) -> List<Line> {
  var found = List<Line>()
  for block, equations in solution.blocks {
    start = found.size
    for equation in equations {
      unknown = solution.pairs.column_of[equation] else panic("a sound model has every pair")
      found.push(Line { block, unknown, equation })
    }

    found[start..].sort_by(line => line.unknown)
  }

  found
}

// Lines fold together if they're in the same group. All blocks of one equation have no `block`.
data Group { block: Size?, class: Size }

fn group_of(line: Line, blocks: [Block], class_of: [Size]) -> Group {
  Group {
    block: if blocks[line.block].size > 1 { line.block } else { none },
    class: class_of[line.equation],
  }
}

// Keeps the first line of each group, and has it count the others. Equations are alike if they have
// the same number in `class_of`.
pub fn fold(lines: [Line], blocks: [Block], class_of: [Size]) -> List<Line> {
  var firsts = Map<Group, Line>()
  for line in lines {
    group = group_of(line, blocks, class_of)
    if edit firsts.get(group) is some(first) { first.others += 1 } else { firsts[group] = line }
  }

  firsts.values()
}
