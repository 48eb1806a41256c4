// Chooses the lines that a solving order shows.
import ./diagnosis { Solution }

pub data Line { block: Size, unknown: Size, equation: Size }

// A line for each equation, block by block. A block's lines are in the order of their unknowns.
pub fn lines(solution: Solution) -> List<Line> {
  var found = List<Line>()
  for block, equations in solution.blocks {
    start = found.size
    for equation in equations {
      unknown = solution.pairs.column_of[equation] else panic("a sound model has every pair")
      found.push(Line { block, unknown, equation })
    }

    found[start..].sort_by(line => line.unknown)
  }

  found
}
