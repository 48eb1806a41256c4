// Merges a solving order's blocks into the steps of a folded one.
import ./diagnosis { Solution }
import ./incidence { Incidence }

// Each block's step, which is given by the number of the step's first block. A block of one
// equation joins the latest step of alike ones, unless it needs something from a step after that.
// Equations are alike if they have the same number in `class_of`.
pub fn assign(system: Incidence, solution: Solution, class_of: [Size]) -> List<Size> {
  var step_of = List<Size>(), latest = Map<Size, Size>()

  // For each unknown, the step that has solved for it, or 0 until one has.
  var solved_in = List.filled(system.column_count, Size(0))
  for number, block in solution.blocks {
    var step = Size(number)
    if block is [equation] {
      edit alike = latest.get_or_insert(class_of[equation], step)
      if system.rows[equation].all(unknown => solved_in[unknown] <= alike) {
        step = alike
      } else {
        alike = step
      }
    }

    for equation in block {
      solved_in[solution.pairs.column_of[equation] else panic("a sound model has every pair")] =
        step
    }

    step_of.push(step)
  }

  step_of
}
