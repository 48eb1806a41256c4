// Merges a solving order's blocks into the steps of a folded one.
import ./blocks { Block }
import ./cycles { depends_on }
import ./diagnosis { Solution }
import ./incidence { Incidence }

// Whether two blocks each have one equation, and those are alike.
spec fn are_alike(one: Block, other: Block, class_of: [Size]) -> Bool {
  one.size == 1 and other.size == 1 and class_of.get(one[0]) == class_of.get(other[0])
}

// Whether each equation of the first `count` blocks is in its block's own step, or in that of an
// earlier block that's alike.
spec fn are_placed(order: [Block], count: Int, step_of: [Size], class_of: [Size]) -> Bool {
  every number, block in order {
    if number < count {
      every equation in block {
        step_of.get(equation) is some(step)
          and (step == number
            or (step < number
              and are_alike(order[step], block, class_of)
              and step_of.get(order[step][0]) == step))
      }
    }
  }
}

// Each equation's step, which is given by the number of the step's first block. A block of one
// equation joins the latest step of alike ones, unless it needs something from a step after that.
// Equations are alike if they have the same number in `class_of`.
pub fn assign(system: Incidence, solution: Solution, class_of: [Size]) -> List<Size> {
  spec is_sound =
    solution.pairs.fits(system) and blocks.is_solving_order(system, solution.pairs, solution.blocks)
  claim result.size == system.rows.size
  claim if is_sound {
    are_placed(solution.blocks, solution.blocks.size, result, class_of)
  }

  // No equation needs an unknown from a later step.
  claim if is_sound {
    every equation in 0..result.size {
      every other in 0..result.size {
        if depends_on(system, solution.pairs, equation, other) { result[other] <= result[equation] }
      }
    }
  }

  // An equation that hasn't been reached has step 0, so a block's own unknown doesn't hold it back.
  var step_of = List.filled(system.rows.size, Size(0)), latest = Map<Size, Size>()
  for number, block in solution.blocks {
    invariant if is_sound { are_placed(solution.blocks, number, step_of, class_of) }
    invariant if is_sound {
      every class, first in latest {
        first < number
          and solution.blocks[first].size == 1
          and class_of.get(solution.blocks[first][0]) == class
          and step_of[solution.blocks[first][0]] == first
      }
    }

    invariant if is_sound {
      every done in 0..number {
        every equation in solution.blocks[done] {
          every other in 0..step_of.size {
            if depends_on(system, solution.pairs, equation, other) {
              step_of[other] <= step_of[equation]
            }
          }
        }
      }
    }

    var step = Size(number)
    if block is [equation] {
      edit alike = latest.get_or_insert(class_of[equation], step)
      can_join = system.rows[equation].all(unknown => {
        step_of[solution.pairs.row_of[unknown] else panic("a sound model has every pair")] <= alike
      })

      if can_join { step = alike } else { alike = step }
    }

    spec before = step_of
    for at, equation in block {
      invariant step_of.size == before.size and every other in 0..step_of.size {
        step_of[other] == if block[..at].has(other) { step } else { before[other] }
      }

      step_of[equation] = step
    }
  }

  step_of
}
