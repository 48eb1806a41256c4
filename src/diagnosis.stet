// Decides whether a system can be solved, and either in what order or why not.
import ./blocks { Block }
import ./incidence { Incidence }
import ./pairing { Pairing }
import ./parts { Part, has_equation, has_unknown }
import ./spares { is_spare_equation, is_spare_unknown }

pub type Diagnosis = sound(Solution) | faulty(Faults)
pub data Solution { pairs: Pairing, blocks: List<Block> }
pub data Faults { overdetermined: List<Part>, underdetermined: List<Part> }

pub fn diagnose(system: Incidence) -> Diagnosis {
  claim if result is :sound(solution) {
    solution.pairs.fits(system)
      and solution.pairs.is_complete()
      and blocks.is_solving_order(system, solution.pairs, solution.blocks)
  }

  // The parts have exactly the equations that could be the spare ones, and exactly the unknowns
  // that could be left without an equation.
  claim if result is :faulty(faults) {
    every equation in 0..system.rows.size {
      has_equation(faults.overdetermined, equation) == is_spare_equation(system, equation)
    }
      and every unknown in 0..system.column_count {
        has_unknown(faults.underdetermined, unknown) == is_spare_unknown(system, unknown)
      }
  }

  pairs = pairing.largest(system)
  if pairs.is_complete() {
    return :sound(Solution { blocks: blocks.solving_order(system, pairs), pairs })
  }

  :faulty(Faults {
    overdetermined: parts.overdetermined(system, pairs),
    underdetermined: parts.underdetermined(system, pairs),
  })
}
