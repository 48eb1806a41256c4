// Decides whether a system can be solved, and either in what order or why not.
import ./blocks { Block }
import ./incidence { Incidence }
import ./pairing { Pairing }
import ./parts { Part }
import ./pieces { are_overdetermined, are_underdetermined }

pub type Diagnosis = sound(Solution) | faulty(Faults)
pub data Solution { pairs: Pairing, blocks: List<Block> }
pub data Faults { overdetermined: List<Part>, underdetermined: List<Part> }

pub fn diagnose(system: Incidence) -> Diagnosis {
  claim if result is :sound(solution) {
    solution.pairs.fits(system)
      and solution.pairs.is_complete()
      and blocks.is_solving_order(system, solution.pairs, solution.blocks)
      and blocks.are_inseparable(system, solution.pairs, solution.blocks)
  }

  claim if result is :faulty(faults) {
    are_overdetermined(system, faults.overdetermined)
      and are_underdetermined(system, faults.underdetermined)
      and faults.overdetermined.size + faults.underdetermined.size > 0
  }

  pairs = pairing.largest(system)
  if pairs.is_complete() {
    return :sound(Solution { blocks: blocks.solving_order(system, pairs), pairs })
  }

  :faulty(Faults {
    overdetermined: parts.overdetermined(system, pairs),
    underdetermined: parts.underdetermined(system, pairs),
  })
}
