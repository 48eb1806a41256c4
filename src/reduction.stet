// Diagnoses a system whose equations may be differentiated, which reduces its index.
import ./blocks
import ./diagnosis { Faults, Solution }
import ./differentiation
import ./plans
import ./signature { Signature, Times }
import ./ties { Tie }

// A faulty system's unknowns each stand for a variable and all of its derivatives.
pub type Verdict = sound(Reduction) | faulty(Faults)

pub data Reduction {
  times: Times,
  orders: List<Size>,  // at which each variable is solved for
  solution: Solution,  // of the differentiated system
  ties: List<Tie>,
}

pub fn reduce(signature: Signature) -> Verdict {
  claim if result is :sound(found) {
    plans.is_fewest(signature, found.times) and signature.are_highest(found.times, found.orders)
  }

  claim if result is :sound(found) { ties.are_ties(signature, found.times, found.ties) }
  claim if result is :sound(found) and signature.differentiated(found.times) returns system {
    found.solution.pairs.fits(system)
      and found.solution.pairs.is_complete()
      and blocks.is_solving_order(system, found.solution.pairs, found.solution.blocks)
      and blocks.are_inseparable(system, found.solution.pairs, found.solution.blocks)
  }

  // So all that's proved of a faulty system's parts holds for these.
  claim if result is :faulty(faults) and diagnosis.diagnose(signature.incidence) returns merged {
    merged == :faulty(faults)
  }

  complete = match diagnosis.diagnose(signature.incidence) {
    :sound(merged) => merged.pairs
    :faulty(faults) => return :faulty(faults)
  }

  times = differentiation.fewest(signature, complete)
  :sound(solution) = diagnosis.diagnose(signature.differentiated(times))
    else panic("the differentiated equations can all be paired")
  :sound(Reduction {
    times,
    orders: signature.highest_orders(times),
    solution,
    ties: ties.find(signature, times),
  })
}
