// Diagnoses a system whose equations may be differentiated, which reduces its index.
import ./blocks
import ./diagnosis { Faults, Solution }
import ./differentiation
import ./plans
import ./signature { Signature, Times }
import ./ties { Tie }

// A sound system's solution is that of the differentiated equations. A faulty one's unknowns each
// stand for a variable and all of its derivatives.
pub type Verdict = sound(Reduction, Solution) | faulty(Faults)

pub data Reduction {
  times: Times,
  orders: List<Size>,  // at which each variable is solved for
  ties: List<Tie>,
}

pub fn reduce(signature: Signature) -> Verdict {
  claim if result is :sound(found, _) {
    plans.is_fewest(signature, found.times) and signature.are_highest(found.times, found.orders)
  }

  claim if result is :sound(found, _) { ties.are_ties(signature, found.times, found.ties) }
  claim if result is :sound(found, solution)
      and signature.differentiated(found.times) returns system {
    solution.pairs.fits(system)
      and solution.pairs.is_complete()
      and blocks.is_solving_order(system, solution.pairs, solution.blocks)
      and blocks.are_inseparable(system, solution.pairs, solution.blocks)
  }

  // So all that's proved of a faulty system's parts holds for these.
  claim if result is :faulty(faults) and diagnosis.diagnose(signature.incidence) returns merged {
    merged == :faulty(faults)
  }

  complete = match diagnosis.diagnose(signature.incidence) {
    :sound(merged) => merged.pairs
    :faulty(faults) => return :faulty(faults)
  }

  times = differentiation.fewest(signature, complete)
  :sound(solution) = diagnosis.diagnose(signature.differentiated(times))
    else panic("the differentiated equations can all be paired")
  orders = signature.highest_orders(times)
  :sound(Reduction { times, orders, ties: ties.find(signature, times) }, solution)
}
