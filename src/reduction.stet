// Diagnoses a system whose equations may be differentiated, which reduces its index.
import ./diagnosis { Faults, Solution }
import ./differentiation
import ./signature { Signature, Times }
import ./ties { Tie }

// A faulty system's unknowns each stand for a variable and all of its derivatives.
pub type Verdict = sound(Reduction) | faulty(Faults)

pub data Reduction {
  times: Times,
  orders: List<Size>,  // at which each variable is solved for
  solution: Solution,  // of the differentiated system
  ties: List<Tie>,
}

pub fn reduce(signature: Signature) -> Verdict {
  complete = match diagnosis.diagnose(signature.incidence) {
    :sound(merged) => merged.pairs
    :faulty(faults) => return :faulty(faults)
  }

  times = differentiation.fewest(signature, complete)
  :sound(solution) = diagnosis.diagnose(signature.differentiated(times))
    else panic("the differentiated equations can all be paired")
  :sound(Reduction {
    times,
    orders: signature.highest_orders(times),
    solution,
    ties: ties.find(signature, times),
  })
}
