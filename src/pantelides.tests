// A slow way to reduce an index. It relies only on `diagnose`, whose answers are proved.
import ./diagnosis
import ./incidence { Incidence }
import ./plain
import ./signature { Signature, Times }

// Differentiates the overdetermined equations once more, until there are none.
pub fn times(signature: Signature) -> Times {
  size = signature.incidence.rows.size
  var counts: Times = List.filled(size, 0)
  while diagnosis.diagnose(Incidence.new(plain.unknowns_after(signature, counts), size))
      is :faulty(faults) {
    for row in faults.overdetermined.flat_map(part => part.equations) { counts[row] += 1 }
  }

  counts
}
