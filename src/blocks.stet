// Puts a sound system's equations in a solving order, in blocks that must be solved together.
import ./cycles { Schedule, depends_on }
import ./grouping
import ./incidence { Incidence, is_ascending }
import ./pairing { Pairing }

// A block's equations, in ascending order. It's solved for the unknowns that they're paired with.
pub type Block = List<Size>

// Whether every equation is listed exactly once, and depends on nothing in a later block. No block
// is empty.
pub spec fn is_solving_order(system: Incidence, pairs: Pairing, blocks: [Block]) -> Bool {
  every block in blocks {
    not block.is_empty() and is_ascending(block, system.rows.size)
  }
    and every equation in 0..system.rows.size {
      any block in blocks { block.has(equation) }
    }
    and every later in 0..blocks.size {
      every earlier in 0..later {
        every equation in blocks[earlier] {
          every other in blocks[later] {
            equation != other and not depends_on(system, pairs, equation, other)
          }
        }
      }
    }
}

// Whether every workable schedule solves each block's equations at the same time.
pub spec fn are_inseparable(system: Incidence, pairs: Pairing, blocks: [Block]) -> Bool {
  every schedule: Schedule {
    if schedule.is_workable(system, pairs) {
      every block in blocks {
        every equation in block { schedule.times.get(equation) == schedule.times.get(block[0]) }
      }
    }
  }
}

// `pairs` has to leave no unknown unpaired.
pub fn solving_order(system: Incidence, pairs: Pairing) -> List<Block> {
  proved require pairs.fits(system)
  claim is_solving_order(system, pairs, result) and are_inseparable(system, pairs, result)

  numbering = cycles.number_blocks(system, pairs)
  grouping.positions(numbering.block_of, numbering.block_count, block => block)
}
