// Puts a sound system's equations in a solving order, in blocks that must be solved together.
import ./cycles { Schedule, depends_on }
import ./incidence { Incidence, is_ascending }
import ./pairing { Pairing }

// A block's equations, in ascending order. It's solved for the unknowns that they're paired with.
pub type Block = List<Size>

// Whether every equation is listed exactly once, and depends on nothing in a later block. No block
// is empty.
pub spec fn is_solving_order(system: Incidence, pairs: Pairing, blocks: [Block]) -> Bool {
  every block in blocks {
    not block.is_empty() and is_ascending(block, system.rows.size)
  }
    and every equation in 0..system.rows.size {
      any block in blocks { block.has(equation) }
    }
    and every later in 0..blocks.size {
      every earlier in 0..later {
        every equation in blocks[earlier] {
          every other in blocks[later] {
            equation != other and not depends_on(system, pairs, equation, other)
          }
        }
      }
    }
}

// Whether every workable schedule solves each block's equations at the same time.
pub spec fn are_inseparable(system: Incidence, pairs: Pairing, blocks: [Block]) -> Bool {
  every schedule: Schedule {
    if schedule.is_workable(system, pairs) {
      every block in blocks {
        every equation in block { schedule.times.get(equation) == schedule.times.get(block[0]) }
      }
    }
  }
}

fn collect(block_of: [Size], block_count: Size) -> List<Block> {
  claim result.size == block_count
  claim every number in 0..block_count {
    is_ascending(result[number], block_of.size)
      and every equation in result[number] { block_of[equation] == number }
  }

  claim every equation in 0..block_of.size {
    block_of[equation] < block_count and result[block_of[equation]].has(equation)
  }

  var blocks = List.filled(block_count, Block())
  for equation, number in block_of { blocks[number].push(equation) }
  blocks
}

// `pairs` has to leave no unknown unpaired.
pub fn solving_order(system: Incidence, pairs: Pairing) -> List<Block> {
  proved require pairs.fits(system)
  claim is_solving_order(system, pairs, result) and are_inseparable(system, pairs, result)

  numbering = cycles.number_blocks(system, pairs)
  collect(numbering.block_of, numbering.block_count)
}
