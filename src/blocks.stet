// Puts a sound system's equations in a solving order, in blocks that must be solved together.
import graph
import ./incidence { Incidence }
import ./pairing { Pairing }

// A block's equations, in ascending order. It's solved for the unknowns that they're paired with.
pub type Block = List<Size>

// Whether one equation mentions the unknown that another is paired with.
pub spec fn depends_on(system: Incidence, pairs: Pairing, equation: Int, other: Int) -> Bool {
  pairs.column_of[other] is some(unknown) and system.rows[equation].has(unknown)
}

// Whether every equation is in exactly one block, and depends on nothing in a later one.
pub spec fn is_solving_order(system: Incidence, pairs: Pairing, blocks: [Block]) -> Bool {
  every block in blocks {
    every equation in block { equation < system.rows.size }
  }
    and every equation in 0..system.rows.size {
      any block in blocks { block.has(equation) }
    }
    and every later in 0..blocks.size {
      every earlier in 0..later {
        every equation in blocks[earlier] {
          every other in blocks[later] {
            equation != other and not depends_on(system, pairs, equation, other)
          }
        }
      }
    }
}

// Whether an equation's block number is never below that of an equation which it depends on.
fn is_ordered(system: Incidence, pairs: Pairing, block_of: [u32]) -> Bool {
  every equation in 0..system.rows.size {
    system.rows[equation].all(unknown => {
      pairs.row_of[unknown] is some(other) and block_of[other] <= block_of[equation]
    })
  }
}

fn collect(block_of: [u32], block_count: Size) -> List<Block> {
  claim result.size == block_count
  claim every number in 0..block_count {
    every equation in result[number] { equation < block_of.size and block_of[equation] == number }
  }

  claim every equation in 0..block_of.size {
    block_of[equation] < block_count and result[block_of[equation]].has(equation)
  }

  var blocks = List.filled(block_count, Block())
  for equation, number in block_of { blocks[number].push(equation) }
  blocks
}

// `pairs` has to leave no unknown unpaired.
pub fn solving_order(system: Incidence, pairs: Pairing) -> List<Block> {
  proved require pairs.fits(system)
  claim is_solving_order(system, pairs, result)

  needs = graph.Graph.of(system.rows, (edges, unknowns) => {
    for unknown in unknowns {
      edges.add(pairs.row_of[unknown] else panic("an unknown has no equation"))
    }
  })

  // The library's components are only tested, so their order is checked here.
  components = needs.strongly_connected_components()
  if not is_ordered(system, pairs, components.labels) { panic("a block depends on a later one") }
  collect(components.labels, components.count)
}
