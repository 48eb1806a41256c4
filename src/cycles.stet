// Finds the equations that depend on each other in cycles, by a path-based search for strongly
// connected components. It keeps its own stacks, since a path can be as long as the model.
import ./incidence { Incidence }
import ./pairing { Pairing }

// Whether one equation mentions the unknown that another is paired with.
pub spec fn depends_on(system: Incidence, pairs: Pairing, equation: Int, other: Int) -> Bool {
  pairs.column_of[other] is some(unknown) and system.rows[equation].has(unknown)
}

// A time for each equation to be solved at. Those with the same time are solved together.
pub spec data Schedule { times: List<Int> }

// Whether no equation is solved before one that it depends on.
pub spec fn Schedule.is_workable(self, system: Incidence, pairs: Pairing) -> Bool {
  @times.size == system.rows.size == pairs.column_of.size and every equation in 0..@times.size {
    every other in 0..@times.size {
      if depends_on(system, pairs, equation, other) { @times[other] <= @times[equation] }
    }
  }
}

type Status = unseen | open(position: Size) | placed(block: Size)

// A run of open rows that all depend on each other. It has the open rows from `first` on, and the
// waiting ones from `first_waiting` on, up to those of the next group.
type Group { first: Size, first_waiting: Size }

type Search {
  statuses: List<Status>,
  block_count: Size = 0,
  open: List<Size> = [],     // rows that have been reached, and aren't in a block yet
  waiting: List<Size> = [],  // rows that the open ones depend on, which are still to be looked at
  groups: List<Group> = [],  // each depends on the next
}

// Whether the lists agree with each other.
spec fn Search.is_tidy(self) -> Bool {
  every at in 0..@open.size {
    @statuses.get(@open[at]) is some(:open(position)) and position == at
  }
    and every row in 0..@statuses.size {
      if @statuses[row] is :open(at) { at < @open.size and @open[at] == row }
    }
    and every row in @waiting { row < @statuses.size }
    and every group in @groups {
      group.first < @open.size and group.first_waiting <= @waiting.size
    }
    and every later in 0..@groups.size {
      every earlier in 0..later {
        @groups[earlier].first < @groups[later].first
          and @groups[earlier].first_waiting <= @groups[later].first_waiting
      }
    }
    and if @groups.is_empty() { @open.is_empty() } else { @groups[0].first == 0 }
    and every status in @statuses {
      if status is :placed(block) { block < @block_count }
    }
    and every block in 0..@block_count {
      any status in @statuses { status is :placed(number) and number == block }
    }
}

// Whether a group's rows can depend on this one, and still be placed once nothing is waiting.
spec fn Search.accounts_for(self, group: Group, row: Int) -> Bool {
  @statuses[row] is :placed(_)
    or (@statuses[row] is :open(at) and at >= group.first)
    or any at in group.first_waiting..@waiting.size { @waiting[at] == row }
}

// Whether no dependency has been missed.
spec fn Search.misses_nothing(self, system: Incidence, pairs: Pairing) -> Bool {
  every row in 0..@statuses.size {
    every other in 0..@statuses.size {
      if depends_on(system, pairs, row, other) {
        match @statuses[row] {
          :unseen => true
          :open(at) => every group in @groups { at < group.first or @accounts_for(group, other) }
          :placed(block) => @statuses[other] is :placed(earlier) and earlier <= block
        }
      }
    }
  }
}

// Whether rows have only been ordered and grouped as this schedule has them too.
spec fn Search.agrees_with(self, times: [Int]) -> Bool {
  every later in 0..@open.size {
    every earlier in 0..later {
      times[@open[later]] <= times[@open[earlier]]
        and (times[@open[later]] == times[@open[earlier]]
          or any group in @groups { earlier < group.first <= later })
    }
  }
    and every group in @groups {
      every at in group.first_waiting..@waiting.size {
        times[@waiting[at]] <= times[@open[group.first]]
      }
    }
    and every row in 0..@statuses.size {
      every other in 0..@statuses.size {
        if @statuses[row] is :placed(_) and @statuses[row] == @statuses[other] {
          times[row] == times[other]
        }
      }
    }
}

spec fn Search.is_right(self, system: Incidence, pairs: Pairing) -> Bool {
  pairs.fits(system)
    and @statuses.size == system.rows.size
    and @is_tidy()
    and @misses_nothing(system, pairs)
    and every schedule: Schedule {
      if schedule.is_workable(system, pairs) { @agrees_with(schedule.times) }
    }
}

spec fn Search.has_seen_as_much_as(self, before: Search) -> Bool {
  @statuses.size == before.statuses.size and every row in 0..@statuses.size {
    before.statuses[row] is :unseen or @statuses[row] is not :unseen
  }
}

// Starts a group with an unseen row, which is the last that's waiting.
fn Search.enter(edit self, system: Incidence, pairs: Pairing, row: Size) {
  proved require @is_right(system, pairs)
  proved require @waiting.last() == row and @statuses[row] is :unseen
  proved require @groups.last() is none or @groups[@groups.size - 1].first_waiting < @waiting.size
  claim @is_right(system, pairs) and @has_seen_as_much_as(old self)
  claim @statuses[row] is not :unseen

  _ = @waiting.pop()
  @groups.push(Group { first: @open.size, first_waiting: @waiting.size })
  @statuses[row] = :open(@open.size)
  @open.push(row)
  add_needs(edit @waiting, system, pairs, row)
}

// Adds the rows that this one depends on, so that they're taken off in order.
fn add_needs(edit waiting: List<Size>, system: Incidence, pairs: Pairing, row: Size) {
  proved require pairs.fits(system)
  claim waiting.size >= old waiting.size
    and every at in 0..old waiting.size { waiting[at] == (old waiting)[at] }
  claim every at in old waiting.size..waiting.size {
    waiting[at] < system.rows.size and depends_on(system, pairs, row, waiting[at])
  }

  claim every other in 0..system.rows.size {
    if depends_on(system, pairs, row, other) {
      any at in old waiting.size..waiting.size { waiting[at] == other }
    }
  }

  for unknown in reverse system.rows[row] {
    waiting.push(pairs.row_of[unknown] else panic("an unknown has no equation"))
  }
}

// Makes a block of the last group, which has nothing left waiting.
fn Search.place(edit self, system: Incidence, pairs: Pairing, group: Group) {
  proved require @is_right(system, pairs)
  proved require @groups.last() == group and group.first_waiting == @waiting.size
  claim @is_right(system, pairs) and @has_seen_as_much_as(old self)

  for at in group.first..@open.size {
    invariant every row in 0..@statuses.size {
      if (old @statuses)[row] is :open(position) and group.first <= position < at {
        @statuses[row] is :placed(block) and block == @block_count
      } else {
        @statuses[row] == (old @statuses)[row]
      }
    }

    @statuses[@open[at]] = :placed(@block_count)
  }

  prove @statuses[@open[group.first]] is :placed(block) and block == @block_count
  @block_count += 1
  @open.truncate(group.first)
  _ = @groups.pop()
  prove @is_tidy()
  prove @misses_nothing(system, pairs)
}

// Takes one step for the last group.
fn Search.step(edit self, system: Incidence, pairs: Pairing, group: Group) {
  proved require @is_right(system, pairs) and @groups.last() == group
  claim @is_right(system, pairs) and @has_seen_as_much_as(old self)

  if @waiting.size == group.first_waiting { return @place(system, pairs, group) }
  row = @waiting[@waiting.size - 1]
  match @statuses[row] {
    :unseen => @enter(system, pairs, row)
    // The group leads back to an earlier one, so it joins the one before it.
    :open(at) if at < group.first => { _ = @groups.pop() }
    :open(_) | :placed(_) => { _ = @waiting.pop() }
  }
}

pub data Numbering { block_count: Size, block_of: List<Size> }

// Numbers the blocks in an order that they can be solved in.
pub fn number_blocks(system: Incidence, pairs: Pairing) -> Numbering {
  proved require pairs.fits(system)
  claim result.block_of.size == system.rows.size
  claim every block in 0..result.block_count { result.block_of.has(block) }
  claim every row in 0..system.rows.size {
    every other in 0..system.rows.size {
      if depends_on(system, pairs, row, other) { result.block_of[other] <= result.block_of[row] }
    }
  }

  claim every schedule: Schedule {
    if schedule.is_workable(system, pairs) {
      every row in 0..system.rows.size {
        every other in 0..system.rows.size {
          if result.block_of[row] == result.block_of[other] {
            schedule.times[row] == schedule.times[other]
          }
        }
      }
    }
  }

  var search = Search { statuses: List.filled(system.rows.size, Status.unseen) }
  for start in 0..system.rows.size {
    invariant search.is_right(system, pairs) and search.groups.is_empty()
    invariant every row in 0..start { search.statuses[row] is not :unseen }

    if search.statuses[start] is not :unseen { continue }
    search.waiting.push(start)
    search.enter(system, pairs, start)
    while search.groups.last() is some(group) {
      invariant search.is_right(system, pairs)

      search.step(system, pairs, group)
    }
  }

  // This shows that no row is left out, so that the panic below can't happen.
  prove every status in search.statuses { status is :placed(_) }
  block_of = search.statuses.map(status => {
    :placed(block) = status else panic("every row has been placed")
    block
  })

  Numbering { block_count: search.block_count, block_of }
}
