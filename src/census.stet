// Refuses a model that's too large, before it's expanded.
//
// An array's elements are all alike, and so are the turns of most loops. So one of each is looked
// at, and `copies` says how many it stands for.
//
// A range that can't be worked out cuts short the count of the loops around it. It's reported when
// the rest has been counted, since failing at it would let the order of the source decide whether a
// model is too large. A bad index is left for the expansion to report.
import ./library { Library, Template }
import ./source { Mistake, Place }
import ./syntax { Expr, Loop, Range, Statement }
import ./tree { Instance, Scope, Tree }

table Measure | limit: Int  | noun: Str {
  elements    | 5_000_000   | "variables, connectors and components"
  equations   | 5_000_000   | "equations"
  turns       | 100_000_000 | "turns of loops and sums"
}

type Tally { measure: Measure, total: Int = 0 }

// Counts something that adds `amount` each time it's expanded.
fn Tally.add(edit self, amount: i128, copies: Int, place: Place) {
  claim fails == (old @total + amount * copies > @measure.limit)
  claim if succeeds { @total == old @total + amount * copies }

  total = @total + amount * copies
  if total > @measure.limit {
    limit = "{@measure.limit.with_commas()} {@measure.noun}"
    repeats = if copies > 1 { "; it's expanded {copies.with_commas()} times" } else { "" }
    fail place.mistake("this makes the model too large, with over {limit}{repeats}")
  }

  @total = Int(total)
}

// An array with more elements than an Int can hold is given the most that it can.
fn element_count(sizes: [Int]) -> Int {
  var count = 1
  for size in sizes { count = count.saturating_mul(size) }
  count
}

// Counts an instance's members, and adds to the copies that its children stand for.
fn count_members(edit elements: Tally, edit copies_of: List<Int>, id: Size, instance: Instance) {
  for position, member in instance.template.members {
    if member.content is :parameter(_) { continue }
    slot = instance.slot(position)
    count = element_count(slot.sizes)
    elements.add(count, copies_of[id], member.name.place)
    if slot.elements is :stand_in(child) {
      copies_of.grow_to(child + 1, 0)
      copies_of[child] += count * copies_of[id]
    }
  }
}

// Counts a model's elements as it's outlined. Returns the outline, and how many copies each of its
// instances stands for.
fn count_elements(library: Library, model: Template) -> (Tree, List<Int>) {
  var elements = Tally { measure: :elements }, copies_of: List<Int> = [1]
  outline = tree.outline(library, model, (id, instance) => {
    count_members(edit elements, edit copies_of, id, instance)
  })

  (outline, copies_of)
}

type Census {
  outline: read Tree,
  equations: Tally = Tally { measure: :equations },
  turns: Tally = Tally { measure: :turns },
  bad_ranges: List<(Size, Mistake)> = [],  // each with the instance that it's in
}

// Counts a loop's turns, and then has `add_body` count what's in them.
fn Census.add_loop(
  edit self,
  edit scope: Scope,
  copies: Int,
  range: Range,
  does_vary: Bool,
  add_body: fn(edit Census, edit Scope, Int) fails Mistake,
) {
  (first, last) = @outline.bounds(scope, range) catch mistake {
    @bad_ranges.push((scope.instance, mistake))
    return
  }

  if last < first { return }
  @turns.add(i128(last) - first + 1, copies, range.counter.place)

  (last_visited, body_copies) = if does_vary {
    (last, copies)
  } else {
    (first, copies * (last - first + 1))
  }

  earlier_bad_ranges = @bad_ranges.size
  scope.counters.push((range.counter.text, first))
  for value in first..=last_visited {
    scope.counters[scope.counters.size - 1].1 = value
    add_body(edit self, edit scope, body_copies)

    // The model will be refused in any case.
    if @bad_ranges.size > earlier_bad_ranges { break }
  }

  _ = scope.counters.pop()
}

fn Census.add_sums(edit self, edit scope: Scope, copies: Int, expr: Expr) {
  if expr.form is :sum(range, does_vary) {
    term = expr.operands[0]
    @add_loop(edit scope, copies, range, does_vary, (edit census, edit turn, count) => {
      census.add_sums(edit turn, count, term)
    })
  } else {
    outline = @outline
    outline.for_each_live_operand(edit scope, expr, (edit same, operand) => {
      @add_sums(edit same, copies, operand)
    })
  }
}

fn Census.add_statements(edit self, edit scope: Scope, copies: Int, statements: [Statement]) {
  for statement in statements {
    match statement {
      :equation(equation) => {
        @equations.add(1, copies, equation.place)
        if not equation.has_sum { continue }
        @add_sums(edit scope, copies, equation.left)
        @add_sums(edit scope, copies, equation.right)
      }
      :connect(_) => {}
      :repeat(Loop { range, body, does_vary, .. }) => {
        @add_loop(edit scope, copies, range, does_vary, (edit census, edit turn, count) => {
          census.add_statements(edit turn, count, body)
        })
      }
    }
  }
}

// Counts the equations and turns that are written in an instance's model.
fn Census.add_written(edit self, id: Size, copies: Int) {
  outline = @outline
  var scope = Scope { instance: id }
  @add_statements(edit scope, copies, outline.instances[id].template.statements)
}

// The bad range that an expansion would come to first.
fn Census.first_bad_range(self) -> Mistake? {
  by_instance = @bad_ranges.group_by(((id, _)) => id)
  for id in @outline.order {
    if by_instance.get(id) is some([(_, mistake), ..]) { return mistake }
  }

  none
}

// Finds which of an instance's own connectors some statements join. Each is given as a member's
// position, and an offset in its array.
fn find_joined(
  edit joined: Set<(Size, Int)>,
  outline: Tree,
  edit scope: Scope,
  statements: [Statement],
) {
  instance = outline.instances[scope.instance]
  for statement in statements {
    match statement {
      :equation(_) => {}
      :connect(ends) => for end in ends {
        [own] = end.segments else continue
        position = instance.template.positions[own.name.text]
        joined.add((position, outline.offset(scope, instance.slot(position), own)))
      }
      :repeat(Loop { range, body, joins_own_connector, .. }) => if joins_own_connector {
        outline.for_each_turn(edit scope, range, (edit turn) => {
          find_joined(edit joined, outline, edit turn, body)
        })
      }
    }
  }
}

// One side of a connector brings an equation for each flow, whether it's left open or however many
// others share its junction.
fn Census.add_side(edit self, connector: Instance, copies: Int) {
  flows = connector.template.members.count(member => member.content == :variable(:flow))
  @equations.add(flows, copies, connector.place)
}

// Every connector's outer side counts, and its inner side if its own model joins it.
fn Census.add_connections(edit self, id: Size, copies: Int) {
  outline = @outline
  instance = outline.instances[id]
  if instance.is_connector() { return @add_side(instance, copies) }

  var joined = Set<(Size, Int)>(), scope = Scope { instance: id }
  statements = instance.template.statements
  find_joined(edit joined, outline, edit scope, statements) catch Mistake(_) { return }
  for (position, _) in joined {
    :stand_in(connector) = instance.slot(position).elements else panic("an end is a connector")
    @add_side(outline.instances[connector], copies)
  }
}

// The library's names have to have been checked.
pub fn check(library: Library, model: Template) {
  (outline, copies_of) = count_elements(library, model)
  var census = Census { outline }
  for id, copies in copies_of { census.add_written(id, copies) }

  // A bad range leaves some turns uncounted, so nothing after this may take them.
  if census.first_bad_range() is some(mistake) { fail mistake }

  // These come last, since finding them takes whole loops, which are now known to end soon.
  for id, copies in copies_of { census.add_connections(id, copies) }
}
