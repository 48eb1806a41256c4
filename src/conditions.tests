// Draws equations that are full of conditions, and rewrites each without an `if`, by the rules in
// README.md. The checker has to say the same of both.
import random { Rng }
import ./checker { File }
import ./flat
import ./library { Library }
import ./parser

// An operand is put in parentheses only if its own level is below `operand_level`.
table Kind   | pattern: Str                 | level: Int | operand_level: Int {
  zero       | "0"                          | 6          | 0
  one        | "1"                          | 6          | 0
  counter    | "k"                          | 6          | 0
  switch     | "m"                          | 6          | 0
  decimal    | "1.0"                        | 6          | 0
  unset      | "free"                       | 6          | 0
  time       | "time"                       | 6          | 0
  setting    | "c[#].n"                     | 6          | 0
  value      | "x[#]"                       | 6          | 0
  derivative | "der(x[#])"                  | 6          | 0
  sum        | "sum(x[j] * # for j in 1:#)" | 6          | 6
  plus       | "# + #"                      | 5          | 6
  minus      | "# - #"                      | 5          | 6
  less       | "# < #"                      | 4          | 5
  at_most    | "# <= #"                     | 4          | 5
  greater    | "# > #"                      | 4          | 5
  at_least   | "# >= #"                     | 4          | 5
  equal      | "# == #"                     | 4          | 5
  unequal    | "# != #"                     | 4          | 5
  chain      | "# <= # <= #"                | 4          | 5
  inverse    | "not #"                      | 3          | 3
  both       | "# and #"                    | 2          | 2
  either     | "# or #"                     | 1          | 1
  choice     | "if # then # else #"         | 0          | 0
  call       | "all_of(#, #, #)"            | 6          | 0
}

data Node { kind: Kind, operands: List<Node> = [] }

fn Node.sum_count(self) -> Int {
  @operands.sum(operand => operand.sum_count()) + if @kind == :sum { 1 } else { 0 }
}

fn Node.text(self) -> Text {
  // A sum can't have the same counter as one inside it.
  pattern = @kind.pattern.replace("j", "j{@sum_count()}")
  var text = ""
  for at, piece in pattern.split('#').list() {
    text.add(piece)
    operand = @operands.get(at) else continue
    is_loose = operand.kind.level < @kind.operand_level
    text.add(if is_loose { "({operand.text()})" } else { operand.text() })
  }

  text
}

// An index can't name a variable or `time`, even where that's passed over.
table Role  | leaves: [Kind]                  | kinds: [Kind] {
  index     | [:one, :counter, :switch]       | [:one, :one, :counter, :counter, :counter, :switch, :plus, :minus, :setting, :choice]
  number    | [:zero, :one, :counter, :switch, :decimal, :unset, :time] | [:zero, :one, :counter, :counter, :switch, :setting, :value, :value, :plus, :choice, :either]
  condition | [:zero, :one, :counter, :unset] | [:less, :at_most, :greater, :at_least, :equal, :unequal, :chain, :inverse, :inverse, :both, :both, :both, :either, :either, :either, :choice, :minus, :value]
  term      | [:one]                          | [:value, :value, :derivative, :sum, :plus, :choice, :choice, :choice, :both]
}

fn draw(edit rng: Rng, role: Role, depth: Int, is_in_index: Bool = false) -> Node {
  kinds = if depth == 0 { role.leaves } else { role.kinds }
  kind = rng.choice(kinds.filter(each => not is_in_index or each is not :value | :time))
    else panic("there's something to choose")
  roles: List<Role> = match kind {
    :setting | :value | :derivative => [:index]
    :sum => [:term, :index]
    :choice => [:condition, role, role]
    :inverse => [:condition]
    :both | :either => [:condition, :condition]
    :plus => [role, role]
    else => List.filled(kind.pattern.count("#"), if role == :index { role } else { :number })
  }

  operands = roles.map(inner => {
    inner_depth = if inner == :index and rng.chance(0.6) { 0 } else { depth - 1 }
    draw(edit rng, inner, inner_depth, is_in_index or inner == :index)
  })

  Node { kind, operands }
}

fn Node.whole(self, k: Int) -> Int? {
  match (@kind, @operands.map(operand => operand.whole(k))) {
    (:zero, _) => 0
    (:one, _) => 1
    (:counter, _) => k
    (:switch, _) => 2
    (:setting, [some(1..=2)]) => 3
    (:plus, [some(a), some(b)]) => a + b
    (:minus, [some(a), some(b)]) => a - b
    (:choice, [_, a, b]) => if try @operands[0].truth(k) { a } else { b }
    else => none
  }
}

fn Node.truth(self, k: Int) -> Bool? {
  match (@kind, @operands.map(operand => operand.truth(k))) {
    (:inverse, [some(a)]) => return not a
    (:both, [some(false), _] | [_, some(false)]) => return false
    (:either, [some(true), _] | [_, some(true)]) => return true
    (:both, [some(a), some(b)]) => return a and b
    (:either, [some(a), some(b)]) => return a or b
    (:choice, [some(condition), a, b]) => return if condition { a } else { b }
    else => {}
  }

  match (@kind, @operands.map(operand => operand.whole(k))) {
    (:less, [some(a), some(b)]) => a < b
    (:at_most, [some(a), some(b)]) => a <= b
    (:greater, [some(a), some(b)]) => a > b
    (:at_least, [some(a), some(b)]) => a >= b
    (:equal, [some(a), some(b)]) => a == b
    (:unequal, [some(a), some(b)]) => a != b
    else => (try @whole(k)) != 0
  }
}

// A settled `if` becomes its chosen branch, and any other a call that mentions all three of its
// operands. A settled `and` or `or` in a condition becomes a number.
fn Node.without_ifs(self, k: Int, is_in_condition: Bool = false) -> Node {
  if @kind == :choice {
    if @operands[0].truth(k) is some(is_met) {
      return @operands[if is_met { 1 } else { 2 }].without_ifs(k, is_in_condition)
    }

    branches = @operands[1..].map(branch => branch.without_ifs(k, is_in_condition))
    return Node { kind: :call, operands: [@operands[0].without_ifs(k, true)] + branches }
  }

  if is_in_condition and @kind is :both | :either and @truth(k) is not none {
    return Node { kind: :decimal }
  }

  Node { kind: @kind, operands: @operands.map(each => each.without_ifs(k, is_in_condition)) }
}

// What each equation mentions, the unknowns, and the brief report, or none if the model is refused.
fn findings(statements: Str) -> List<Text>? {
  text = """
    function all_of(a, b, c);
    model Part \{ parameter n = 1; }
    model M \{ parameter m = 2, free; Part c[2](n = 3); unknown x[3]; {statements} }
    """
  library = Library.new(parser.parse(0, text))
  model = flat.flatten(library, none) catch _ { return none }
  system = model.incidence()
  rows = List.filled_by(system.rows.size, at => "{model.equations[at].counters} {system.rows[at]}")
  unknowns = List.filled_by(system.column_count, column => model.unknown_name(column))
  outcome = checker.check([File { name: "m", bytes: text.bytes }], none, is_brief: true)
  rows.sorted() + unknowns + outcome.report.lines().map(line => copy line).sorted()
}

fn draw_term(seed: Int) -> Node {
  var rng = random.new(seed)
  draw(edit rng, :term, rng.between(3, 5))
}

fn as_written(term: Node) -> Text { "for k in 1:3 \{ 0 = {term.text()}; }" }

fn rewritten(term: Node) -> Text {
  [1, 2, 3].map(k => "for k in {k}:{k} \{ 0 = {term.without_ifs(k).text()}; }").join(" ")
}

test "a model is judged as if each settled `if` were its chosen branch" (seed: Int) {
  var rng = random.new(seed)
  for _ in 0..20 {
    term = draw_term(rng.below(1 << 50))
    expect (term.text(), findings(as_written(term))) == (term.text(), findings(rewritten(term)))
  }
}

// If they didn't, the test above could pass and show little.
test "drawn terms are accepted and refused, with settled and unsettled conditions" {
  terms = List.filled_by(200, draw_term).filter(term => term.text().contains("if "))
  accepted = terms.map(rewritten).filter(text => findings(text) is not none)
  expect accepted.size >= 50 and terms.size - accepted.size >= 10
  expect accepted.count(text => text.contains("all_of")) >= 20
  expect accepted.count(text => not text.contains("all_of")) >= 20
}
