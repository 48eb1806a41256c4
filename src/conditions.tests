// Draws equations that are full of conditions, and rewrites each without an `if`, by the rules in
// README.md. The checker has to say the same of both.
import big { Integer }
import random { Rng }
import ./flat
import ./samples { brief, check_text, library_of }

// An operand is put in parentheses only if its own level is below `operand_level`.
table Kind   | pattern: Str                 | level: Int | operand_level: Int {
  zero       | "0"                          | 6          | 0
  one        | "1"                          | 6          | 0
  counter    | "k"                          | 6          | 0
  switch     | "m"                          | 6          | 0
  decimal    | "1.0"                        | 6          | 0
  tenth      | "0.1"                        | 6          | 0
  half       | "5e-1"                       | 6          | 0
  ratio      | "r"                          | 6          | 0
  held       | ""                           | 6          | 0
  unset      | "free"                       | 6          | 0
  time       | "time"                       | 6          | 0
  setting    | "c[#].n"                     | 6          | 0
  value      | "x[#]"                       | 6          | 0
  derivative | "der(x[#])"                  | 6          | 0
  sum        | "sum(x[j] * # for j in 1:#)" | 6          | 6
  plus       | "# + #"                      | 5          | 6
  minus      | "# - #"                      | 5          | 6
  times      | "# * #"                      | 5          | 6
  over       | "# / #"                      | 5          | 6
  power      | "# ^ #"                      | 5          | 6
  negative   | "-#"                         | 5          | 6
  least      | "min(#, #)"                  | 6          | 0
  most       | "max(#, #)"                  | 6          | 0
  magnitude  | "abs(#)"                     | 6          | 0
  quotient   | "div(#, #)"                  | 6          | 0
  less       | "# < #"                      | 4          | 5
  at_most    | "# <= #"                     | 4          | 5
  greater    | "# > #"                      | 4          | 5
  at_least   | "# >= #"                     | 4          | 5
  equal      | "# == #"                     | 4          | 5
  unequal    | "# != #"                     | 4          | 5
  chain      | "# <= # <= #"                | 4          | 5
  inverse    | "not #"                      | 3          | 3
  both       | "# and #"                    | 2          | 2
  either     | "# or #"                     | 1          | 1
  choice     | "if # then # else #"         | 0          | 0
  call       | "all_of(#, #, #)"            | 6          | 0
}

// A `held` node is a parameter called `name`, whose value is its operand.
data Node { kind: Kind, operands: List<Node> = [], name: Text = "" }

fn Node.declarations(self) -> Text {
  inner = @operands.map(operand => operand.declarations()).join("")
  if @kind == :held { "{inner}parameter {@name} = {@operands[0].text()}; " } else { inner }
}

fn Node.sum_count(self) -> Int {
  @operands.sum(operand => operand.sum_count()) + if @kind == :sum { 1 } else { 0 }
}

fn Node.text(self) -> Text {
  if @kind == :held { return @name }

  // A sum can't have the same counter as one inside it.
  pattern = @kind.pattern.replace("j", "j{@sum_count()}")
  var text = ""
  for at, piece in pattern.split('#').list() {
    text.add(piece)
    operand = @operands.get(at) else continue
    is_loose = operand.kind.level < @kind.operand_level
    text.add(if is_loose { "({operand.text()})" } else { operand.text() })
  }

  text
}

table Role  | leaves: [Kind]                       | kinds: [Kind] {
  index     | [:one, :counter, :switch]            | [:one, :one, :counter, :counter, :counter, :switch, :plus, :minus, :setting, :choice]
  exponent  | [:zero, :counter, :switch, :decimal] | [:counter, :switch, :negative]
  number    | [:zero, :one, :counter, :switch, :decimal, :unset, :time] | [:zero, :one, :counter, :counter, :switch, :setting, :value, :value, :plus, :choice, :either, :held]
  exact     | [:zero, :one, :counter, :switch, :decimal, :tenth, :half, :ratio] | [:counter, :half, :ratio, :plus, :minus, :times, :over, :over, :power, :negative, :least, :most, :magnitude, :quotient, :choice, :held]
  condition | [:zero, :one, :counter, :unset]      | [:less, :at_most, :greater, :at_least, :equal, :unequal, :chain, :inverse, :inverse, :both, :both, :both, :either, :either, :either, :choice, :minus, :value, :held]
  term      | [:one]                               | [:value, :value, :derivative, :sum, :plus, :choice, :choice, :choice, :both]
}

// What can't be named in each place, even where it's passed over.
table Context | barred: [Kind] {
  equation    | []
  index       | [:value, :time]
  declaration | [:value, :time, :counter, :setting]
}

fn Node.is_allowed_in(self, context: Context) -> Bool {
  not context.barred.has(@kind) and @operands.all(operand => operand.is_allowed_in(context))
}

fn draw(edit rng: Rng, role: Role, depth: Int, context: Context = :equation) -> Node {
  kinds = if depth == 0 { role.leaves } else { role.kinds }
  kind = rng.choice(kinds.filter(each => not context.barred.has(each)))
    else panic("there's something to choose")
  operand_role: Role = match role {
    :index | :exponent | :exact => role
    else => if rng.chance(0.5) { :number } else { :exact }
  }

  roles: List<Role> = match kind {
    :setting | :value | :derivative => [:index]
    :sum => [:term, :index]
    :choice => [:condition, role, role]
    :inverse => [:condition]
    :both | :either => [:condition, :condition]
    :plus => [role, role]
    :power => [role, :exponent]
    :held => [if rng.chance(0.5) { :condition } else { :exact }]
    else => List.filled(kind.pattern.count("#"), operand_role)
  }

  operands = roles.map(inner => {
    inner_depth = if inner == :index and rng.chance(0.6) { 0 } else { depth - 1 }
    inner_context: Context = if kind == :held {
      :declaration
    } else if inner == :index {
      :index
    } else {
      context
    }

    draw(edit rng, inner, inner_depth, inner_context)
  })

  Node { kind, operands, name: if kind == :held { "p{rng.below(1 << 50)}" } else { "" } }
}

// An exact number. Its `bottom` is positive.
data Value { top: Integer, bottom: Integer, is_whole: Bool }

fn whole(number: Int) -> Value { Value { ..fraction(number, 1), is_whole: true } }

fn fraction(top: Int, bottom: Int) -> Value {
  Value { top: Integer.from_int(top), bottom: Integer.from_int(bottom), is_whole: false }
}

fn floor_of(top: Integer, bottom: Integer) -> Integer? { top.div_rem_floor(bottom)?.quotient }

// This is none for a division by zero, or a number that's too large to hold.
fn value_of(top: Integer, bottom: Integer, are_operands_whole: Bool) -> Value? {
  common = top.magnitude.gcd(bottom.magnitude).to_integer().mul_int(bottom.sign())
  low_top = try floor_of(top, common)?.to_int()
  low_bottom = try floor_of(bottom, common)?.to_int()
  Value { ..fraction(low_top, low_bottom), is_whole: are_operands_whole and low_bottom == 1 }
}

fn Value.versus(self, other: Value) -> Int {
  @top.mul(other.bottom).compare(other.top.mul(@bottom))
}

fn combine(a: Value, kind: Kind, b: Value) -> Value? {
  are_whole = a.is_whole and b.is_whole
  (left, right, bottom) = (a.top.mul(b.bottom), b.top.mul(a.bottom), a.bottom.mul(b.bottom))
  match kind {
    :plus => value_of(left.add(right), bottom, are_whole)
    :minus => value_of(left.sub(right), bottom, are_whole)
    :times => value_of(a.top.mul(b.top), bottom, are_whole)
    :over => value_of(left, right, are_whole)
    :least => value_of(if a.versus(b) < 0 { left } else { right }, bottom, are_whole)
    :most => value_of(if a.versus(b) > 0 { left } else { right }, bottom, are_whole)
    :quotient if are_whole => whole(try floor_of(a.top, b.top)?.to_int())
    :power if b.is_whole => {
      count = (try b.top.to_int()).abs()
      (up, down) = (a.top.pow(count), a.bottom.pow(count))
      if b.top.negative { value_of(down, up, false) } else { value_of(up, down, are_whole) }
    }
    else => none
  }
}

fn Node.value(self, k: Int) -> Value? {
  match (@kind, @operands.map(operand => operand.value(k))) {
    (:zero, _) => whole(0)
    (:one, _) => whole(1)
    (:counter, _) => whole(k)
    (:switch, _) => whole(2)
    (:decimal, _) => fraction(1, 1)
    (:tenth, _) => fraction(1, 10)
    (:half, _) => fraction(1, 2)
    (:ratio, _) => fraction(3, 2)
    (:setting, [some(index)]) if index == whole(1) or index == whole(2) => whole(3)
    (:held, [some(a)]) => a
    (:held, _) => whole(if try @operands[0].truth(k) { 1 } else { 0 })
    (:negative, [some(a)]) => combine(whole(0), :minus, a)
    (:magnitude, [some(a)]) => value_of(a.top.abs(), a.bottom, a.is_whole)
    (:choice, [_, a, b]) => if try @operands[0].truth(k) { a } else { b }
    (_, [some(a), some(b)]) => combine(a, @kind, b)
    else => none
  }
}

fn Node.truth(self, k: Int) -> Bool? {
  match (@kind, @operands.map(operand => operand.truth(k))) {
    (:inverse, [some(a)]) => return not a
    (:both, [some(false), _] | [_, some(false)]) => return false
    (:either, [some(true), _] | [_, some(true)]) => return true
    (:both, [some(a), some(b)]) => return a and b
    (:either, [some(a), some(b)]) => return a or b
    (:choice, [some(condition), a, b]) => return if condition { a } else { b }
    else => {}
  }

  match (@kind, @operands.map(operand => operand.value(k))) {
    (:less, [some(a), some(b)]) => a.versus(b) < 0
    (:at_most, [some(a), some(b)]) => a.versus(b) <= 0
    (:greater, [some(a), some(b)]) => a.versus(b) > 0
    (:at_least, [some(a), some(b)]) => a.versus(b) >= 0
    (:equal, [some(a), some(b)]) => a.versus(b) == 0
    (:unequal, [some(a), some(b)]) => a.versus(b) != 0
    else => not (try @value(k)).top.is_zero()
  }
}

// A settled `if` becomes its chosen branch, and any other a call that mentions all three of its
// operands. A settled `and` or `or` in a condition becomes a number.
fn Node.without_ifs(self, k: Int, is_in_condition: Bool = false) -> Node {
  if @kind == :held { return self }
  if @kind == :choice {
    if @operands[0].truth(k) is some(is_met) {
      return @operands[if is_met { 1 } else { 2 }].without_ifs(k, is_in_condition)
    }

    branches = @operands[1..].map(branch => branch.without_ifs(k, is_in_condition))
    return Node { kind: :call, operands: [@operands[0].without_ifs(k, true)] + branches }
  }

  if is_in_condition and @kind is :both | :either and @truth(k) is not none {
    return Node { kind: :decimal }
  }

  Node { kind: @kind, operands: @operands.map(each => each.without_ifs(k, is_in_condition)) }
}

// What each equation mentions, the unknowns, and the brief report, or none if the model is refused.
fn findings(statements: Str) -> List<Text>? {
  text = """
    function all_of(a, b, c);
    model Part \{ parameter n = 1; }
    model M \{ parameter m = 2, r = 1.50, free; Part c[2](n = 3); unknown x[3]; {statements} }
    """
  library = library_of(text)
  model = flat.flatten(library, none) catch _ { return none }
  system = model.incidence()
  rows = List.filled_by(system.rows.size, at => "{model.equations[at].counters} {system.rows[at]}")
  unknowns = List.filled_by(system.column_count, column => model.unknown_name(column))
  outcome = check_text(text, brief)
  rows.sorted() + unknowns + outcome.report.lines().map(line => copy line).sorted()
}

fn draw_term(seed: Int) -> Node {
  var rng = random.new(seed)
  draw(edit rng, :term, rng.between(3, 5))
}

fn as_written(term: Node) -> Text { "{term.declarations()}for k in 1:3 \{ 0 = {term.text()}; }" }

fn rewritten(term: Node) -> Text {
  turns = [1, 2, 3].map(k => "for k in {k}:{k} \{ 0 = {term.without_ifs(k).text()}; }")
  term.declarations() + turns.join(" ")
}

test "a model is judged as if each settled `if` were its chosen branch" (seed: Int) {
  var rng = random.new(seed)
  for _ in 0..20 {
    term = draw_term(rng.below(1 << 50))
    expect (term.text(), findings(as_written(term))) == (term.text(), findings(rewritten(term)))
  }
}

test "any `if` can be a chain that's longer than nesting may be" (seed: Int) {
  term = draw_term(seed)
  lengthened = as_written(term).replace("if ", "if 1 < 0.5 then 0 else ".repeat(510) + "if ")
  expect (term.text(), findings(lengthened)) == (term.text(), findings(rewritten(term)))
}

// What the first of these statements' equations mentions when `k` is 3, unless they're refused.
fn first_row(node: Node, statements: Str) -> Text? {
  findings("{node.declarations()}for k in 3:3 \{ {statements} }")?.first()
}

// A wrong value seldom changes a drawn comparison, so this compares each with the right one.
test "a number has its exact value, and is whole just if it should be" (seed: Int) {
  var rng = random.new(seed)
  for _ in 0..20 {
    node = draw(edit rng, :exact, rng.between(1, 4))
    value = node.value(3)
    right = if value is some(known) { "{known.top} / {known.bottom}" } else { "0" }
    choice = "0 = if ({node.text()}) == {right} then x[1] else x[2];"
    unsettled = "0 = all_of({node.without_ifs(3, true).text()}, x[1], x[2]);"
    chosen = if value is none { unsettled } else { "0 = x[1];" }
    expect (choice, first_row(node, choice)) == (choice, first_row(node, chosen))

    range = "for j in 0:0 * ({node.text()}) \{ 0 = 0; }"
    expect (range, first_row(node, range) is not none)
      == (range, value?.is_whole == true and node.is_allowed_in(:index))
  }
}

// If they didn't, the tests above could pass and show little.
test "drawn terms are accepted and refused, with settled and unsettled conditions" {
  terms = List.filled_by(200, draw_term).filter(term => term.text().contains("if "))
  accepted = terms.map(rewritten).filter(text => findings(text) is not none)
  expect accepted.size >= 50 and terms.size - accepted.size >= 10
  expect accepted.count(text => text.contains("all_of")) >= 20
  expect accepted.count(text => not text.contains("all_of")) >= 20
}
