// A file's definitions as they're parsed, before any name of the author's is looked up.
//
// A field that's marked as *surveyed* isn't something that the author wrote. survey.stet works it
// out from the rest, and keeps it here so that the census needn't do so on every turn of a loop.
import ./exact { Number }
import ./source { Place }

pub data Name { text: Text, place: Place }

pub type Kind =
  | model
  | connector
  | function(arity: Size)  // a curve or a table, whose body doesn't affect the structure

pub data Definition {
  kind: Kind,
  name: Name,
  members: List<Member> = [],
  statements: List<Statement> = [],
}

// `sizes` is empty unless the member is an array.
pub data Member { name: Name, sizes: List<Expr> = [], content: Content }

pub type Content =
  | parameter(Expr?)
  | variable(Role)
  | instance(Name, List<Setting>)  // of a model or a connector

pub type Role = unknown | input | potential | flow

// Overrides a component's parameter, as `R = 2` does in `Resistor load(R = 2)`.
pub data Setting { parameter: Name, value: Expr }

pub type Statement = equation(Equation) | connect(List<Reference>) | repeat(Loop)

pub data Loop {
  range: Range,
  body: List<Statement>,
  // Surveyed: whether the counter could change how many turns and equations the body has.
  does_vary: Bool,
  // Surveyed: whether a `connect` in the body names one of its model's own connectors.
  joins_own_connector: Bool,
}

pub data Equation {
  label: Text?,
  text: Text,  // with no comments, and a single space for each gap
  left: Expr,
  right: Expr,
  place: Place,
  has_sum: Bool,  // surveyed
}

// An expression keeps just enough to tell what it mentions, and to work out exact numbers and
// conditions.
pub data Expr { form: Form, operands: List<Expr> = [], place: Place }

pub type Form =
  | number(Number?)  // its value, unless that's too large to hold
  | reference(Reference)
  | derivative(Reference)
  | call(Text)         // of a function that the author declares
  | built_in(BuiltIn)  // a call of one that's built in
  | negation
  | arithmetic(List<Operator>)  // applied from the left, with one between each two operands
  | comparison(List<Relation>)  // with several relations, it's a chain such as `0 < k < 3`
  | inversion(Size)  // `not`, written this many times in a row
  | conjunction(is_in_condition: Bool)  // `and`, of two or more operands
  | disjunction(is_in_condition: Bool)  // `or`, likewise
  | choice  // an `if`, whose operands are read by `pieces` and `last_branch`
  | sum(Range, does_vary: Bool)  // `does_vary` is surveyed, as a loop's is

// One `if … then …` in a chain of them.
pub data Piece { condition: read Expr, branch: read Expr }

// An `if`'s operands are a condition and a branch for each piece, and then its last `else`.
pub type Pieces { rest: [Expr] }

pub Pieces is Iterator {
  fn next(edit self) -> Piece? {
    [condition, branch, ..] = @rest else return none
    @rest = @rest[2..]
    Piece { condition, branch }
  }
}

pub fn Expr.pieces(self) -> Pieces {
  require @form is :choice

  Pieces { rest: @operands }
}

// The branch that's taken if no piece's condition holds.
pub fn Expr.last_branch(self) -> read Expr {
  require @form is :choice

  @operands[@operands.size - 1]
}

pub table Operator | symbol: Str {
  add              | "+"
  subtract         | "-"
  multiply         | "*"
  divide           | "/"
  power            | "^"
}

pub table Relation | symbol: Str {
  less             | "<"
  at_most          | "<="
  greater          | ">"
  at_least         | ">="
  equal            | "=="
  unequal          | "!="
}

pub table BuiltIn | arity: Size {
  abs             | 1
  sign            | 1
  sqrt            | 1
  exp             | 1
  log             | 1
  log10           | 1
  sin             | 1
  cos             | 1
  tan             | 1
  asin            | 1
  acos            | 1
  atan            | 1
  sinh            | 1
  cosh            | 1
  tanh            | 1
  asinh           | 1
  acosh           | 1
  atanh           | 1
  min             | 2
  max             | 2
  div             | 2
  mod             | 2
  atan2           | 2
}

// A path such as `cell[k + 1].p.v`.
pub data Reference { segments: List<Segment> } where not segments.is_empty()
pub data Segment { name: Name, indexes: List<Expr> }

// `k in 1:n`, which includes both ends.
pub data Range { counter: Name, first: Expr, last: Expr }

pub fn Reference.place(self) -> Place { @segments[0].name.place }
