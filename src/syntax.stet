// The source as the author wrote it, before any name is looked up.
import ./exact { Number }
import ./source { Place }

pub data Name { text: Text, place: Place }

pub type Kind =
  | model
  | connector
  | function(arity: Size)  // a curve or a table, whose body doesn't affect the structure

pub data Definition {
  kind: Kind,
  name: Name,
  members: List<Member> = [],
  statements: List<Statement> = [],
}

// `sizes` is empty unless the member is an array.
pub data Member { name: Name, sizes: List<Expr> = [], content: Content }

pub type Content =
  | parameter(Expr?)
  | variable(Role)
  | instance(Name, List<Setting>)  // of a model or a connector

pub type Role = unknown | input | potential | flow

// Overrides a component's parameter, as `R = 2` does in `Resistor load(R = 2)`.
pub data Setting { parameter: Name, value: Expr }

pub type Statement = equation(Equation) | connect(List<Reference>) | repeat(Loop)

pub data Loop {
  range: Range,
  body: List<Statement>,
  does_vary: Bool,  // whether the counter could change how many turns and equations the body has
  joins_own_connector: Bool,  // whether a `connect` in the body names one of its model's own
}

// `text` has no comments, and a single space for each gap.
pub data Equation { label: Text?, text: Text, left: Expr, right: Expr, has_sum: Bool, place: Place }

// An expression keeps just enough to tell what it mentions, and to work out exact numbers and
// conditions.
pub data Expr { form: Form, operands: List<Expr> = [], place: Place }

pub type Form =
  | number(Number?)  // its value, unless that's too large to hold
  | reference(Reference)
  | derivative(Reference)
  | call(Text)
  | negation
  | arithmetic(List<Operator>)  // applied from the left, with one between each two operands
  | comparison(List<Relation>)  // with several relations, it's a chain such as `0 < k < 3`
  | inversion(Size)  // `not`, written this many times in a row
  | conjunction(is_in_condition: Bool)  // `and`, of two or more operands
  | disjunction(is_in_condition: Bool)  // `or`, likewise
  | choice  // an `if`, with a condition and a branch for each piece, and then its last `else`
  | sum(Range, does_vary: Bool)  // see `Loop`

pub table Operator | symbol: Str {
  add              | "+"
  subtract         | "-"
  multiply         | "*"
  divide           | "/"
  power            | "^"
}

pub table Relation | symbol: Str {
  less             | "<"
  at_most          | "<="
  greater          | ">"
  at_least         | ">="
  equal            | "=="
  unequal          | "!="
}

// A path such as `cell[k + 1].p.v`.
pub data Reference { segments: List<Segment> } where not segments.is_empty()
pub data Segment { name: Name, indexes: List<Expr> }

// `k in 1:n`, which includes both ends.
pub data Range { counter: Name, first: Expr, last: Expr }

pub fn Reference.place(self) -> Place { @segments[0].name.place }
