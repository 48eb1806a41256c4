// The source as the author wrote it, before any name is looked up.
import ./source { Place }

pub data Name { text: Text, place: Place }

// An expression keeps just enough to tell what it mentions, and to work out whole numbers.
pub data Expr { form: Form, operands: List<Expr> = [], place: Place }

pub type Form =
  | number(Int?)  // its value, if it's written as a whole number that fits
  | reference(Reference)
  | derivative(Reference)
  | call(Text)
  | negation
  | arithmetic(List<Operator>)  // applied from the left, with one between each two operands
  | logic                       // a comparison, `and`, `or`, `not` or `if`
  | sum(Range)

pub table Operator | symbol: Str {
  add              | "+"
  subtract         | "-"
  multiply         | "*"
  divide           | "/"
  power            | "^"
}

// A path such as `cell[k + 1].p.v`.
pub data Reference { segments: List<Segment> } where not segments.is_empty()
pub data Segment { name: Name, indexes: List<Expr> }

// `k in 1:n`, which includes both ends.
pub data Range { counter: Name, first: Expr, last: Expr }

pub fn Reference.place(self) -> Place { @segments[0].name.place }
