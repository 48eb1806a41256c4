// Arithmetic with no rounding, for conditions and parameters. A result is none if it has a division
// by zero, or a numerator or a denominator that doesn't fit in an Int.
import ./syntax { BuiltIn, Operator, Relation }

type Denominator = Int where it > 0

// A number is whole only if whole numbers led to it at every step, so `3.0` and `7 / 2 * 2` are
// fractions. Those are in their lowest terms.
pub type Number = whole(Int) | fraction(Int, Denominator)

fn Number.numerator(self) -> Int {
  match self {
    :whole(number) | :fraction(number, _) => number
  }
}

fn Number.denominator(self) -> Denominator {
  if self is :fraction(_, denominator) { denominator } else { 1 }
}

pub fn Number.as_whole(self) -> Int? {
  if self is :whole(number) { number } else { none }
}

pub fn Number.is_zero(self) -> Bool { @numerator() == 0 }

// Whether a number is just this ratio.
spec fn Number.equals(self, numerator: Int, denominator: Int) -> Bool {
  denominator != 0 and @numerator() * denominator == numerator * @denominator()
}

// The prelude's `gcd` takes only Ints.
fn gcd(one: i128, other: i128) -> i128 {
  require one > 0, other >= 0
  claim result > 0 and one % result == 0 and other % result == 0

  if other == 0 { one } else { gcd(other, one % other) }
}

fn fraction(numerator: i128, denominator: i128) -> Number? {
  claim if result is some(number) { number.equals(numerator, denominator) }

  if denominator == 0 { return none }
  (top, bottom) = if denominator < 0 {
    (-numerator, -denominator)
  } else {
    (numerator, denominator)
  }

  common = gcd(bottom, top.abs())
  prove top == top / common * common and bottom == bottom / common * common
  :fraction(try Int.of(top / common), try Int.of(bottom / common))
}

// This divides as Ints, which is much quicker than finding a fraction's lowest terms.
inline fn whole_quotient(numerator: i128, denominator: i128) -> Int? {
  (top, bottom) = (try Int.of(numerator), try Int.of(denominator))
  quotient = try top.checked_div(bottom)
  if top % bottom == 0 { quotient } else { none }
}

// The result of a step, which is whole if its operands were and it has no fractional part.
inline fn step_result(numerator: i128, denominator: i128, are_operands_whole: Bool) -> Number? {
  claim if result is some(number) { number.equals(numerator, denominator) }

  if are_operands_whole and whole_quotient(numerator, denominator) is some(number) {
    return :whole(number)
  }

  fraction(numerator, denominator)
}

// Reads a number token, such as `12`, `0.5` or `2e-3`.
pub fn parse(text: Str) -> Number? {
  if text.to_int() is some(number) { return :whole(number) }
  lower = text.lower_ascii()
  (mantissa, exponent) = lower.cut('e')
  (before, after) = mantissa.cut('.')
  digits = "{before}{after else ""}"
  last = digits.bytes.find_last_where(digit => digit != '0') else return fraction(0, 1)

  // The number is `significant` times ten to the power of `scale`.
  significant = i128.parse(digits[..=last]) catch _ { return none }
  scale = try (try (exponent else "0").to_int()).checked_add(before.size - last - 1)
  var numerator = significant, denominator: i128 = 1
  for _ in 0..scale { numerator = try numerator.checked_mul(10) }
  for _ in scale..0 { denominator = try denominator.checked_mul(10) }
  fraction(numerator, denominator)
}

// A negative power is never whole, since it goes by way of a fraction.
fn power(base: Number, exponent: Int) -> Number? {
  if exponent < 0 {
    // One factor is kept apart, since the lowest Int can't be negated.
    inverse = try fraction(base.denominator(), base.numerator())
    return apply(try power(inverse, -(exponent + 1)), :multiply, inverse)
  }

  numerator = try base.numerator().checked_pow(exponent)
  step_result(numerator, try base.denominator().checked_pow(exponent), base is :whole(_))
}

inline fn combine(left: Number, operator: Operator, right: Number) -> Number? {
  (a, b) = (i128(left.numerator()), i128(left.denominator()))
  (c, d) = (i128(right.numerator()), i128(right.denominator()))
  are_whole = left is :whole(_) and right is :whole(_)
  match operator {
    :add => step_result(a * d + c * b, b * d, are_whole)
    :subtract => step_result(a * d - c * b, b * d, are_whole)
    :multiply => step_result(a * c, b * d, are_whole)
    :divide => step_result(a * d, b * c, are_whole)
    :power => power(left, try right.as_whole())
  }
}

pub inline fn apply(left: Number, operator: Operator, right: Number) -> Number? {
  // Nothing is rounded.
  claim if result is some(number) {
    (a, b, c, d) = (left.numerator(), left.denominator(), right.numerator(), right.denominator())
    match operator {
      :add => number.equals(a * d + c * b, b * d)
      :subtract => number.equals(a * d - c * b, b * d)
      :multiply => number.equals(a * c, b * d)
      :divide => number.equals(a * d, b * c)
      :power => true
    }
  }

  // Both calls do the same. The first is compiled for denominators of 1, so that indexes are quick.
  if (left, right) is (:whole(a), :whole(b)) { return combine(:whole(a), operator, :whole(b)) }
  combine(left, operator, right)
}

// `div` rounds down, and `mod` has the sign of its divisor, so `mod(-1, n)` wraps around a ring.
pub fn call(function: BuiltIn, arguments: [Number]) -> Number? {
  are_whole = arguments.all(argument => argument is :whole(_))
  match (function, arguments) {
    (:abs, [a]) => step_result(i128(a.numerator()).abs(), a.denominator(), are_whole)
    (:min | :max, [a, b]) => {
      chosen = if compare(a, :less, b) == (function == :min) { a } else { b }
      if are_whole { chosen } else { :fraction(chosen.numerator(), chosen.denominator()) }
    }
    (:div, [:whole(a), :whole(b)]) if a.checked_div(b) is not none => :whole(a.floor_div(b))
    (:mod, [:whole(a), :whole(b)]) if a.checked_div(b) is not none => :whole(a.floor_mod(b))
    else => none
  }
}

pub fn compare(left: Number, relation: Relation, right: Number) -> Bool {
  a = i128(left.numerator()) * right.denominator()
  b = i128(right.numerator()) * left.denominator()
  match relation {
    :less => a < b
    :at_most => a <= b
    :greater => a > b
    :at_least => a >= b
    :equal => a == b
    :unequal => a != b
  }
}
