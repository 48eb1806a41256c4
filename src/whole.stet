// Arithmetic on whole numbers. A result is none if it isn't a whole number that fits in an Int.
import ./syntax { Operator }

pub fn apply(left: Int, operator: Operator, right: Int) -> Int? {
  match operator {
    :add => left.checked_add(right)
    :subtract => left.checked_sub(right)
    :multiply => left.checked_mul(right)
    :divide => {
      quotient = try left.checked_div(right)
      if left % right == 0 { quotient } else { none }
    }
    :power => if right < 0 { none } else { left.checked_pow(right) }
  }
}

// `div` rounds down, and `mod` has the sign of its divisor, so `mod(-1, n)` wraps around a ring.
pub fn call(function: Str, arguments: [Int]) -> Int? {
  match (function, arguments) {
    ("abs", [a]) => if a < 0 { Int(0).checked_sub(a) } else { a }
    ("min", [a, b]) => min(a, b)
    ("max", [a, b]) => max(a, b)
    ("div", [a, b]) => if a.checked_div(b) is none { none } else { a.floor_div(b) }
    ("mod", [a, b]) => if a.checked_div(b) is none { none } else { a.floor_mod(b) }
    else => none
  }
}

test apply {
  6, :divide, -3               => -2
  7, :divide, 2                => none
  1, :divide, 0                => none
  Int.min_value(), :divide, -1 => none
  2, :power, 10                => 1024
  2, :power, -1                => none
  10, :power, 23               => none
  Int.max_value(), :add, 1     => none
}

test call {
  "div", [1, 0]            => none
  "div", [-7, 2]           => -4
  "mod", [-1, 4]           => 3
  "mod", [1, 0]            => none
  "abs", [-3]              => 3
  "abs", [Int.min_value()] => none
  "min", [2, 3]            => 2
  "max", [2, 3]            => 3
  "sqrt", [4]              => none
}
