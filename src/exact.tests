// Numbers at the edges of what can be held. conditions.tests draws ordinary ones.
import ./samples { library_of }
import ./tree

// The value that a parameter gets from this text, as a whole number or a fraction.
fn value_of(text: Str) -> Text {
  library = library_of("model A \{ parameter p = {text}; }")
  :constant(some(number)) =
    tree.expand(library, library.root(none)).instances[0].slot(0).elements else return "unsettled"
  match number {
    :whole(value) => "{value}"
    :fraction(numerator, denominator) => "{numerator}/{denominator}"
  }
}

test value_of {
  "007"                      => "7"
  "3.0"                      => "3/1"
  "3."                       => "3/1"
  ".50"                      => "1/2"
  "1200E-2"                  => "12/1"
  "0.012e+4"                 => "120/1"
  "0e99999999999999999999"   => "0/1"
  "2.50000000000000000000000000000000000000000000000000" => "5/2"
  "3.9699999999999998"       => "19849999999999999/5000000000000000"
  "5e-19"                    => "1/2000000000000000000"
  "1e-19"                    => "unsettled"
  "9e18"                     => "9000000000000000000/1"
  "1e19"                     => "unsettled"
  "9223372036854775808"      => "unsettled"
  "1e9223372036854775807"    => "unsettled"
  "0.1e-9223372036854775808" => "unsettled"
  "1e-99999999999999999999"  => "unsettled"

  "6 / -3"                   => "-2"
  "6 / -4"                   => "-3/2"
  "7 / 2 * 2"                => "7/1"
  "1 / 0"                    => "unsettled"
  "0 * (1 / 0.0)"            => "unsettled"
  "2^62 / 3 * (3 / 2^61)"    => "2/1"
  "1 / 2^62 + 1 / 2^62"      => "1/2305843009213693952"
  "1 / 2^62 / 2"             => "unsettled"
  "2^62 + 2^62 - 1"          => "unsettled"
  "abs(-2^62 * 2.0)"         => "unsettled"

  "(-2 / 3) ^ -3"            => "-27/8"
  "0.0 ^ 0"                  => "1/1"
  "1 ^ -1"                   => "1/1"
  "0 ^ -1"                   => "unsettled"
  "(-1) ^ (-2^62 * 2)"       => "1/1"
  "0.5 ^ 10^18"              => "unsettled"
  "4 ^ 0.5"                  => "unsettled"
  "4 ^ 2.0"                  => "unsettled"

  "max(3, 0.5)"              => "3/1"
  "div(3.0, 2)"              => "unsettled"
  "mod(3, 2.0)"              => "unsettled"
  "sqrt(4.0)"                => "unsettled"

  "0.1 + 0.2 == 0.3"         => "1"
  "(2^62 - 1) / 2^62 > (2^62 - 2) / (2^62 - 1)" => "1"
  "not 0.5"                  => "0"
  "pi > 3 or 0.5"            => "1"
  "if 0.0 then 2 else 1 < 2" => "1"
  "pi > 3"                   => "unsettled"
  "0 < 1 < 2"                => "unsettled"
  "(1 < 2) + 1"              => "unsettled"
}

// The result of a step on whole numbers, if it's whole too.
fn whole_apply(left: Int, operator: Operator, right: Int) -> Int? {
  apply(:whole(left), operator, :whole(right))?.as_whole()
}

test whole_apply {
  6, :divide, -3               => -2
  7, :divide, 2                => none
  1, :divide, 0                => none
  Int.min_value(), :divide, -1 => none
  2, :power, 10                => 1024
  2, :power, -1                => none
  10, :power, 23               => none
  Int.max_value(), :add, 1     => none
}

fn whole_call(function: BuiltIn, arguments: [Int]) -> Int? {
  call(function, arguments.map(argument => Number.whole(argument)))?.as_whole()
}

test whole_call {
  :div, [1, 0]            => none
  :div, [-7, 2]           => -4
  :mod, [-1, 4]           => 3
  :mod, [1, 0]            => none
  :abs, [-3]              => 3
  :abs, [Int.min_value()] => none
  :min, [2, 3]            => 2
  :max, [2, 3]            => 3
  :sqrt, [4]              => none
}
