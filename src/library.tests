import ./mistakes { mistake_of }
import ./samples { library_of }

test "members are sorted by name, and parameters by what they need" {
  library = library_of(`model A { unknown x; parameter a = 2 * c, c = b + b, b; }`)
  template = library.root(none)
  expect template.members.map(member => member.name.text) == ["a", "b", "c", "x"]
  expect template.parameter_order == [1, 2, 0]
}

test "the model to check is the one that no other uses, wherever it stands" {
  library =
    library_of(each(`model A { B b; } model B {}`, `model B {} connector C {} model A { B b; }`))
  expect library.root(none).name.text == "A"
  expect library.root("B").name.text == "B"
  expect mistake_of(() => { _ = library.root("C") }) == "there's no model named `C`"
}

fn mistake_in(text: Str) -> Text {
  mistake_of(() => { _ = library_of(text).root(none) })
}

test mistake_in {
  ""                                     => "there's no model to check"
  `model B {} model A {}`                => "choose a model with --model: A, B"
  `model A {} connector A {}`            => "1:22 `A` is declared more than once"
  `model A { unknown x; parameter x; }`  => "1:32 `x` is declared more than once"
  `model A { Pin p; }`                   => "1:11 there's no model or connector named `Pin`"
  `function f(x); model A { f g; }`      => "1:26 `f` is a function, and not a model or a connector"
  `function sin(x);`                     => "1:10 `sin` is built in, so it can't be defined"
  `model input {}`                       => "1:7 `input` is built in, so it can't be defined"
  `model A { A a; }`                     => "1:7 this model contains itself: A -> A"
  `model B { A a; } model A { B b; }`    => "1:24 this model contains itself: A -> B -> A"
  `model A { parameter a = -b, b = a; }` => "1:21 this parameter depends on itself: a -> b -> a"
}
