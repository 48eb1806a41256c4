import ./mistakes { mistake_of }
import ./samples { library_of }

const parts = """
  function ocv(soc);
  connector Pin \{ potential v; flow i; }
  connector Heat \{ potential T; flow Q; }
  model Cell \{ parameter n = 1; Pin p; Heat h; }
  model Module \{ Cell cell; }
  """

// The mistake in a model with this body. Its place is counted from the body's start.
fn mistake_in(body: Str) -> Text {
  members = "parameter n = 2; unknown x, y[n]; Pin p; Cell c[n]; Module m;"
  text = "model A \{\n{body}\n{members} }{parts}"
  mistake_of(() => check(library_of(text))).trim_prefix("2:")
}

test mistake_in {
  `x = sqrt(tanh(atan2(x, 1)));`     => "no mistake"
  `x = ocv(c[1].p.v) * sin(pi * time) + der(y[m.cell.n]);` => "no mistake"
  `for k in 1:n { connect(p, c[k].p); y[k] = sum(y[j] for j in k:n); }` => "no mistake"
  `unknown time; der(time) = 1;`     => "no mistake"
  `z = 1;`                           => "1 `z` isn't declared in A"
  `for k in 1:0 { z = 1; }`          => "16 `z` isn't declared in A"
  `for k in 1:n {} x = k;`           => "21 `k` isn't declared in A"
  `m.time = 1;`                      => "3 `time` isn't declared in Module"
  `x.v = 1;`                         => "3 `x` has no members"
  `time.v = 1;`                      => "6 `time` has no members"
  `x[1] = 1;`                        => "1 `x` isn't an array"
  `y = 1;`                           => "1 `y` needs 1 index"
  `p = 1;`                           => "1 an equation can only use variables and parameters"
  `y[x] = 1;`                        => "3 an index or a range can only use parameters and loop counters"
  `y[der(x)] = 1;`                   => "3 an index or a range can only use parameters and loop counters"
  `y[sum(k for k in 1:2)] = 1;`      => "3 `sum` can't be used in a declaration, an index or a range"
  `der(n) = 1;`                      => "1 `der` needs a variable"
  `dr(x) = 1;`                       => "1 there's no function named `dr`"
  `x = ocv(1, 2);`                   => "5 `ocv` takes 1 argument"
  `for x in 1:2 {}`                  => "5 `x` is in use, so it can't be a counter"
  `for k in 1:2 { for k in 1:2 {} }` => "20 `k` is in use, so it can't be a counter"
  `connect(p, m);`                   => "12 this isn't a connector"
  `connect(p, c[1].h);`              => "12 Heat can't be connected to Pin"
  `connect(p, m.cell.p);`            => "12 a model can only connect its own connectors and its components'"
  `Cell d(p = 1);`                   => "8 Cell has no parameter named `p`"
  `Cell d(n = 1, n = 2);`            => "15 `n` is set more than once"
}

// Otherwise an equation could depend on an unknown without mentioning it.
test "a parameter can't hide a variable" {
  body =
    each(`parameter q = x;`, `Cell d(n = 2 * x);`, `parameter q = time;`, `unknown z[m.cell.n];`)
  expect mistake_in(body).ends_with("a declaration can only use its model's own parameters")
}

test "a connector pairs its potentials with flows" {
  expect mistake_in(`} connector C { potential v; } model B {`)
    == "13 a connector needs as many potentials as flows"
  expect mistake_in(`} connector C { potential v[2]; flow i; } model B {`)
    .contains("can't hold an array")
}
