import ./census
import ./mistakes { mistake_of }
import ./names
import ./samples { library_of }

const parts = """
  connector Pin \{ potential v; flow i; }
  model Row \{ parameter n = 1, twice = 2 * n; unknown x[twice]; }
  model Span \{ parameter n; for i in 1:3 \{ for k in 1:n / i \{} } } model Spans \{ Span s(n = 1); }
  model Cell \{ Pin p; unknown soc; }
  """

// The variables of a model with this body.
fn variables(body: Str) -> Text {
  library = library_of("model A \{\n{body} }\n{parts}")
  names.check(library)
  census.check(library, library.root("A"))
  expand(library, library.root("A")).variables.map(variable => variable.name).join(" ")
}

test variables {
  `unknown b, a; input c; parameter R = 0.5, C;` => "a b c"
  `unknown T[2, 3];`                             => "T[1,1] T[1,2] T[1,3] T[2,1] T[2,2] T[2,3]"
  `unknown T[3, 0]; Cell cell[0];`               => ""
  `unknown T[2 ^ 62, 2 ^ 62, 0];`                => ""
  `Cell c[2]; unknown z;`                        => "z c[1].soc c[1].p.i c[1].p.v c[2].soc c[2].p.i c[2].p.v"
  `unknown x[if 1 < 2 then 1 else 2];`           => "x[1]"
  `Row r(twice = if m then 1 / 0 else 1); parameter m = 0;` => "r.x[1]"
  `unknown x[if 1 < 2.5 then 1 else 2];`         => "x[1]"
  `Row r;`                                       => "r.x[1] r.x[2]"
  `Row r(n = m); parameter m = mod(-4, 3);`      => "r.x[1] r.x[2] r.x[3] r.x[4]"
  `Row r[2](twice = n); parameter n = 3 - 8 / 2 ^ 2;` => "r[1].x[1] r[2].x[1]"
}

fn mistake_in(body: Str) -> Text {
  mistake_of(() => { _ = variables(body) })
}

test mistake_in {
  `unknown x[if 1 < pi then 1 else 2];` => "2:11 this can't be worked out as a whole number"
  `unknown x[1 < 2];`                   => "2:11 this can't be worked out as a whole number"
  `unknown x[2 ^ 20, 2 ^ 20];`          => "2:9 this makes the model too large, with over 5,000,000 variables, connectors and components"
  `unknown x[-1];`                      => "2:11 an array can't have -1 elements"
  `unknown x[n]; parameter n;`          => "2:11 this can't be worked out as a whole number"
  `unknown x[3 / 2];`                   => "2:11 this can't be worked out as a whole number"
  `Span z(n = 0.5); Spans a[2];`        => "5:53 this can't be worked out as a whole number, in a[1].s, when i = 2"
  `Row r(n = 1.5);`                     => "4:55 this can't be worked out as a whole number, in r"
}
