// What `--reduce` reports.
import ./checker { Options, Outcome }
import ./drafts { FlawCount }
import ./printed
import ./samples { brief, check_pack, check_text, reduced }
import ./spelling

test "a prescribed path is differentiated until it reaches the force" {
  model = """
    model Drive \{
      unknown x, v, F;
      path: x = sin(time);
      speed: der(x) = v;
      force: 2 * der(v) = F;
    }
    """
  report = """
    1. der(x, 2)  from  path: x = sin(time), differentiated 2 times  (m:3)
    2. der(v)     from  speed: der(x) = v, differentiated once  (m:4)
    3. F          from  force: 2 * der(v) = F  (m:5)

    Tie at v: 2 states, with 0 free initial values.
      States:
        v
        x

    Drive is structurally sound: 3 equations in 3 blocks. It needs 2 equations differentiated.

    """
  expect check_text(model, reduced) == Outcome { is_sound: true, report }
}

test "a pendulum needs three of its equations differentiated" {
  model = """
    model Pendulum \{
      unknown x, y, vx, vy, F;
      der(x) = vx;
      der(y) = vy;
      der(vx) = -F * x;
      der(vy) = -F * y - 9.81;
      x^2 + y^2 = 1;
    }
    """
  report = """
    Tie at vx: 4 states, with 2 free initial values.

    Pendulum is structurally sound: 5 equations in 1 block. The largest has 5 equations. It needs 3 equations differentiated.

    """
  options = Options { ..reduced, is_brief: true }
  expect check_text(model, options) == Outcome { is_sound: true, report }
}

test "a component's input is differentiated, but not the model's own, or a branch that's passed over" {
  model = """
    model Mass \{
      input T;
      unknown Q;
      heat: Q = 900 * der(T);
    }
    model Rig \{
      input target;
      Mass mass;
      for k in 1:1 \{ hold: mass.T = if k == 1 then target else der(mass.Q); }
    }
    """
  report = """
    1. der(mass.T)  from  hold: mass.T = if k == 1 then target else der(mass.Q), for k = 1, differentiated once  (m:9)
    2. mass.Q       from  mass.heat: Q = 900 * der(T)  (m:4)

    Tie at mass.T: 1 state, with 0 free initial values.
      States:
        mass.T

    Rig is structurally sound: 2 equations in 2 blocks. It needs 1 equation differentiated.

    """
  expect check_text(model, reduced) == Outcome { is_sound: true, report }
}

test "each link of a chain is differentiated once less than the last" {
  model = """
    model Servo \{
      unknown x[3], u;
      for k in 1:3 \{ link: der(x[k]) = if k < 3 then x[k + 1] else u; }
      path: x[1] = time^3;
    }
    """
  report = """
    1. der(x[1], 3)  from  path: x[1] = time^3, differentiated 3 times  (m:4)
    2. der(x[2], 2)  from  link: der(x[k]) = if k < 3 then x[k + 1] else u, for k = 1, differentiated 2 times  (m:3)
    3. der(x[3])     from  link: der(x[k]) = if k < 3 then x[k + 1] else u, for k = 2, differentiated once  (m:3)
    4. u             from  link: der(x[k]) = if k < 3 then x[k + 1] else u, for k = 3  (m:3)

    Tie at x[1]: 3 states, with 0 free initial values.
      States:
        x[1]
        x[2]
        x[3]

    Servo is structurally sound: 4 equations in 4 blocks. It needs 3 equations differentiated.

    """
  expect check_text(model, reduced) == Outcome { is_sound: true, report }
}

test "a real fault is shown in plain names, without the tied states" {
  model = """
    model Rig \{
      unknown a, b, q, x, w, z;
      der(a) = q;
      der(b) = -q;
      a = b;
      first: der(x) = 1;
      second: x = time;
      lag: der(z) = w;
    }
    """
  report = """
    Overdetermined: 2 equations for 1 unknown, 1 too many.
      Unknowns:
        x
      Equations:
        first: der(x) = 1  (m:6)
        second: x = time  (m:7)

    Underdetermined: 1 equation for 2 unknowns, 1 too few.
      Unknowns:
        w
        z
      Equations:
        lag: der(z) = w  (m:8)

    Rig can't be solved: it has 6 equations for 6 unknowns, with 1 overdetermined part and 1 underdetermined part.

    """
  expect check_text(model, reduced) == Outcome { is_sound: false, report }
}

test "a sound model needs nothing differentiated" {
  model = """
    model Cell \{
      unknown soc, i;
      charge: der(soc) = i;
      load: i = 2 * soc;
    }
    """
  report = """
    1. i         from  load: i = 2 * soc  (m:4)
    2. der(soc)  from  charge: der(soc) = i  (m:3)

    Cell is structurally sound: 2 equations in 2 blocks.

    """
  expect check_text(model, reduced) == Outcome { is_sound: true, report }
}

test "cells that share a heat port make one tie for each group, in the order of their names" {
  model = """
    connector Heat \{ potential T; flow Q; }
    model Cell \{
      Heat h;
      unknown T, soc;
      der(soc) = -1;
      900 * der(T) = h.Q + soc;
      h.T = T;
    }
    model Group \{
      parameter n = 2;
      Heat h;
      Cell c[n];
      for k in 1:n \{ connect(h, c[k].h); }
    }
    model Pack \{ Group b(n = 100000), a; }
    """
  report = """
    Tie at a.c[1].T: 2 states, with 1 free initial value.

    Tie at b.c[1].T: 100,000 states, with 1 free initial value.

    Pack is structurally sound: 400,012 equations in 100,006 blocks. The largest has 300,001 equations. It needs 200,004 equations differentiated.

    """
  options = Options { ..reduced, is_brief: true }
  expect check_text(model, options) == Outcome { is_sound: true, report }
}

// The first line of each tie, in a model with this body.
fn ties_in(body: Str) -> Text {
  lines = check_text("model A \{ {body} }", reduced).report.lines()
  lines.filter_map(line => line.strip_prefix("Tie at ")).join(" ")
}

test ties_in {
  // Neither the model's own input nor an equation that isn't differentiated joins two ties.
  `input u; unknown x, y, v, w; x = u; y = u; der(x) = v + w; der(y) = v - w;` => "x: 1 state, with 0 free initial values. y: 1 state, with 0 free initial values."
  // The first equation and the first variable are both in the second tie.
  `unknown a, y, z, v, w; a = z; a = time; y = time; der(y) = v; der(z) = w;`  => "y: 1 state, with 0 free initial values. z: 1 state, with 0 free initial values."
  // Every equation has `a` under `der`, and none has its value.
  `unknown a, x, v; der(a) = time; x = der(a); der(x) = v;`                    => "a: 2 states, with 1 free initial value."
}

test "a count has commas, and an order doesn't" {
  model = `model A { unknown x[1001]; for k in 1:1000 { der(x[k]) = x[k + 1]; } x[1] = time; }`
  report = check_text(model, reduced).report
  expect report.starts_with(
    "   1. der(x[1], 1000)   from  x[1] = time, differentiated 1,000 times  (m:1)\n"
  )
}

test "a model that's sound as it is gets the same report" (seed: Int, is_brief: Bool) {
  files = spelling.draft(seed, 0)
  usual = check_pack(files, Options { is_brief })
  if usual.is_sound {
    expect check_pack(files, Options { is_brief, may_reduce: true }) == usual
  }
}

test "--reduce is suggested just where it makes a faulty model sound" (
  seed: Int,
  flaw_count: FlawCount,
) {
  files = spelling.draft(seed, flaw_count, is_tied: true)
  usual = check_pack(files, brief)
  is_reducible = check_pack(files, Options { is_brief: true, may_reduce: true }).is_sound
  expect usual.report.contains("\nTry --reduce.\n") == (is_reducible and not usual.is_sound)
}

test "reordering the source changes only the places in a reduced report" (seed: Int, order: Int) {
  one = check_pack(spelling.draft(seed, 0, is_tied: true), reduced).report
  other = check_pack(spelling.draft(seed, 0, is_tied: true, order: order), reduced).report
  expect printed.without_places(one) == printed.without_places(other)
}

test "a brief report keeps each tie's first line and its blank line" (seed: Int) {
  files = spelling.draft(seed, 0, is_tied: true)
  full = check_pack(files, reduced).report
  if not full.contains(" is structurally sound: ") { return }
  after_blocks = full.cut_text("\n\n").1 else panic("a blank line follows the blocks")
  expect check_pack(files, Options { ..reduced, is_brief: true }).report.lines()
    == after_blocks.lines().filter(line => not line.starts_with("  "))
}

// If they didn't, the tests that use them could pass and show little.
test "tied drafts get every kind of reduced report" {
  reports = List.filled_by(
    40,
    seed => check_pack(spelling.draft(seed, seed % 2, is_tied: true), reduced).report,
  )
  for phrase in [
    "differentiated once",
    "differentiated 2 times",
    ", 2)  ",
    "with 0 free initial values",
    "with 1 free initial value",
    "determined part",
  ] {
    expect reports.count(report => report.contains(phrase)) >= 3
  }

  expect reports.count(report => report.count("Tie at") > 1) >= 3
  expect reports.any(
    report => report.lines()
      .any(line => line.contains("connection: ") and line.contains("differentiated"))
  )
}
