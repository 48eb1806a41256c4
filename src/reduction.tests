// What `--reduce` reports.
import ./checker { File, Outcome }

fn reduced(text: Str, is_brief: Bool = false) -> Outcome {
  checker.check([File { name: "m", bytes: text.bytes }], none, is_brief, may_reduce: true)
}

test "a prescribed path is differentiated until it reaches the force" {
  model = """
    model Drive \{
      unknown x, v, F;
      path: x = sin(time);
      speed: der(x) = v;
      force: 2 * der(v) = F;
    }
    """
  report = """
    1. der(x, 2)  from  path: x = sin(time), differentiated 2 times  (m:3)
    2. der(v)     from  speed: der(x) = v, differentiated once  (m:4)
    3. F          from  force: 2 * der(v) = F  (m:5)

    Drive is structurally sound: 3 equations in 3 blocks. It needs 2 equations differentiated.

    """
  expect reduced(model) == Outcome { is_sound: true, report }
}

test "a pendulum needs three of its equations differentiated" {
  model = """
    model Pendulum \{
      unknown x, y, vx, vy, F;
      der(x) = vx;
      der(y) = vy;
      der(vx) = -F * x;
      der(vy) = -F * y - 9.81;
      x^2 + y^2 = 1;
    }
    """
  report = """
    Pendulum is structurally sound: 5 equations in 1 block. The largest has 5 equations. It needs 3 equations differentiated.

    """
  expect reduced(model, is_brief: true) == Outcome { is_sound: true, report }
}

test "a component's input is differentiated, but not the model's own, or a branch that's passed over" {
  model = """
    model Mass \{
      input T;
      unknown Q;
      heat: Q = 900 * der(T);
    }
    model Rig \{
      input target;
      Mass mass;
      for k in 1:1 \{ hold: mass.T = if k == 1 then target else der(mass.Q); }
    }
    """
  report = """
    1. der(mass.T)  from  hold: mass.T = if k == 1 then target else der(mass.Q), for k = 1, differentiated once  (m:9)
    2. mass.Q       from  mass.heat: Q = 900 * der(T)  (m:4)

    Rig is structurally sound: 2 equations in 2 blocks. It needs 1 equation differentiated.

    """
  expect reduced(model) == Outcome { is_sound: true, report }
}

test "each link of a chain is differentiated once less than the last" {
  model = """
    model Servo \{
      unknown x[3], u;
      for k in 1:3 \{ link: der(x[k]) = if k < 3 then x[k + 1] else u; }
      path: x[1] = time^3;
    }
    """
  report = """
    1. der(x[1], 3)  from  path: x[1] = time^3, differentiated 3 times  (m:4)
    2. der(x[2], 2)  from  link: der(x[k]) = if k < 3 then x[k + 1] else u, for k = 1, differentiated 2 times  (m:3)
    3. der(x[3])     from  link: der(x[k]) = if k < 3 then x[k + 1] else u, for k = 2, differentiated once  (m:3)
    4. u             from  link: der(x[k]) = if k < 3 then x[k + 1] else u, for k = 3  (m:3)

    Servo is structurally sound: 4 equations in 4 blocks. It needs 3 equations differentiated.

    """
  expect reduced(model) == Outcome { is_sound: true, report }
}

test "a real fault is shown in plain names, without the tied states" {
  model = """
    model Rig \{
      unknown a, b, q, x, w, z;
      der(a) = q;
      der(b) = -q;
      a = b;
      first: der(x) = 1;
      second: x = time;
      lag: der(z) = w;
    }
    """
  report = """
    Overdetermined: 2 equations for 1 unknown, 1 too many.
      Unknowns:
        x
      Equations:
        first: der(x) = 1  (m:6)
        second: x = time  (m:7)

    Underdetermined: 1 equation for 2 unknowns, 1 too few.
      Unknowns:
        w
        z
      Equations:
        lag: der(z) = w  (m:8)

    Rig can't be solved: it has 6 equations for 6 unknowns, with 1 overdetermined part and 1 underdetermined part.

    """
  expect reduced(model) == Outcome { is_sound: false, report }
}

test "a sound model needs nothing differentiated" {
  model = """
    model Cell \{
      unknown soc, i;
      charge: der(soc) = i;
      load: i = 2 * soc;
    }
    """
  report = """
    1. i         from  load: i = 2 * soc  (m:4)
    2. der(soc)  from  charge: der(soc) = i  (m:3)

    Cell is structurally sound: 2 equations in 2 blocks.

    """
  expect reduced(model) == Outcome { is_sound: true, report }
}
