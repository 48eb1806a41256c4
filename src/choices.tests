// Which branches of an `if` count.
import ./samples { brief, check_text }

test "an index at a boundary isn't checked in the branch that isn't taken" {
  model = """
    model Channel \{
      unknown T[3];
      for k in 1:3 \{ T[k] = if k == 1 then 298 else T[k - 1] + 1; }
    }
    """
  expect check_text(model).report == """
    1. T[1]  from  T[k] = if k == 1 then 298 else T[k - 1] + 1, for k = 1  (m:3)
    2. T[2]  from  T[k] = if k == 1 then 298 else T[k - 1] + 1, for k = 2  (m:3)
    3. T[3]  from  T[k] = if k == 1 then 298 else T[k - 1] + 1, for k = 3  (m:3)

    Channel is structurally sound: 3 equations in 3 blocks.

    """
}

test "a switch makes a state in one component and not in another" {
  model = """
    model Mass \{
      parameter dynamic = 1;
      input Q;
      unknown T;
      balance: Q - T = if dynamic then der(T) else 0;
    }
    model Rig \{
      Mass a(dynamic = 0);
      Mass b;
      a.Q = 5;
      b.Q = a.T;
    }
    """
  expect check_text(model).report == """
    1. a.Q       from  a.Q = 5  (m:10)
    2. a.T       from  a.balance: Q - T = if dynamic then der(T) else 0  (m:5)
    3. b.Q       from  b.Q = a.T  (m:11)
    4. der(b.T)  from  b.balance: Q - T = if dynamic then der(T) else 0  (m:5)

    Rig is structurally sound: 4 equations in 4 blocks.

    """
}

test "one side can settle an `and` or an `or`, whatever the other holds" {
  equation = "T[k] = if k == 1 or T[k + 1] > 300 and not heater == 0 then 298 else T[k - 1]"
  model = """
    model Row \{
      parameter heater = 0;
      unknown T[3];
      for k in 1:3 \{ {equation}; }
    }
    """
  expect check_text(model).report == """
    1. T[1]  from  {equation}, for k = 1  (m:4)
    2. T[2]  from  {equation}, for k = 2  (m:4)
    3. T[3]  from  {equation}, for k = 3  (m:4)

    Row is structurally sound: 3 equations in 3 blocks.

    """
}

test "a decimal settles a condition, and a parameter with no value doesn't" {
  model = """
    model M \{
      parameter R = 0.5, mode;
      unknown x, y, z;
      x = 1;
      0 = if R > 0 then x else y;
      0 = if mode == 1 then y else z;
    }
    """
  expect check_text(model).report == """
    Overdetermined: 2 equations for 1 unknown, 1 too many.
      Unknowns:
        x
      Equations:
        0 = if R > 0 then x else y  (m:5)
        x = 1  (m:4)

    Underdetermined: 1 equation for 2 unknowns, 1 too few.
      Unknowns:
        y
        z
      Equations:
        0 = if mode == 1 then y else z  (m:6)

    M can't be solved: it has 3 equations for 3 unknowns, with 1 overdetermined part and 1 underdetermined part.

    """
}

test "a fraction settles a condition" {
  model = """
    model M \{
      parameter n = 3;
      unknown x[n], y;
      y = 1;
      for k in 1:n \{ 0 = if k <= n / 2 then x[k] else y; }
    }
    """
  expect check_text(model).report == """
    Overdetermined: 3 equations for 1 unknown, 2 too many.
      Unknowns:
        y
      Equations:
        0 = if k <= n / 2 then x[k] else y, for k = 2  (m:5)
        0 = if k <= n / 2 then x[k] else y, for k = 3  (m:5)
        y = 1  (m:4)

    Underdetermined: 0 equations for 1 unknown, 1 too few.
      Unknowns:
        x[2]

    Underdetermined: 0 equations for 1 unknown, 1 too few.
      Unknowns:
        x[3]

    M can't be solved: it has 4 equations for 4 unknowns, with 1 overdetermined part and 2 underdetermined parts.

    """
}

test "a parameter that holds a settled condition is 1 or 0" {
  model = """
    model Part \{
      parameter C = 0.0, on = 0;
      unknown v, w[1 + on];
      store: 1 - v = if C > 0 then C * der(v) else 0;
      for k in 0:on \{ tap: w[k + 1] = if on and k > 0 then w[k] else v; }
    }
    model Rig \{
      parameter mode = 1.0;
      Part a(on = mode == 1), b(C = 2e-3, on = not 0.1 + 0.2 == 0.3);
    }
    """
  expect check_text(model).report == """
    1. a.v       from  a.store: 1 - v = if C > 0 then C * der(v) else 0  (m:4)
    2. a.w[1]    from  a.tap: w[k + 1] = if on and k > 0 then w[k] else v, for k = 0  (m:5)
    3. a.w[2]    from  a.tap: w[k + 1] = if on and k > 0 then w[k] else v, for k = 1  (m:5)
    4. der(b.v)  from  b.store: 1 - v = if C > 0 then C * der(v) else 0  (m:4)
    5. b.w[1]    from  b.tap: w[k + 1] = if on and k > 0 then w[k] else v, for k = 0  (m:5)

    Rig is structurally sound: 5 equations in 5 blocks.

    """
}

test "a settled `if` can give a parameter's value or an index" {
  model = """
    model Ring \{
      parameter fine = 1, n = if fine == 1 then 4 else 2;
      unknown x[n];
      for k in 1:n \{ 2 * x[k] = x[if k == 1 then n else k - 1] + 1; }
    }
    """
  expect check_text(model, brief).report
    == "Ring is structurally sound: 4 equations in 1 block. The largest has 4 equations.\n"
}

test "a table of 1,000 pieces isn't nesting, and mentions what its last branch does" {
  pieces = List.filled_by(
    1000,
    at => "if soc < {F64(at + 1) / 1000.0} then {3.0 + F64(at + 1) / 1000.0} else",
  )
  model = """
    model Cell \{
      unknown soc, v, top;
      der(soc) = -v;
      top = 4.2 + v / 100;
      v = {pieces.join("\n")} top;
    }
    """
  expect check_text(model, brief).report
    == "Cell is structurally sound: 3 equations in 2 blocks. The largest has 2 equations.\n"
}
