// What `--fold` reports.
import ./cases { Case }
import ./checker { Options, Outcome }
import ./drafts { FlawCount }
import ./plain_folding { Step }
import ./plain_reduction
import ./samples { check_pack, check_text, example_pack, example_parts, folded }
import ./spelling

test "an equation is folded across components" {
  model = """
    model Cell \{
      unknown soc, v;
      voltage: v = 3 + soc;
      charge: der(soc) = -v / 100;
    }
    model Shelf \{
      Cell cell[12];
    }
    """
  report = """
    1. cell[1].v         from  cell[1].voltage: v = 3 + soc  (cells.eqs:3)  and 11 more like it
    2. der(cell[1].soc)  from  cell[1].charge: der(soc) = -v / 100  (cells.eqs:4)  and 11 more like it

    Shelf is structurally sound: 24 equations in 24 blocks.

    """
  expect check_text(model, folded, "cells.eqs") == Outcome { is_sound: true, report }
}

test "an equation is folded across a loop's turns, and the count has commas" {
  model = """
    model Rod \{
      parameter n = 1500;
      unknown T[n], mean;
      for k in 1:n \{ heat: T[k] = 298 + k * time; }
      mean = sum(T[k] for k in 1:n) / n;
    }
    """
  report = """
    1. T[1]  from  heat: T[k] = 298 + k * time, for k = 1  (rod.eqs:4)  and 1,499 more like it
    2. mean  from  mean = sum(T[k] for k in 1:n) / n  (rod.eqs:5)

    Rod is structurally sound: 1,501 equations in 1,501 blocks.

    """
  expect check_text(model, folded, "rod.eqs") == Outcome { is_sound: true, report }
}

test "a block of several equations is folded apart from the blocks of one" {
  model = """
    connector Pin \{ potential v; flow i; }
    model Resistor \{
      Pin p, n;
      ohm: p.v - n.v = 2 * p.i;
      current: p.i + n.i = 0;
    }
    model Source \{
      Pin p;
      p.v = 12 + p.i;
    }
    model Ground \{
      Pin p;
      p.v = 0;
    }
    model String \{
      Source a;
      Resistor r[3];
      Ground z;
      connect(a.p, r[1].p);
      for k in 1:2 \{ connect(r[k].n, r[k + 1].p); }
      connect(r[3].n, z.p);
    }
    """
  report = """
    1. z.p.v     from  z: p.v = 0  (string.eqs:13)
    2. r[3].n.v  from  connection: r[3].n.v = z.p.v  (string.eqs:21)
    3. Solve these 12 together:
     | a.p.i     from  a: p.v = 12 + p.i  (string.eqs:9)
     | a.p.v     from  connection: a.p.v = r[1].p.v  (string.eqs:19)  and 2 more like it
     | r[1].n.i  from  r[1].current: p.i + n.i = 0  (string.eqs:5)  and 1 more like it
     | r[1].p.i  from  connection: a.p.i + r[1].p.i = 0  (string.eqs:19)  and 2 more like it
     | r[1].p.v  from  r[1].ohm: p.v - n.v = 2 * p.i  (string.eqs:4)  and 2 more like it
    4. r[3].n.i  from  r[3].current: p.i + n.i = 0  (string.eqs:5)
    5. z.p.i     from  connection: r[3].n.i + z.p.i = 0  (string.eqs:21)

    String is structurally sound: 16 equations in 5 blocks. The largest has 12 equations.

    """
  expect check_text(model, folded, "string.eqs") == Outcome { is_sound: true, report }
}

test "equations that only have the same text or line aren't alike" {
  model = """
    model A \{ unknown x; x = 1; }
    model B \{ unknown x; x = 1; }
    model Twins \{
      A left, right;
      B 셀;
      unknown y, z;
      y = 1; z = 1;
    }
    """
  report = """
    1. y       from  y = 1  (twins.eqs:7)
    2. z       from  z = 1  (twins.eqs:7)
    3. left.x  from  left: x = 1  (twins.eqs:1)  and 1 more like it
    4. 셀.x    from  셀: x = 1  (twins.eqs:2)

    Twins is structurally sound: 5 equations in 5 blocks.

    """
  expect check_text(model, folded, "twins.eqs") == Outcome { is_sound: true, report }
}

test "each block of several equations stays a step of its own" {
  model = """
    model Loop \{
      unknown x[3], total;
      for k in 1:3 \{ share: x[k] = k * total; }
      whole: sum(x[k] for k in 1:3) = 1;
    }
    model Loops \{
      Loop loop[2];
    }
    """
  report = """
    1. Solve these 4 together:
     | loop[1].total  from  loop[1].share: x[k] = k * total, for k = 1  (loops.eqs:3)  and 2 more like it
     | loop[1].x[1]   from  loop[1].whole: sum(x[k] for k in 1:3) = 1  (loops.eqs:4)
    2. Solve these 4 together:
     | loop[2].total  from  loop[2].share: x[k] = k * total, for k = 1  (loops.eqs:3)  and 2 more like it
     | loop[2].x[1]   from  loop[2].whole: sum(x[k] for k in 1:3) = 1  (loops.eqs:4)

    Loops is structurally sound: 8 equations in 2 blocks. The largest has 4 equations.

    """
  expect check_text(model, folded, "loops.eqs") == Outcome { is_sound: true, report }
}

test "equations are alike only if they're differentiated equally often" {
  model = """
    model Drive \{
      unknown x[3];
      path: x[1] = sin(time);
      for k in 1:2 \{ rate: der(x[k]) = x[k + 1]; }
    }
    model Drives \{
      Drive d[2];
    }
    """
  report = """
    1. der(d[1].x[1], 2)  from  d[1].path: x[1] = sin(time), differentiated 2 times  (drives.eqs:3)  and 1 more like it
    2. der(d[1].x[2])     from  d[1].rate: der(x[k]) = x[k + 1], for k = 1, differentiated once  (drives.eqs:4)  and 1 more like it
    3. d[1].x[3]          from  d[1].rate: der(x[k]) = x[k + 1], for k = 2  (drives.eqs:4)  and 1 more like it

    Tie at d[1].x[1]: 2 states, with 0 free initial values.
      States:
        d[1].x[1]
        d[1].x[2]

    Tie at d[2].x[1]: 2 states, with 0 free initial values.
      States:
        d[2].x[1]
        d[2].x[2]

    Drives is structurally sound: 6 equations in 6 blocks. It needs 4 equations differentiated.

    """
  options = Options { ..folded, may_reduce: true }
  expect check_text(model, options, "drives.eqs") == Outcome { is_sound: true, report }
}

test "each flow of an open connector has its own line" {
  model = """
    connector Port \{ potential p, h; flow m, q; }
    model Tank \{
      Port port;
      pressure: port.p = 1 + port.m;
      enthalpy: port.h = 2 + port.q;
    }
    model Farm \{
      Tank tank[3];
    }
    """
  report = """
    1. tank[1].port.m  from  unconnected: tank[1].port.m = 0  (open.eqs:8)  and 2 more like it
    2. tank[1].port.q  from  unconnected: tank[1].port.q = 0  (open.eqs:8)  and 2 more like it
    3. tank[1].port.h  from  tank[1].enthalpy: port.h = 2 + port.q  (open.eqs:5)  and 2 more like it
    4. tank[1].port.p  from  tank[1].pressure: port.p = 1 + port.m  (open.eqs:4)  and 2 more like it

    Farm is structurally sound: 12 equations in 12 blocks.

    """
  expect check_text(model, folded, "open.eqs") == Outcome { is_sound: true, report }
}

test "a faulty model's equations aren't folded" {
  model = """
    model Spare \{
      unknown x;
      for k in 1:3 \{ fix: x = k; }
    }
    """
  report = """
    Overdetermined: 3 equations for 1 unknown, 2 too many.
      Unknowns:
        x
      Equations:
        fix: x = k, for k = 1  (spare.eqs:3)
        fix: x = k, for k = 2  (spare.eqs:3)
        fix: x = k, for k = 3  (spare.eqs:3)
      Look at Spare (spare.eqs:1), which has 2 equations too many of its own.

    Spare can't be solved: it has 3 equations for 1 unknown, with 1 overdetermined part.

    """
  expect check_text(model, folded, "spare.eqs") == Outcome { is_sound: false, report }
}

test "an equation starts a new step if it needs one after the step that it's like" {
  model = """
    model Gain \{ input u; unknown y; out: y = 2 * u; }
    model Top \{
      Gain a, b[3];
      unknown s;
      feed: a.u = time;
      mid: s = a.y + 1;
      for k in 1:3 \{ next: b[k].u = s; }
    }
    """
  report = """
    1. a.u     from  feed: a.u = time  (gains.eqs:5)
    2. a.y     from  a.out: y = 2 * u  (gains.eqs:1)
    3. s       from  mid: s = a.y + 1  (gains.eqs:6)
    4. b[1].u  from  next: b[k].u = s, for k = 1  (gains.eqs:7)  and 2 more like it
    5. b[1].y  from  b[1].out: y = 2 * u  (gains.eqs:1)  and 2 more like it

    Top is structurally sound: 9 equations in 9 blocks.

    """
  expect check_text(model, folded, "gains.eqs") == Outcome { is_sound: true, report }
}

test "equations that take turns along a chain are shown turn by turn" {
  model = """
    model Channel \{
      parameter n = 3;
      unknown T[n], Q[n], coolant[n + 1], wall[n];
      entry: coolant[1] = 298;
      for k in 1:n \{
        contact: wall[k] = T[k] - 1;
        transfer: Q[k] = 4 * (wall[k] - coolant[k]);
        pickup: 80 * (coolant[k + 1] - coolant[k]) = Q[k];
        cooling: 900 * der(T[k]) = -Q[k];
      }
    }
    """
  report = """
     1. wall[1]     from  contact: wall[k] = T[k] - 1, for k = 1  (channel.eqs:6)  and 2 more like it
     2. coolant[1]  from  entry: coolant[1] = 298  (channel.eqs:4)
     3. Q[1]        from  transfer: Q[k] = 4 * (wall[k] - coolant[k]), for k = 1  (channel.eqs:7)
     4. der(T[1])   from  cooling: 900 * der(T[k]) = -Q[k], for k = 1  (channel.eqs:9)
     5. coolant[2]  from  pickup: 80 * (coolant[k + 1] - coolant[k]) = Q[k], for k = 1  (channel.eqs:8)
     6. Q[2]        from  transfer: Q[k] = 4 * (wall[k] - coolant[k]), for k = 2  (channel.eqs:7)
     7. der(T[2])   from  cooling: 900 * der(T[k]) = -Q[k], for k = 2  (channel.eqs:9)
     8. coolant[3]  from  pickup: 80 * (coolant[k + 1] - coolant[k]) = Q[k], for k = 2  (channel.eqs:8)
     9. Q[3]        from  transfer: Q[k] = 4 * (wall[k] - coolant[k]), for k = 3  (channel.eqs:7)
    10. der(T[3])   from  cooling: 900 * der(T[k]) = -Q[k], for k = 3  (channel.eqs:9)
    11. coolant[4]  from  pickup: 80 * (coolant[k + 1] - coolant[k]) = Q[k], for k = 3  (channel.eqs:8)

    Channel is structurally sound: 13 equations in 13 blocks.

    """
  expect check_text(model, folded, "channel.eqs") == Outcome { is_sound: true, report }
}

test "the example pack has 26 lines, and three more for each added cell" {
  added = each(0..4)
  model = example_parts + example_pack.replace("n = 3", "n = {3 + added}")
  expect check_text(model, folded).report.count("  from  ") == 26 + 3 * added
}

// Each line's unknown and the number of others that it counts, in a folded report on this model.
fn counts_in(model: Str) -> Text {
  pins = `connector Pin { potential v; flow i; } model Load { Pin p; p.v = p.i; }`
  report = check_text("{model} {pins}", Options { ..folded, model: "A" }).report
  report.lines()
    .filter(line => line.contains("  from  "))
    .map(line => {
      name = line.words().get(1) else panic("an unknown follows the margin")
      if line.cut_text(")  and ").1 is some(rest) { "{name}+{rest.cut(' ').0}" } else { "{name}" }
    })
    .join(" ")
}

test counts_in {
  `model A {}`                                      => ""
  // The same text twice is two equations, even with the same label, and in one block.
  `model A { unknown x, y; e: x = y; e: x = y; }`   => "x y"
  // An equation is the same one whichever branch is taken.
  `model A { unknown x[3]; for k in 1:3 { x[k] = if k == 1 then 0 else x[k - 1]; } }` => "x[1]+2"
  // Two equations that take turns along a chain don't fold.
  `model A { unknown x[3], y[2]; x[1] = 0; for k in 1:2 { y[k] = x[k]; x[k + 1] = y[k]; } }` => "x[1] y[1] x[2] y[2] x[3]"
  // A whole block can fold into one line.
  `model A { unknown x[2]; for k in 1:2 { x[1] = k * x[2]; } }` => "x[1]+1"
  // A label doesn't make an equation a generated one.
  `model A { Pin p; unconnected: p.v = 0; }`        => "p.v p.i"
  // The model's own connector is left open in the same model as its component's.
  `model A { Pin p; Load a; p.v = 0; }`             => "p.v a.p.i+1 a.p.v"
  // These are left open in two models, one of which is used twice.
  `model A { Load a; B b[2]; } model B { Load c; }` => "a.p.i a.p.v b[1].c.p.i+1 b[1].c.p.v+1"
  // Two kinds of connector have the same members.
  `model A { Pin p; Peg q; p.v = 0; q.v = 0; } connector Peg { potential v; flow i; }` => "p.v q.v p.i q.i"
}

test "the columns are as wide as what's shown" {
  model = `model A { unknown x[100]; for k in 1:100 { x[k] = 0; } }`
  expect check_text(model, folded).report
    .starts_with("1. x[1]  from  x[k] = 0, for k = 1  (m:1)  and 99 more like it\n\n")
}

// A sound draft's steps, without `--fold` and with it. `rest` is what follows the usual steps.
data Orders { usual: List<Step>, folded: List<Step>, rest: Text, folded_report: Text }

fn orders_of(seed: Int, is_tied: Bool) -> Orders? {
  var case = Case.new(drafts.draw(seed, 0, is_tied), seed)
  usual = check_pack(case.files, Options { may_reduce: is_tied })
  if not usual.is_sound { return none }
  short = check_pack(case.files, Options { may_reduce: is_tied, is_folded: true })
  expect short.is_sound
  if is_tied {
    merged = plain_reduction.merged(case)
    case = plain_reduction.differentiated(merged, plain_reduction.fewest_times(merged))
  }

  (order, some(rest)) = usual.report.cut_text("\n\n") else panic("a blank line follows the blocks")
  Orders {
    usual: plain_folding.read_steps(case, order),
    folded: plain_folding.read_steps(case, short.report.cut_text("\n\n").0),
    rest,
    folded_report: short.report,
  }
}

test "a folded report is the usual one, with its solving order folded" (seed: Int, is_tied: Bool) {
  orders = orders_of(seed, is_tied) else return
  expect orders.folded_report == "{plain_folding.fold(orders.usual)}\n{orders.rest}"
}

test "a folded order can be solved from top to bottom" (seed: Int, is_tied: Bool) {
  orders = orders_of(seed, is_tied) else return
  var blocks = copy orders.usual, solved = Set<Text>()
  for step in orders.folded {
    // A step stands for its own block, or for the next few of the lone ones that are like it.
    first = step.rows[0]
    for _ in 0..if step.heading is none { 1 + first.others } else { 1 } {
      at = blocks.find_where(
        block => block.heading == step.heading and block.rows[0].likeness == first.likeness
      ) else panic("the step counts too many")
      block = blocks.remove(at)
      solved.extend(block.rows.map(row => row.unknown))
      for row in block.rows { expect row.needs.all(unknown => solved.has(unknown)) }
    }
  }

  expect blocks.is_empty()
}

test "a faulty or a brief report is the same with --fold" (
  seed: Int,
  flaw_count: FlawCount,
  is_brief: Bool,
  is_tied: Bool,
) {
  files = spelling.draft(seed, flaw_count, is_tied)
  options = Options { is_brief, may_reduce: is_tied }
  usual = check_pack(files, options)
  if is_brief or not usual.is_sound {
    expect check_pack(files, Options { ..options, is_folded: true }) == usual
  }
}

// If they didn't, the tests that use them could pass and show little.
test "drafts get every kind of folded line" {
  options = Options { ..folded, may_reduce: true }
  lines = List
    .filled_by(40, seed => check_pack(spelling.draft(seed, 0, seed % 2 == 0), options).report)
    .flat_map(report => report.lines().map(line => copy line))
    .filter(line => line.ends_with(" more like it"))
  for phrase in [" | ", "connection: ", "unconnected: ", ", for k0 = ", "differentiated"] {
    expect lines.count(line => line.contains(phrase)) >= 3
  }
}
