// These tests run the real main on a simulated machine.
import server/scenarios { CommandResult, run_command, start_command }
import ./samples { example_pack, example_parts }

fn with_tool(scene: fn()) {
  scenarios.run(main, autostart: false, () => {
    scenarios.write_file("parts", example_parts)
    scenarios.write_file("pack", example_pack)
    scene()
  })
}

test "a sound model gets a solving order, and exits with 0" with scenarios {
  model = """
    model 회로 \{
      unknown 전압, a, b, x[1];
      for k in 1:1 \{ der(x[k]) = a; }
      합: a + b = 전압;
      차: a - b = x[1];
      전압 = 12;
    }
    """
  report = """
    1. 전압       from  전압 = 12  (stdin:6)
    2. Solve these 2 together:
     | a          from  합: a + b = 전압  (stdin:4)
     | b          from  차: a - b = x[1]  (stdin:5)
    3. der(x[1])  from  der(x[k]) = a, for k = 1  (stdin:3)

    회로 is structurally sound: 4 equations in 3 blocks. The largest has 2 equations.

    """
  with_tool(() => {
    expect run_command("-", input: model) == CommandResult { stdout: report }
  })
}

test "a faulty model gets its parts, and exits with 1" with scenarios {
  model = `model A { unknown w, x, y, z; x = 1; x = 2; w = x; y + z = x; }`
  report = """
    Overdetermined: 2 equations for 1 unknown, 1 too many.
      Unknowns:
        x
      Equations:
        x = 1  (stdin:1)
        x = 2  (stdin:1)

    Underdetermined: 1 equation for 2 unknowns, 1 too few.
      Unknowns:
        y
        z
      Equations:
        y + z = x  (stdin:1)

    A can't be solved: it has 4 equations for 4 unknowns, with 1 overdetermined part and 1 underdetermined part.

    """
  with_tool(() => {
    expect run_command("-", input: model) == CommandResult { exit_code: 1, stdout: report }
  })
}

test "a model can use the parts in other files" with scenarios {
  with_tool(() => {
    result = run_command("parts pack")
    expect result.exit_code == 0 and result == run_command("pack parts")
    expect result.stdout.contains("from  cell[2].charge: capacity * der(soc) = p.i  (parts:30)\n")
    expect result.stdout.contains("from  connection: cell[1].n.i + cell[2].p.i = 0  (pack:12)\n")
    expect run_command("parts --model Ground").stdout.contains("unconnected: p.i = 0  (parts:10)\n")
  })
}

test "--model chooses a model, and --brief leaves out the lists" with scenarios {
  with_tool(() => {
    expect run_command("- -b -m \u{1109}\u{1166}\u{11af}", input: `model 셀 {} model B {}`)
      == CommandResult { stdout: "셀 is structurally sound: 0 equations in 0 blocks.\n" }
    expect run_command("--brief parts --model Ground").stdout
      == "Ground is structurally sound: 2 equations in 2 blocks.\n"
  })
}

fn refusal(message: Str) -> CommandResult { CommandResult { exit_code: 2, stderr: "{message}\n" } }

test "input that can't be checked exits with 2" with scenarios {
  with_tool(() => {
    expect run_command("missing") == refusal(`eqcheck: "missing": no such file or folder`)
    expect run_command("pack") == refusal("pack:4:3: there's no model or connector named `Cell`")
    expect run_command("parts -", input: "\n?")
      == refusal("stdin:2:1: unexpected character `?` (U+003F)")
    expect run_command("parts")
      == refusal("eqcheck: choose a model with --model: Cell, CoolingPlate, Ground, Resistor")
    expect run_command(
      "-",
      input: "model Group \{ unknown T[46000]; }\nmodel Pack \{ Group g[96000]; }",
    )
      == refusal(
        "stdin:1:23: this makes the model too large, with over 5,000,000 variables, connectors and components; it's expanded 96,000 times"
      )
    expect run_command("").exit_code == 2
    expect run_command("--help").stdout.contains("usage")
  })
}

test "a reader that goes away ends the tool with 141" with scenarios {
  with_tool(() => {
    process = start_command("parts pack")
    process.close_output()
    expect process.wait_for_exit(1m) == 141
  })
}

test "an unknown that's only in a branch that isn't taken has no equation" with scenarios {
  model = """
    model M \{
      parameter m = 1;
      unknown x, y;
      first: x = 1;
      second: 0 = if m == 1 then x else y;
    }
    """
  report = """
    Overdetermined: 2 equations for 1 unknown, 1 too many.
      Unknowns:
        x
      Equations:
        first: x = 1  (stdin:4)
        second: 0 = if m == 1 then x else y  (stdin:5)

    Underdetermined: 0 equations for 1 unknown, 1 too few.
      Unknowns:
        y

    M can't be solved: it has 2 equations for 2 unknowns, with 1 overdetermined part and 1 underdetermined part.

    """
  with_tool(() => {
    expect run_command("-", input: model) == CommandResult { exit_code: 1, stdout: report }
  })
}

test "a model of high index is told to try --reduce, and is sound with it" with scenarios {
  model = `model Pair { unknown a, b, q; der(a) = q; der(b) = -q; a = b; } model Other {}`
  report = """
    Overdetermined: 1 equation for 0 unknowns, 1 too many.

    Underdetermined: 2 equations for 3 unknowns, 1 too few.

    This may be a model of high index, whose equations constrain its states. If so, no equation is
    missing or spare, but it needs fewer states, or a solver that reduces the index.
    Try --reduce.

    Pair can't be solved: it has 3 equations for 3 unknowns, with 1 overdetermined part and 1 underdetermined part.

    """
  reduced = """
    Tie at a: 2 states, with 1 free initial value.

    Pair is structurally sound: 3 equations in 1 block. The largest has 3 equations. It needs 1 equation differentiated.

    """
  with_tool(() => {
    expect run_command("- --brief --model Pair", input: model)
      == CommandResult { exit_code: 1, stdout: report }
    expect run_command("- --brief --model Pair --reduce", input: model)
      == CommandResult { stdout: reduced }
  })
}

test "--fold works with the other options" with scenarios {
  model = `model Mass { unknown x, v; x = time; der(x) = v; } model Two { Mass m[2]; } model B {}`
  report = """
    1. der(m[1].x)  from  m[1]: x = time, differentiated once  (stdin:1)  and 1 more like it
    2. m[1].v       from  m[1]: der(x) = v  (stdin:1)  and 1 more like it

    Tie at m[1].x: 1 state, with 0 free initial values.
      States:
        m[1].x

    Tie at m[2].x: 1 state, with 0 free initial values.
      States:
        m[2].x

    Two is structurally sound: 4 equations in 4 blocks. It needs 2 equations differentiated.

    """
  with_tool(() => {
    expect run_command("- --fold --reduce -m Two", input: model) == CommandResult { stdout: report }
    expect run_command("- --fold -m Two", input: model) == run_command("- -m Two", input: model)
    expect run_command("parts pack --fold --brief") == run_command("parts pack --brief")
  })
}

test "a faulty model is told that its own connectors count as open" with scenarios {
  model = """
    connector Pin \{ potential v; flow i; }
    model Resistor \{
      Pin p, n;
      ohm: p.v - n.v = 2 * p.i;
      current: p.i + n.i = 0;
    }
    """
  ending = """

    Resistor's own connectors count as open, so a correct component can fail when it's checked alone.

    Resistor can't be solved: it has 4 equations for 4 unknowns, with 1 overdetermined part and 1 underdetermined part.

    """
  parts_found = """
    Overdetermined: 3 equations for 2 unknowns, 1 too many.

    Underdetermined: 1 equation for 2 unknowns, 1 too few.

    """
  options = each("", " --brief", " --reduce", " --fold")
  with_tool(() => {
    expect run_command("--brief -", input: model)
      == CommandResult { exit_code: 1, stdout: parts_found + ending }
    expect run_command("parts --model Resistor{options}").stdout.ends_with(ending)
  })
}
