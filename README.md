# eqcheck

When a physical model is missing an equation, a numerical solver says only that it failed. eqcheck
says where to look. It expands the model's components, generates the equations for their
connections, and pairs each unknown with an equation that mentions it. Then it prints either an
order to solve them in, or the parts that have too many or too few equations.

## Checking a model
Run `stet build`, which writes the program to tmp/main. Then give it a model's files:

    $ cat examples/circuit.eqs
    model Circuit {
      unknown soc, i, v;
      cell: v = 3 + soc - 0.002 * i;
      load: v = 2 * i;
      charge: 3600 * der(soc) = -i;
    }
    $ tmp/main examples/circuit.eqs
    1. Solve these 2 together:
     | i         from  cell: v = 3 + soc - 0.002 * i  (examples/circuit.eqs:3)
     | v         from  load: v = 2 * i  (examples/circuit.eqs:4)
    2. der(soc)  from  charge: 3600 * der(soc) = -i  (examples/circuit.eqs:5)

    Circuit is structurally sound: 3 equations in 2 blocks. The largest has 2 equations.

Each numbered *block* needs only the blocks above it. A variable under `der` is a *state*. It counts
as known, and its derivative is the unknown, so this model is solved for `der(soc)` and not `soc`.

Take an equation out, and you're shown the part that's left undetermined. `-` is standard input.

    $ grep -v load: examples/circuit.eqs | tmp/main -
    Underdetermined: 2 equations for 3 unknowns, 1 too few.
      Unknowns:
        i
        der(soc)
        v
      Equations:
        cell: v = 3 + soc - 0.002 * i  (stdin:3)
        charge: 3600 * der(soc) = -i  (stdin:4)
      Look at Circuit (stdin:1), which has 1 equation too few of its own.

    Circuit can't be solved: it has 2 equations for 3 unknowns, with 1 underdetermined part.

Larger models are built from components, and the report names the one that's probably at fault. Here
a battery pack's resistor has lost Ohm's law:

    $ grep -v ohm: examples/parts.eqs | tmp/main --brief - examples/pack.eqs
    Underdetermined: 23 equations for 24 unknowns, 1 too few.
      Look at Resistor (stdin:14), which has 1 equation too few of its own. It's used here as load.

    Pack can't be solved: it has 43 equations for 44 unknowns, with 1 underdetermined part.

| Option | What it does |
|-|-|
| `--brief` | It leaves out the lists of equations and unknowns. |
| `--model NAME` | It checks that model, in place of the one that no other model uses. |
| `--fold` | It shows a solving order's repeated lines once, with a count. |
| `--reduce` | It differentiates equations where a model's states are tied together. |

The program exits with 0 if the model is sound, 1 if it isn't, 2 if the input can't be read or
expanded, and 3 if the report couldn't be written.

The checked model's own connectors count as open, so a correct component can fail when it's checked
alone. A faulty model that has such a connector is told so.

**A model that passes can still be singular in its numbers,** since eqcheck looks only at which
unknowns each equation mentions. It doesn't notice a circuit with no ground, or an equation that's
repeated in place of a missing one.

## Writing models
This model shows most of the language, and examples/parts.eqs has more components.

    connector Pin { potential v; flow i; }   // as many potentials as flows
    function ocv(soc);                       // a curve or a table, which needs no body

    model Cell {
      parameter R = 0.002, capacity;         // known, with or without a value
      input T;                               // the model that holds the cell gives it an equation
      unknown soc;
      Pin p, n;

      voltage: p.v - n.v = ocv(soc) + R * exp(300 / T) * p.i;   // a label is optional
      p.i + n.i = 0;
      capacity * der(soc) = p.i;
    }

    model Ground { Pin p; p.v = 0; }

    model 모듈 {
      parameter n = 4;
      Cell 셀[n](R = 0.003);                 // an array, numbered from 1
      Ground ground;
      unknown mean_soc;

      mean_soc = sum(셀[k].soc for k in 1:n) / n;
      for k in 1:n { 셀[k].T = 298; }
      for k in 1:n - 1 { connect(셀[k].p, 셀[k + 1].n); }
      connect(셀[1].n, ground.p);
    }

- Files are UTF-8, and names can be in any script. Definitions, declarations and equations can come
  in any order, and definitions in any file. Comments are `// …` or `/* … */`.
- `connect` joins two or more connectors, which are the model's own or its components'. At each
  junction the potentials are equal and the flows balance. An open connector's flows are 0.
- Unknowns, inputs, connectors and components can be arrays, as in `T[rows, columns]`. Sizes,
  indexes and ranges are whole numbers, worked out from parameters and loop counters with
  `+ - * / ^`, `div`, `mod`, `min`, `max` and `abs`. `3.0` isn't one.
- Equations can also use `if … then … else …`, `< <= > >= == !=`, `and`, `or`, `not`, `time`, `pi`,
  `sign`, `sqrt`, `exp`, `log`, `log10`, `atan2`, and `sin`, `cos` and `tan` with their inverse and
  hyperbolic forms. Comparisons bind tightest, then `not`, then `and`, then `or`.

### Switches and boundaries
An `if` can switch part of a model off, or treat the end of an array differently:

    for k in 1:n { T[k] = if k == 1 then 298 else T[k - 1] + 1; }

An `if` whose condition is *settled* counts as its chosen branch alone, for that component and that
turn of each loop or sum. If the branch is a whole number, so is the `if`, and it can serve in a
size, an index, a range or a parameter's value. These are settled:
- a comparison of two exact numbers, and an exact number alone, which is true unless it's 0
- `not` of something settled, and an `and` or an `or` of two settled sides
- an `and` with a side that's settled false, and an `or` with a side that's settled true, whatever
  the other side holds

An *exact* number is worked out as a fraction, with no rounding, so `0.1 + 0.2 == 0.3` is true. It
comes from numbers, loop counters and parameters with values, by `+ - * /`, whole powers, `min`,
`max`, `abs` and settled `if`s, and by `div` and `mod` of whole numbers. A parameter whose value is
a settled comparison, `and`, `or` or `not`, as in `parameter on = m == 1`, is the whole number 1 or
0.

**Nothing else is settled:** not a variable, `time`, `pi`, `sqrt(2)`, a parameter with no value, a
division by zero, or a chain such as `0 < k < 3`. Write that one as `0 < k and k < 3`.

**Nor is a fraction that's too large to hold.** At each step, its numerator and denominator in
lowest terms have to be from -2^63 to 2^63 - 1, which is about 9.2e18. So `1e-18 > 0` is settled,
and `1e-19 > 0` isn't. A decimal of more than 38 significant digits or places may be too large as
well.

An `if` that isn't settled mentions both of its branches, and the rest of its condition. So a model
passes even if an unknown's only equation has it in such a condition, or in a branch that's never
taken. For example, `y = 1; y = if x > 0 then 1 else 0;` is solved for `x`.

The branch that isn't taken is passed over, and so is any settled piece of an `if`'s condition. It
mentions nothing, a `der` in it makes no state, and its indexes and ranges aren't checked. A
misspelt name there is still a mistake, and so is a parameter that depends on itself. Reports show
each equation as it was written.

A chain of `else if` pieces can be of any length, as a measured table needs.

## Folding repeated lines
Every cell of a pack repeats the same few equations. `--fold` shows each once, and counts the rest:

    $ cat examples/cells.eqs
    model Cell {
      unknown soc, v;
      voltage: v = 3 + soc;
      charge: der(soc) = -v / 100;
    }
    model Shelf { Cell cell[12]; }
    $ tmp/main --fold examples/cells.eqs
    1. cell[1].v         from  cell[1].voltage: v = 3 + soc  (examples/cells.eqs:3)  and 11 more like it
    2. der(cell[1].soc)  from  cell[1].charge: der(soc) = -v / 100  (examples/cells.eqs:4)  and 11 more like it

    Shelf is structurally sound: 24 equations in 24 blocks.

Two equations are *alike* if they're differentiated equally often, or not at all, and either:
- they come from the same written equation, in any component and any turn of a loop. Having the same
  text or line isn't enough.
- both are `connection` equations, or both `unconnected`, made in any use of the same model, for the
  same potential or flow of the same kind of connector.

**A folded order works from top to bottom:** no equation, shown or counted, needs an unknown from a
later step. The blocks are taken in turn. A block of one equation joins the latest step that's made
of alike blocks of one equation, if it needs nothing from a step after that one. Otherwise it starts
a new step. A block of several equations stays a step of its own, and its alike lines become one.

So equations that take turns along a chain are shown turn by turn. The coolant in examples/pack.eqs
passes one cell after another, which adds three lines for each cell.

`--fold` works with the other options. It changes nothing in the ties, the last line, a faulty or a
brief report, or the exit code.

## Reducing the index
A correct model can tie its states together, as cells that share a heat port do. It's then of *high
index*, and is reported as faulty. `--reduce` differentiates equations as a solver would, each as
few times as it can:

    $ cat examples/drive.eqs
    model Drive {
      unknown x, v, F;
      path: x = sin(time);
      speed: der(x) = v;
      force: 2 * der(v) = F;
    }
    $ tmp/main --reduce examples/drive.eqs
    1. der(x, 2)  from  path: x = sin(time), differentiated 2 times  (examples/drive.eqs:3)
    2. der(v)     from  speed: der(x) = v, differentiated once  (examples/drive.eqs:4)
    3. F          from  force: 2 * der(v) = F  (examples/drive.eqs:5)

    Tie at v: 2 states, with 0 free initial values.
      States:
        v
        x

    Drive is structurally sound: 3 equations in 3 blocks. It needs 2 equations differentiated.

Each variable is solved for at its highest order, and its lower orders count as known. `der(x, 2)`
is a second derivative, which only a report can write.

A *tie* is a group of differentiated equations that are connected by the variables that they
mention. Its count says how many initial values to give for its states. **It doesn't choose which
states to keep,** because that depends on the numbers. A state that's in no tie needs its own
initial value, as usual. `--brief` keeps each tie's first line.

If no amount of differentiating would do, the model is faulty. Its parts are then found with each
variable and its derivatives as one unknown, so ties aren't blamed. A model that's sound without
`--reduce` gets the same report with it.

## Size and speed
A pack of a million equations takes about 1.5 s and 750 MB to check, or about 2 s with `--fold`. A
3-D grid of a million takes a few seconds.

Such a pack takes about 4 s and 1 GB to reduce, and so does a chain of a million integrators. But
`--reduce` can take minutes if many equations are tangled in one loop, and some of them need
differentiating a dozen times or more. One heated plate of 250,000 equations takes 100 s.

A model is too large, and is refused with 2, if its expansion would have more than:
- 5,000,000 variables, connectors and components, counted together, or
- 5,000,000 equations, including those for connections, or
- 100,000,000 turns of loops and sums, counted together.

The limits count a model before it's differentiated, and leave out what's passed over in an `if`.
The message points to a place that adds to the count. It usually comes at once, but millions of
turns whose inner ranges differ take a few seconds to count. A model within the limits can still
need several GB, and one of 5,000,000 equations needs over 2 GB.

## What's proved and what's tested
The proofs cover the middle of the job, from the expanded equations to the pairs, blocks and parts.
They hold for every run that ends with an answer. **Reading and expanding your source, generating
the connection equations, putting the stages together and wording the report are only tested.**

### Proved
- **The table of mentions is right.** Each variable is one unknown, apart from the checked
  model's own inputs. The table says just which unknowns were found in each equation, with a state's
  value counted as known.
- **The verdict is right.** Each equation is paired with at most one unknown, which it mentions, and
  each unknown with at most one equation. No other pairing has more pairs, and a model is called
  sound exactly when everything can be paired up.
- **A solving order works.** Every equation is in one block, no block needs an unknown from a later
  one, and no block could be split.
- **The right things are blamed.** A faulty model has at least one part. The overdetermined parts
  have exactly the equations that could be left over, with the unknowns that those mention. The
  underdetermined parts have exactly the unknowns that could be left over, with the equations that
  mention them. Each part is connected and has too many or too few equations, as it says, and
  nothing is listed twice.
- **Reordering the table never changes the parts.** Reordering the source text is only tested.
- **`--reduce` differentiates just enough.** No other choice that pairs all of the equations
  differentiates any of them less, and the blocks and parts follow the rules above. The ties are the
  connected pieces of the differentiated equations, but their states, their order and their counts
  of free initial values are only tested.
- **`--fold` loses nothing.** Each line is shown or counted exactly once, only alike blocks share a
  step, and no equation needs a later step. Listing the lines, finding which are alike, and joining
  a step whenever that's possible are only tested.
- **Exact numbers are never rounded by `+ - * /`.** Decimals, powers, comparisons, and when a number
  is whole or too large to hold are only tested.
- **A count is refused just when it goes over its limit.** The counting itself and the values of the
  limits are only tested.

### Only tested
The tests draw models with nested components, arrays, loops, sums, switches and three kinds of
connector. They compare each model's expansion, its size and its report with what a slow, plain
version finds, with and without `--reduce` and `--fold`. They also check that reordering its source
changes only the places in its report. Drawn conditions and junctions have plain versions too.

Mistakes in the source, the rest of the syntax, the exit codes and the commands on this page are
tested by examples.

Nothing is proved about time, or that the program always gives an answer. Scripts run it on models
of a million equations, on a model at each limit and on runaway sizes. They also time it on drawn
grids, and on drawn loops that are usually empty.

## Changing the program
src/checker.stet shows the stages in order. The main claims are in src/flat.stet,
src/diagnosis.stet, src/guarantees.stet, src/reduction.stet, src/steps.stet and src/listing.stet,
and NOTES.md has the finer rules. `stet prove` checks the claims, and `stet test --scripts` runs the
tests.
