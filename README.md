# eqcheck

Finds out why a physical model can't be solved, before a numerical solver fails on it. It expands
the model's components, generates the equations for their connections, and pairs each unknown with
an equation that mentions it. Then it prints a solving order in blocks, or the parts that have too
many or too few equations.

    stet build                                        # writes tmp/main
    tmp/main examples/parts.eqs examples/pack.eqs     # prints a solving order

Take Ohm's law out of the resistor, and half of the battery pack is left undetermined:

    $ grep -v ohm: examples/parts.eqs | tmp/main --brief - examples/pack.eqs
    Underdetermined: 23 equations for 24 unknowns, 1 too few.
      Look at Resistor (stdin:14), which has 1 equation too few of its own. It's used here as load.

    Pack can't be solved: it has 43 equations for 44 unknowns, with 1 underdetermined part.

Without `--brief`, each part lists its unknowns and equations. `-` is standard input. The model
that's checked is the one that no other uses, unless `--model NAME` chooses another. Its own
connectors count as open, so a correct component can fail when it's checked alone. A faulty model
that has one is told so.

It exits with 0 if the model is sound, 1 if it isn't, 2 if the input can't be read or expanded, and
3 if the report couldn't be written. A pack of a million equations takes about 1.5 s and 750 MB, and
a 3-D grid of a million takes a few seconds.

A model is too large, and is refused with 2, if its expansion would have more than:
- 5,000,000 variables, connectors and components, counted together, or
- 5,000,000 equations, including those for connections, or
- 100,000,000 turns of loops and sums, counted together.

What's passed over in an `if` doesn't count. The message points to a place that adds to the count.
It usually comes at once, but millions of turns whose inner ranges differ take a few seconds to
count. A model of 5,000,000 equations needs over 2 GB.

It looks only at which unknowns each equation mentions. A model that passes can still be singular
in its numbers, as a circuit with no ground is, or one that says the same thing twice. It also
passes if an unknown's only equation has it in the condition of an `if` that isn't settled, or in a
branch of one that's never taken.

## Folding repeated lines
Every cell of a pack repeats the same few equations. `--fold` shows each once, and counts the rest:

    $ cat cells.eqs
    model Cell {
      unknown soc, v;
      voltage: v = 3 + soc;
      charge: der(soc) = -v / 100;
    }
    model Shelf { Cell cell[12]; }
    $ tmp/main --fold cells.eqs
    1. cell[1].v         from  cell[1].voltage: v = 3 + soc  (cells.eqs:3)  and 11 more like it
    2. der(cell[1].soc)  from  cell[1].charge: der(soc) = -v / 100  (cells.eqs:4)  and 11 more like it

    Shelf is structurally sound: 24 equations in 24 blocks.

Two equations are *alike* if they're differentiated equally often, or not at all, and either:
- they come from the same written equation, in any component and any turn of a loop. Having the same
  text or line isn't enough.
- both are `connection` equations, or both `unconnected`, made in any use of the same model, for the
  same potential or flow of the same kind of connector.

**A folded order works from top to bottom:** no equation, shown or counted, needs an unknown from a
later step. The blocks are taken in turn. A block of one equation joins the latest step that's made
of alike blocks of one equation, if it needs nothing from a step after that one. Otherwise it starts
a new step. A block of several equations stays a step of its own, and its alike lines become one.

So equations that take turns along a chain are shown turn by turn. The coolant in examples/pack.eqs
passes one cell after another, which adds three lines for each cell.

`--fold` works with the other options. It changes nothing in the ties, the last line, a faulty or a
brief report, or the exit code. A pack of a million equations takes about 2 s.

## Reducing the index
A correct model can tie its states together, as cells that share a heat port do. It's then of *high
index*, and is reported as faulty. `--reduce` differentiates equations as a solver would, each as
few times as it can:

    $ cat drive.eqs
    model Drive {
      unknown x, v, F;
      path: x = sin(time);
      speed: der(x) = v;
      force: 2 * der(v) = F;
    }
    $ tmp/main --reduce drive.eqs
    1. der(x, 2)  from  path: x = sin(time), differentiated 2 times  (drive.eqs:3)
    2. der(v)     from  speed: der(x) = v, differentiated once  (drive.eqs:4)
    3. F          from  force: 2 * der(v) = F  (drive.eqs:5)

    Tie at v: 2 states, with 0 free initial values.
      States:
        v
        x

    Drive is structurally sound: 3 equations in 3 blocks. It needs 2 equations differentiated.

Each variable is solved for at its highest order, and its lower orders count as known. `der(x, 2)`
is a second derivative, which only a report can write.

A *tie* is a group of differentiated equations that are connected by the variables that they
mention. Its count says how many initial values to give for its states. **It doesn't choose which
states to keep,** because that depends on the numbers. A state that's in no tie needs its own
initial value, as usual. `--brief` keeps each tie's first line.

If no amount of differentiating would do, the model is faulty. Its parts are then found with each
variable and its derivatives as one unknown, so ties aren't blamed. A model that's sound without
`--reduce` gets the same report with it.

The limits count a model before it's differentiated. A pack of a million equations takes about 4 s
and 1 GB to reduce, with one large tie or thousands of small ones, and so does a chain of a million
integrators. It can take minutes if many equations are tangled in one loop, and some of them need
differentiating a dozen times or more. One heated plate of 250,000 equations takes 100 s.

## Writing models

    connector Pin { potential v; flow i; }   // as many potentials as flows
    function ocv(soc);                       // a curve or a table, which needs no body

    model Cell {
      parameter R = 0.002, capacity;         // known, with or without a value
      input T;                               // the model that holds the cell gives it an equation
      unknown soc;
      Pin p, n;

      voltage: p.v - n.v = ocv(soc) + R * exp(300 / T) * p.i;   // a label is optional
      p.i + n.i = 0;
      capacity * der(soc) = p.i;
    }

    model Ground { Pin p; p.v = 0; }

    model 모듈 {
      parameter n = 4;
      Cell 셀[n](R = 0.003);                 // an array, numbered from 1
      Ground ground;
      unknown mean_soc;

      mean_soc = sum(셀[k].soc for k in 1:n) / n;
      for k in 1:n { 셀[k].T = 298; }
      for k in 1:n - 1 { connect(셀[k].p, 셀[k + 1].n); }
      connect(셀[1].n, ground.p);
    }

- Files are UTF-8, and names can be in any script. Definitions, declarations and equations can come
  in any order, and definitions in any file. Comments are `// …` or `/* … */`.
- `connect` joins two or more connectors, which are the model's own or its components'. At each
  junction the potentials are equal and the flows balance. An open connector's flows are 0.
- Where `der(x)` appears, `x` is a *state*. It counts as known, and `der(x)` is the unknown.
- Unknowns, inputs, connectors and components can be arrays, as in `T[rows, columns]`. Sizes,
  indexes and ranges are whole numbers, worked out from parameters and loop counters with
  `+ - * / ^`, `div`, `mod`, `min`, `max` and `abs`. `3.0` isn't one.
- Equations can also use `if … then … else …`, `< <= > >= == !=`, `and`, `or`, `not`, `time`, `pi`,
  `sign`, `sqrt`, `exp`, `log`, `log10`, `atan2`, and `sin`, `cos` and `tan` with their inverse and
  hyperbolic forms. Comparisons bind tightest, then `not`, then `and`, then `or`.

### Switches and boundaries

    for k in 1:n { T[k] = if k == 1 then 298 else T[k - 1] + 1; }

An `if` whose condition is *settled* counts as its chosen branch alone, for that component and that
turn of each loop or sum. If the branch is a whole number, so is the `if`, and it can serve in a
size, an index, a range or a parameter's value. These are settled:
- a comparison of two exact numbers, and an exact number alone, which is true unless it's 0
- `not` of something settled, and an `and` or an `or` of two settled sides
- an `and` with a side that's settled false, and an `or` with a side that's settled true, whatever
  the other side holds

An *exact* number is worked out as a fraction, with no rounding, so `0.1 + 0.2 == 0.3` is true. It
comes from numbers, loop counters and parameters with values, by `+ - * /`, whole powers, `min`,
`max`, `abs` and settled `if`s, and by `div` and `mod` of whole numbers. A parameter whose value is a
settled comparison, `and`, `or` or `not`, as in `parameter on = m == 1`, is the whole number 1 or 0.

**Nothing else is settled:** not a variable, `time`, `pi`, `sqrt(2)`, a parameter with no value, a
division by zero, or a chain such as `0 < k < 3`. Write that one as `0 < k and k < 3`. An `if` that
isn't settled mentions both of its branches, and the rest of its condition.

**Nor is a fraction that's too large to hold.** At each step, its numerator and denominator in lowest
terms have to be from -2^63 to 2^63 - 1, which is about 9.2e18. So `1e-18 > 0` is settled, and
`1e-19 > 0` isn't. A decimal of more than 38 significant digits or places may be too large as well.

The branch that isn't taken is passed over, and so is any settled piece of an `if`'s condition. It
mentions nothing, a `der` in it makes no state, and its indexes and ranges aren't checked. A misspelt
name there is still a mistake, and so is a parameter that depends on itself. Reports show each
equation as it was written.

A chain of `else if` pieces can be of any length, as a measured table needs.

## What's proved and what's tested
The proofs cover the middle of the job: from the expanded equations, with the variables that were
found in each, to the pairs, blocks and parts. **Reading and expanding your source, generating the
connection equations and wording the report are only tested.** The proofs hold for every run that
ends with an answer, and say nothing of how long it takes.

**Proved:**
- Every variable but the checked model's own inputs is one unknown, and is a state just if its
  derivative was found somewhere.
- The checker works from a *table* of which unknowns each equation mentions. It has just those that
  were found there, with a state's value counted as known.
- Each equation is paired with at most one unknown, which it mentions, and each unknown with at most
  one equation. No other pairing has more pairs.
- A system is called sound exactly when all of its equations and unknowns can be paired up.
- Every equation of a sound system is listed once, in one block. No block is empty, or depends on an
  unknown that's solved in a later one. No order of solving could split a block.
- A faulty system has at least one part.
- The overdetermined parts have exactly the equations that could be left over when as many pairs as
  possible are made. Each lists just the unknowns that its equations mention.
- The underdetermined parts have exactly the unknowns that could be left over in the same way. Each
  lists just the equations that mention its unknowns.
- Each part is connected, and has too many or too few equations, as its kind says. Nothing is listed
  twice, even in parts of different kinds.
- However the table's equations and unknowns are reordered, the parts are the same, and each lists
  the same equations and unknowns. Reordering the source text is only tested.
- With `--reduce`:
  - The table has just the variables that were found in each equation, and says which are under
    `der`.
  - A faulty model's parts are those of that table, so all of the above holds for them.
  - A sound model's equations are differentiated enough to pair them all, and no other choice that
    does so differentiates any equation less. Each variable's unknown is its highest order.
  - Its pairs and blocks follow the rules above, for the differentiated system.
  - Its ties are the connected pieces of the differentiated equations. Their states, their order and
    their counts of free initial values are only tested.
- With `--fold`:
  - No equation needs an unknown from a later step, and only alike blocks of one equation share a
    step. That a block joins a step whenever it can is only tested.
  - Each line of a solving order is shown or counted exactly once. A line that's shown is the first
    of the alike lines in its step, and counts just the rest of those.
  - Listing the lines, finding which are alike, and printing the steps in order are only tested.
- A sum, difference, product or quotient of two exact numbers is never rounded, if it has a value.
  Reading decimals, powers, comparisons, and when a result is too large to hold are only tested.
- A count of a model's size is refused just when it goes over its limit. The counting itself, and
  that the limits are the numbers given above, are only tested.

**Only tested:**
- On generated models, which have several files, nested components, arrays, loops, sums, switches
  and three kinds of connector:
  - that expanding them finds the same equations, unknowns and mentions as a plain version does
  - that the proved stages are put together rightly: that table is the one that's diagnosed, and the
    diagnosis gives the verdict
  - that the report shows the pairs, blocks, parts, states and "Look at" hints that it should, under
    the right names, and that a written equation's place is the line that it's on
  - that a model is too large just if it's over a limit, in any order of its source
  - that reordering the source text leaves the whole report the same, apart from its places
  - with `--reduce`, that the report shows the parts, or the orders, differentiations, blocks and
    ties, that a plain version finds, that reordering the source changes only its places, and that
    a model that's already sound gets the same report
  - with `--fold`, that the report is the usual one as a plain version folds it, that it can be solved
    from top to bottom, and that a faulty or a brief one doesn't change
- On generated conditions: that a model gets the same mentions and verdict as it does with each
  settled `if` replaced by its chosen branch, and that an exact number has the value that big
  integers give.
- Against a plain version: that a junction gets just its equations, however it's spelled, and for
  connectors with several potentials and flows.
- By examples: mistakes in the source, the rest of the syntax, which `connect` an equation points
  to, the high-index hint and exit codes.
- That the program gives an answer at all, and doesn't panic or run forever: on all of the above,
  and on a model at each limit.
- That a runaway size is refused within seconds, even beside another mistake: by examples.
- That its time follows the model's size: on generated grids of one to three dimensions, with neither
  `--reduce` nor `--fold`.
- That what a loop or a sum holds costs nothing while it's empty: on generated loops and sums.
- That a million equations take under a minute: on five models with `--reduce`, and three with
  `--fold`. Other models can take much longer to reduce.

src/checker.stet shows the stages in order. src/diagnosis.stet, src/reduction.stet,
src/guarantees.stet, src/flat.stet, src/steps.stet and src/listing.stet state the main claims, in
terms that src/blocks.stet, src/pieces.stet, src/spares.stet and src/plans.stet define. NOTES.md has
the finer rules.
