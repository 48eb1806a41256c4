# Reviews

## 2027-01-07, at e5a748a
One bug, which is a delay. I found no wrong verdict, part, block, tie or folded count, and no panic.

### Bug: a runaway loop isn't refused in seconds if the loop around it also holds a bad range

    connector Pin { potential v; flow i; }
    model Cell { Pin p; p.v = 0; }
    model Pack {
      parameter n = 100000;
      Pin bus;
      Cell cell[n];
      for k in 1:n {
        for j in 1:k / 2 { }
        for j in 1:k { connect(bus, cell[j].p); }
      }
    }

- **Right answer:** exit 2 within seconds, with either "too large" or the mistake in `k / 2`. It has
  5 billion turns, and README.md says that such a model is refused at once or in a few seconds. With
  line 8 removed, or with `cell[n].p` in place of `bus`, it's refused in under 0.1 s.
- **What it did:** it printed nothing for 93 s, and then reported `k / 2`. With `n = 30000` that took
  9 s. A like model of two outer turns, whose `connect` loop is `1:10^(15 * (k - 1))`, was still
  running when I stopped it after 20 s.

### For the owner to decide
README.md or NOTES.md names each of these gaps. I tried them, and each could hurt a user.

1. **`--reduce` is slow on smaller and plainer models than README.md warned of.** This plate has
   250,500 equations, and takes 100 s. Without `--reduce` it takes 1.3 s, and the report suggests
   `--reduce`. With `n = 1000`, I stopped it after 530 s. No pack that I tried was slow.

       model Plate {
         parameter n = 500;
         unknown T[n, n], heater[n];
         for i in 1:n {
           mean: sum(T[k, i] for k in 1:n) / n = 298;
           for k in 1:n {
             heat: der(T[i, k]) = (if k > 1 then T[i, k - 1] else heater[i])
               + (if k < n then T[i, k + 1] else 0) + (if i > 1 then T[i - 1, k] else 0)
               + (if i < n then T[i + 1, k] else 0) - 4 * T[i, k];
           }
         }
       }

2. **A condition that looks constant can be left unsettled with no warning, so a broken model
   passes.** This one is called sound, though nothing determines `x[2]` or `x[3]`, since `3 / 2`
   isn't whole. With `n = 4` it's rightly called faulty. `parameter mode = 1.0` with `if mode == 1`,
   and `parameter on = m == 1` with `if on`, let a broken model pass in the same way.

       model M {
         parameter n = 3;
         unknown x[n], y;
         y = 1;
         for k in 1:n { 0 = if k <= n / 2 then x[k] else y; }
       }

3. **Other models that no solver could solve are called sound:** examples/pack.eqs with no ground,
   `x + y = 1` written twice, `x = 1; x = R * y;` with `parameter R = 0`, and
   `y = 1; y = if x > 0 then 1 else 0;`.
4. **"Look at" can name the wrong model.** Here `M` has no equation for `y`, but only `C` is named:
   `model C { unknown T, x; x = T; } model M { C c; unknown y; c.T = y; }`.

### What I tried
- The 24 given cases, which all match.
- 5,000 small random systems, shuffled, with and without `--reduce`, against a brute-force version of
  my own: verdicts, faulty equations and unknowns, solving order, differentiations and free values.
- 20,000 damaged copies of the examples, with `--reduce --fold`. All exited with 0, 1 or 2.
- With `--reduce`, 28 packs, ladders, plates, pendulums and dense systems of up to a million
  equations, which each took under 6 s, and 1,500 random grids of 40,000, which led to the first gap.
  I folded five of the largest, and their counts add up.
- Whole numbers at their ends, empty models, connectors and arrays, nesting near 500, names such as
  `time` and `der`, comments within comments, Hangul, a byte order mark and mixed line ends.
- A file given twice, a folder, a file name that isn't UTF-8, a full or closed output, and a report
  piped back in.

## 2027-01-07, again, at d203bdf
One new bug, which is also a delay. I found no wrong verdict, part, block or folded count, and no
panic. The code hasn't changed since the review above, so its bug is still open too.

### Bug: a small model takes minutes if it has a long equation in a loop that's usually empty
There's no `if` statement, so a loop of 0 or 1 turns is how to write an equation for only some pairs
of cells. This script prints such a model, with a voltage table of 100 pieces. It has no mistake.

    table = " ".join(f"if soc[j] < {k / 100} then {3 + k / 100} else" for k in range(1, 100))
    print("""model Pack {
      parameter n = 1000;
      unknown soc[n], v[n];
      for i in 1:n {
        der(soc[i]) = v[i];
        for j in 1:n {
          for once in 1:(if j == i then 1 else 0) { v[j] = %s 4.2; }
        }
      }
    }""" % table)

- **Right answer:** sound, within a second or so. It has 2,000 equations, and 1% of the turns that
  are allowed. With `j in i:i`, which gives the same equations, it takes 0.1 s, and so it does with
  the table left out. With `n = 20000` it should be refused as too large, and README.md says that
  takes a few seconds. With the table left out, that takes 4.5 s.
- **What it did,** with `--brief`: the right verdict came after 60 s, and with `n = 2000` after 261 s.
  With `n = 20000`, it had printed nothing when I stopped it after 300 s.
- It doesn't take a table. I put 20 equations of one line each, with no `if`, in such a loop. A pack
  of 4,416 cells took 50 s, against 0.2 s for the same equations from a direct loop. One of 44,160
  took 199 s to be refused.

### For the owner to decide
README.md or NOTES.md names each of these, and the review above doesn't.

1. **A correct component that's checked alone can be called faulty.**
   `--model Resistor examples/parts.eqs` reports an overdetermined and an underdetermined part, and
   so does `Cell`, since their pins count as open. The report doesn't say that this is to be expected.
2. **A range that's written backwards drops its connections with no warning.** With `n:1` in the last
   loop of examples/pack.eqs, no cell touches the cooling plate. The last line is just as before:
   sound, with 44 equations in 30 blocks.
3. **No limit counts parameters, though they can take most of the memory.** A million components of
   one equation each need 650 MB with one parameter, and 4.5 GB with 100.
4. **A flat table counts as nesting.** An `else if` chain of 500 pieces is refused as "nested more
   than 500 deep", and one of 499 is accepted.

### What I tried
- 5,000 random models with nested components, arrays and three kinds of connector, against a version
  of my own: verdicts, connection equations and the models that they're placed in, faulty equations
  and unknowns, solving order, and each folded line and count. About 2,000 of them were sound.
- For time, 4,000 random chains and grids of about 60,000 unknowns, most of them faulty, with sums
  over rows and over everything. Then 4,000 random packs of about 100,000 equations with `--reduce`,
  in series, in parallel and in ladders, with capacitors, inductors and shared heat ports. None took
  a second.
- Large source text, as an exporter would write it: 300,000 equations with chained parameters, 100,000
  cells declared one by one, 100,000 models, a `connect` of 100,000, and components 10,000 deep. Each
  took under 3 s. A component with 100,000 settings took 13 s, which no real model would have.
- The deepest loops around the deepest expressions, of five kinds. None overflowed the stack, though
  some took up to 37 s. A report of 4.6 GB reached its last line.
- Each example cut short at every character, which always exited with 2. A link, pipes, `-` twice,
  UTF-16, CP949, odd and repeated options, and huge powers.
