# Reviews

## 2027-01-07, at e5a748a
One bug, which is a delay. I found no wrong verdict, part, block, tie or folded count, and no panic.

### Bug: a runaway loop isn't refused in seconds if the loop around it also holds a bad range

    connector Pin { potential v; flow i; }
    model Cell { Pin p; p.v = 0; }
    model Pack {
      parameter n = 100000;
      Pin bus;
      Cell cell[n];
      for k in 1:n {
        for j in 1:k / 2 { }
        for j in 1:k { connect(bus, cell[j].p); }
      }
    }

- **Right answer:** exit 2 within seconds, with either "too large" or the mistake in `k / 2`. It has
  5 billion turns, and README.md says that such a model is refused at once or in a few seconds. With
  line 8 removed, or with `cell[n].p` in place of `bus`, it's refused in under 0.1 s.
- **What it did:** it printed nothing for 93 s, and then reported `k / 2`. With `n = 30000` that took
  9 s. A like model of two outer turns, whose `connect` loop is `1:10^(15 * (k - 1))`, was still
  running when I stopped it after 20 s.

### For the owner to decide
README.md or NOTES.md names each of these gaps. I tried them, and each could hurt a user.

1. **`--reduce` is slow on smaller and plainer models than README.md warned of.** This plate has
   250,500 equations, and takes 100 s. Without `--reduce` it takes 1.3 s, and the report suggests
   `--reduce`. With `n = 1000`, I stopped it after 530 s. No pack that I tried was slow.

       model Plate {
         parameter n = 500;
         unknown T[n, n], heater[n];
         for i in 1:n {
           mean: sum(T[k, i] for k in 1:n) / n = 298;
           for k in 1:n {
             heat: der(T[i, k]) = (if k > 1 then T[i, k - 1] else heater[i])
               + (if k < n then T[i, k + 1] else 0) + (if i > 1 then T[i - 1, k] else 0)
               + (if i < n then T[i + 1, k] else 0) - 4 * T[i, k];
           }
         }
       }

2. **A condition that looks constant can be left unsettled with no warning, so a broken model
   passes.** This one is called sound, though nothing determines `x[2]` or `x[3]`, since `3 / 2`
   isn't whole. With `n = 4` it's rightly called faulty. `parameter mode = 1.0` with `if mode == 1`,
   and `parameter on = m == 1` with `if on`, let a broken model pass in the same way.

       model M {
         parameter n = 3;
         unknown x[n], y;
         y = 1;
         for k in 1:n { 0 = if k <= n / 2 then x[k] else y; }
       }

3. **Other models that no solver could solve are called sound:** examples/pack.eqs with no ground,
   `x + y = 1` written twice, `x = 1; x = R * y;` with `parameter R = 0`, and
   `y = 1; y = if x > 0 then 1 else 0;`.
4. **"Look at" can name the wrong model.** Here `M` has no equation for `y`, but only `C` is named:
   `model C { unknown T, x; x = T; } model M { C c; unknown y; c.T = y; }`.

### What I tried
- The 24 given cases, which all match.
- 5,000 small random systems, shuffled, with and without `--reduce`, against a brute-force version of
  my own: verdicts, faulty equations and unknowns, solving order, differentiations and free values.
- 20,000 damaged copies of the examples, with `--reduce --fold`. All exited with 0, 1 or 2.
- With `--reduce`, 28 packs, ladders, plates, pendulums and dense systems of up to a million
  equations, which each took under 6 s, and 1,500 random grids of 40,000, which led to the first gap.
  I folded five of the largest, and their counts add up.
- Whole numbers at their ends, empty models, connectors and arrays, nesting near 500, names such as
  `time` and `der`, comments within comments, Hangul, a byte order mark and mixed line ends.
- A file given twice, a folder, a file name that isn't UTF-8, a full or closed output, and a report
  piped back in.
