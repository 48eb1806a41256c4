# Notes

## Open questions about the spec
- **Which language are the models written in?** SPEC.md names none, so the program reads a small one of its own. Its connections follow Modelica's rules, but it doesn't read Modelica files.
- **What does a derivative count as?** SPEC.md doesn't mention time, but batteries charge and warm up. Where `der(x)` appears, `x` is taken as known from the last time step, and `der(x)` is the unknown.

## Rules that must always hold
1. Each equation is paired with at most one unknown, which it mentions, and each unknown with at most one equation.
2. A sound model is never blamed, and a broken one never passes: no other pairing would make more pairs.
3. I'm shown exactly the equations that could be the spare ones, and exactly the unknowns that could be left without an equation.
4. Reordering my source never changes which parts are diagnosed.
5. No block depends on an unknown that's solved in a later block, and every equation is in exactly one block.
6. Equations share a block only if they must be solved together.
7. Joining connectors gives each junction just the equations that it needs, however I spell the connections.
