# Notes

## Open questions about the spec
None.

## Rules that must always hold
1. Each equation is paired with at most one unknown, which it mentions, and each unknown with at most one equation.
2. A sound model is never blamed, and a broken one never passes: no other pairing would make more pairs.
3. I'm shown exactly the equations that could be the spare ones, and exactly the unknowns that could be left without an equation.
4. Reordering my source never changes which parts are diagnosed.
5. No block depends on an unknown that's solved in a later block, and every equation is in exactly one block.
6. Equations share a block only if they must be solved together.
7. Joining connectors gives each junction just the equations that it needs, however I spell the connections.
8. A model that's accepted gets the same verdict, parts and blocks as it would with each settled `if` replaced by its chosen branch. An `if` on exact numbers is settled.
9. Whether a model is too large never depends on the order of its source.
10. With `--reduce`, no equation is differentiated more often than it has to be, and rules 1 to 6 hold for what's reported.
11. A model that's sound without `--reduce` gets exactly the same report with it.
12. Reordering my source never changes the ties, or how often an equation is differentiated.
13. With `--fold`, every equation of a solving order is shown or counted exactly once, on a line whose equation is alike.
14. `--fold` changes only how a solving order is shown. The blocks, the ties, the verdict and the exit code stay the same, and so does a faulty or a brief report.
15. A folded order works from top to bottom: no equation of it, shown or counted, needs an unknown from a later step.

## Other rules that a user would notice
- Models are written in the program's own language. Its connections follow Modelica's rules, but it doesn't read Modelica files.
- An unknown in a condition that isn't settled counts as mentioned, so `y = 1; y = if x > 0 then 1 else 0;` passes, solved for `x`.
- A settled `and` or `or` is passed over wherever it stands between an `if` and its `then`, even inside a comparison. Elsewhere it isn't, so `z = 1 or x > 0` mentions `x`. Nothing else is simplified, so `0 * x` mentions `x` too.
- An index or a declaration can't name a variable, even in a branch that's passed over, so `x[if 1 then 2 else y]` is a mistake. Names, what they may be used for and how many indexes they take are checked in every model, before any parameter has a value.
- A condition is 1 or 0 only as all of a parameter's value or setting, or as the chosen branch of one. So `x[m == 1]` is a mistake, and `parameter n = (m == 1) + 1` has no value.
- A `sum` is never an exact number, so a comparison with one isn't settled.
- A missing ground isn't noticed, and nor is an equation that's repeated in place of a missing one.
- `der` takes one variable. For a second derivative, declare another unknown for the first.
- The checked model's own inputs count as known, and its own connectors as open on the outside. The note that says so comes after any on high index. An empty array of connectors doesn't bring it.
- A junction's potentials are each set equal to those of one connector: the first by name and index, with the model's own before its components'.
- A part is a connected piece of the overdetermined or underdetermined equations and unknowns. An underdetermined one includes all that depends on what's missing. A faulty model gets no solving order.
- "Look at" names each model that touches a part and whose own count is off in the same direction. A model answers for its unknowns and its connectors' potentials, and for its components' inputs and flows. It's a hint: a model that supplies an equation for a component's `unknown`, and not an `input`, makes both counts look off.
- A model of high index, such as two capacitors in parallel, is reported as faulty, with a note that says so and suggests `--reduce`.
- With `--reduce`, a variable and its derivatives count as one unknown for the verdict and the parts. A faulty model's report has plain names, no states and no note on high index.
- With `--reduce`, the checked model's own inputs are known at every order, and don't join equations into a tie. Nor does an equation that isn't differentiated.
- A tie's states include those that its equations mention only under `der`. They're in the order in which parts list states, and ties are in the order of their first states.
- An order is written like an index, with no commas, as in `der(x, 1000)`. A count has them, as in `differentiated 1,000 times`.
- The limits count a model before it's differentiated.
- Within a block, the pairing that's shown is one of several, and means nothing more.
- The blocks that a folded step counts can need each other, as `x[k] = x[k - 1]` does. They're solved in the order in which they're listed without `--fold`.
- For `--fold`, two kinds of connector are different even if they have the same members. An `unconnected` equation is made in the model that leaves the connector open, which for the checked model's own connectors is that model.
- If a model has two written equations with the same label and text, at the same turn of their loops, they're listed in the order of the source. So swapping them can change which line of their block gets a count with `--fold`.
- Only one mistake is reported, which needn't be the earliest in the source. A bad range is reported before a bad index in an equation or a `connect`. Names are checked in every model, but sizes and indexes only in the one that's expanded.
- A declaration can use only its own model's parameters. A parameter is a single number, a setting applies to every element of an array, and a connector holds no arrays.
- A number is whole only if whole numbers led to it at every step, so `7 / 2 * 2` and `max(3, 0.5)` aren't. A power's exponent has to be whole, and can be negative, so `2 ^ -1` is exact and `2 ^ 2.0` isn't.
- `div` rounds down, and `mod` has its divisor's sign. A range whose end is below its start is empty.
- Connecting a connector to itself is a mistake, and so is a model that contains itself. Repeating a connection or a label isn't.
- A line ends with LF, CR LF or CR, and nothing else ends a `//` comment.
- Names are compared after Unicode composition (NFC), and case matters.
- Expressions and loops can each nest 500 deep, which keeps them within the stack. An `if` straight after `else` isn't nesting, however long the chain, but one in parentheses there is.
- The checked model itself and parameters don't count toward the 5,000,000 variables, connectors and components. Inputs and a connector's variables do. A model that's over several limits is told of one, and one that also has another mistake may be told of that instead.
- A model within the limits can still need several GB. Running out of memory exits with 102, unless the system kills the program before then.
- A closed output pipe ends the program quietly with 141.
