# Notes

## Open questions about the spec
None.

## Rules that must always hold
1. Each equation is paired with at most one unknown, which it mentions, and each unknown with at most one equation.
2. A sound model is never blamed, and a broken one never passes: no other pairing would make more pairs.
3. I'm shown exactly the equations that could be the spare ones, and exactly the unknowns that could be left without an equation.
4. Reordering my source never changes which parts are diagnosed, the ties, how often an equation is differentiated, or whether the model is too large.
5. A solving order works from top to bottom, folded or not: no equation, shown or counted, needs an unknown from a later block or step.
6. Every equation of a solving order is in exactly one block. It's shown once, or with `--fold` it may instead be counted once, on a line whose equation is alike.
7. Equations share a block only if they must be solved together.
8. Joining connectors gives each junction just the equations that it needs, however I spell the connections.
9. A model that's accepted gets the same verdict, parts and blocks as it would with each settled `if` replaced by its chosen branch. An `if` on exact numbers is settled.
10. With `--reduce`, no equation is differentiated more often than it has to be, and rules 1 to 7 hold for what's reported.

## Other rules that a user would notice

### The source
- Connections follow Modelica's rules, but the program doesn't read Modelica files.
- A line ends with LF, CR LF or CR, and nothing else ends a `//` comment.
- Names are compared after Unicode composition (NFC), and case matters.
- A declaration can use only its own model's parameters. A parameter is a single number, a setting applies to every element of an array, and a connector holds no arrays.
- `der` takes one variable. For a second derivative, declare another unknown for the first.
- The checked model's own inputs count as known. With `--reduce` they're known at every order.

### Numbers and conditions
- A number is whole only if whole numbers led to it at every step, so `7 / 2 * 2` and `max(3, 0.5)` aren't. A power's exponent has to be whole, and can be negative, so `2 ^ -1` is exact and `2 ^ 2.0` isn't.
- `div` rounds down, and `mod` has its divisor's sign. A range whose end is below its start is empty.
- A `sum` is never an exact number, so a comparison with one isn't settled.
- A condition is 1 or 0 only as all of a parameter's value or setting, or as the chosen branch of one. So `x[m == 1]` is a mistake, and `parameter n = (m == 1) + 1` has no value.
- A settled `and` or `or` is passed over wherever it stands between an `if` and its `then`, even inside a comparison. Elsewhere it isn't, so `z = 1 or x > 0` mentions `x`. Nothing else is simplified, so `0 * x` mentions `x` too.

### Mistakes and limits
- Only one mistake is reported, which needn't be the earliest in the source. A bad range is reported before a bad index in an equation or a `connect`. A model that's over several limits is told of one, and one that also has another mistake may be told of that instead.
- Names, what they may be used for and how many indexes they take are checked in every model, before any parameter has a value. The values of sizes and indexes are checked only in the model that's expanded.
- An index or a declaration can't name a variable, even in a branch that's passed over, so `x[if 1 then 2 else y]` is a mistake.
- Connecting a connector to itself is a mistake, and so is a model that contains itself. Repeating a connection or a label isn't.
- Expressions and loops can each nest 500 deep, which keeps them within the stack. An `if` straight after `else` isn't nesting, but one in parentheses there is.
- The checked model itself and parameters don't count toward the 5,000,000 variables, connectors and components. Inputs and a connector's variables do.
- Running out of memory exits with 102, unless the system kills the program before then. A closed output pipe ends the program quietly with 141.

### Solving orders
- Within a block, the pairing that's shown is one of several, and means nothing more.
- A junction's potentials are each set equal to those of one connector: the first by name and index, with the model's own before its components'.
- An order is written like an index, with no commas, as in `der(x, 1000)`. A count has them, as in `differentiated 1,000 times`.
- Neither the checked model's own input nor an equation that isn't differentiated joins equations into a tie.
- A tie's states include those that its equations mention only under `der`. They're in the order in which parts list states, and ties are in the order of their first states.
- The blocks that a folded step counts can need each other, as `x[k] = x[k - 1]` does. They're solved in the order in which they're listed without `--fold`.
- For `--fold`, two kinds of connector are different even if they have the same members. An `unconnected` equation is made in the model that leaves the connector open, which for the checked model's own connectors is that model.
- If a model has two written equations with the same label and text, at the same turn of their loops, they're listed in the order of the source. So swapping them can change which line of their block gets a count with `--fold`.

### Faulty models
- A part is a connected piece of the overdetermined or underdetermined equations and unknowns. An underdetermined one includes all that depends on what's missing.
- "Look at" names each model that touches a part and whose own count is off in the same direction. A model answers for its unknowns and its connectors' potentials, and for its components' inputs and flows. It's a hint: a model that supplies an equation for a component's `unknown`, and not an `input`, makes both counts look off.
- A model of high index gets a note that says so and suggests `--reduce`. The note on open connectors comes after that one, and an empty array of connectors doesn't bring it.
- With `--reduce`, a faulty model's report has plain names, no states and no note on high index.
