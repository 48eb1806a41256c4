#!/bin/sh
# Folds the solving orders of models of about a million equations.
set -eu

examples=$(dirname "$0")/../examples

# Takes how many equations there are, how many lines they fold into, and the program's arguments.
expect_folded() {
  expected="$1 equations on $2 lines"
  shift 2
  # It should take a few seconds.
  timeout 60 "$PROGRAM" --fold "$@" > out || { echo "$*: exit code $? (124 is a timeout)"; exit 1; }
  found=$(tr -d , < out | awk '
    /  from  / { lines++ }
    / more like it$/ { others += $(NF - 3) }
    END { print lines + others " equations on " lines " lines" }')
  [ "$found" = "$expected" ] || { echo "$*: expected $expected, but got $found"; exit 1; }
}

# The coolant passes the cells in turn, so each of them adds three lines.
sed 's/parameter n = 3/parameter n = 80000/' "$examples/pack.eqs" > pack.eqs
expect_folded 960008 240017 "$examples/parts.eqs" pack.eqs

# Each small block stays a step of its own.
cat > loops.eqs <<'END'
model Loop { unknown x[3], total; for k in 1:3 { x[k] = k * total; } x[1] + x[2] + x[3] = 1; }
model Loops { Loop loop[250000]; }
END
expect_folded 1000000 500000 loops.eqs

# No two links are differentiated equally often, so nothing folds.
cat > chain.eqs <<'END'
model Chain { unknown x[1000000]; x[1] = time; for k in 1:999999 { der(x[k]) = x[k + 1]; } }
END
expect_folded 1000000 1000000 --reduce chain.eqs
