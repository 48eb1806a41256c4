#!/bin/sh
# Checks a pack of about a million equations: as it is, with one missing, and with one too many.
set -eu

examples=$(dirname "$0")/../examples
sed 's/parameter n = 3/parameter n = 80000/' "$examples/pack.eqs" > pack.eqs

# Takes a sed command for the parts, an exit code, and the report's last line.
expect_verdict() {
  sed "$1" "$examples/parts.eqs" > parts.eqs
  code=0
  "$PROGRAM" parts.eqs pack.eqs > out || code=$?
  if [ "$code" != "$2" ] || [ "$(tail -n 1 out)" != "$3" ]; then
    echo "after '$1', expected $2 and '$3', but got $code and '$(tail -n 1 out)'"
    exit 1
  fi
}

# Each cell brings 12 equations. Five of them are in the loop that the current runs through.
expect_verdict '' 0 \
  "Pack is structurally sound: 960,008 equations in 560,009 blocks. The largest has 400,000 equations."
[ "$(grep -c '  from  ' out)" = 960008 ]

expect_verdict '/ohm:/d' 1 \
  "Pack can't be solved: it has 960,007 equations for 960,008 unknowns, with 1 underdetermined part."
grep -q 'Look at Resistor .* too few' out

expect_verdict '/ohm:/p' 1 \
  "Pack can't be solved: it has 960,009 equations for 960,008 unknowns, with 1 overdetermined part."
grep -q 'Look at Resistor .* too many' out
