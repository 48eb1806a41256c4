#!/bin/sh
# Reduces models of about a million equations, with ties of several shapes.
set -eu

parts='
connector Heat { potential T; flow Q; }
model Cell { Heat h; unknown T, soc; der(soc) = -1; 900 * der(T) = h.Q + soc; h.T = T; }
model Group { parameter n; Heat h; Cell c[n]; for k in 1:n { connect(h, c[k].h); } }
model Chain {
  parameter n;
  input u;
  unknown x[n];
  x[1] = time;
  for k in 1:n { der(x[k]) = if k < n then x[k + 1] else u; }
}'

# Takes the body of a model, an exit code, how many ties it has, and the end of its verdict.
expect_reduced() {
  echo "$parts model M { $1 }" > m.eqs
  code=0
  # It should take a few seconds.
  timeout 60 "$PROGRAM" --reduce --model M m.eqs > out || code=$?
  ties=$(grep -c '^Tie at' out || true)
  case "$code $ties $(tail -n 1 out)" in
    "$2 $3 M "*"$4") ;;
    *)
      echo "$1: expected $2, $3 ties and '$4'"
      echo "but got $code (124 is a timeout), $ties ties and '$(tail -n 1 out)'"
      exit 1
      ;;
  esac
}

# Each cell's contact and its connection are differentiated.
expect_reduced 'Group g(n = 250000);' 0 1 'It needs 500,000 equations differentiated.'
grep -qxF 'Tie at g.c[1].T: 250,000 states, with 1 free initial value.' out
expect_reduced 'Group g[25000](n = 10);' 0 25000 'It needs 500,000 equations differentiated.'

# The one real fault isn't buried among the ties.
expect_reduced 'Group g[25000](n = 10); unknown lost;' 1 0 'with 1 underdetermined part.'

expect_reduced 'Chain c(n = 1000000);' 0 1 'It needs 1,000,000 equations differentiated.'
grep -qF 'c: x[1] = time, differentiated 1,000,000 times' out

# Chains of every length from 1 to 1,400, whose inputs are all solved together.
chains=$(for n in $(seq 1 1400); do
  echo "Chain c$n(n = $n); c$n.u = z[$n] + y;"
done)
expect_reduced "$chains unknown y, z[1400]; y = sum(z[k] for k in 1:1400);" 0 1400 \
  'It needs 980,700 equations differentiated.'
