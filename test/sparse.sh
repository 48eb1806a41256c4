#!/bin/sh
# A loop that's usually empty should cost nothing for what it holds, on the turns when it's empty.
set -eu
. "$(dirname "$0")/common.sh"

table=$(seq 1 99 | awk '{ printf "if soc[j] < %s then %s else ", $1 / 100, 3 + $1 / 100 }')

# Takes a number of cells, a time limit, an exit code, and something that the program has to print.
expect_pack() {
  cat > m.eqs <<END
model Pack {
  parameter n = $1;
  unknown soc[n], v[n];
  for i in 1:n {
    der(soc[i]) = v[i];
    for j in 1:n {
      for once in 1:(if j == i then 1 else 0) { v[j] = $table 4.2; }
    }
  }
}
END
  code=0
  timeout "$2" "$PROGRAM" --brief m.eqs > out 2>&1 || code=$?
  if [ "$code" != "$3" ] || ! grep -qF "$4" out; then
    echo "n = $1: expected $3 and '$4', but got $code (124 is a timeout): $(cat out)"
    exit 1
  fi
}

# These should take under a second, and a few seconds.
expect_pack 1000 10 0 'Pack is structurally sound: 2,000 equations in 2,000 blocks.'
expect_pack 20000 60 2 'too large, with over 100,000,000 turns'

max_slowdown=8

# Takes a seed and a length, and prints a model in which some loops or sums lead to one that's
# usually empty. The seed chooses those, and whether that one holds a long equation, many equations
# or many loops. A connect of the model's own connector may come last in it.
draw_model() {
  awk -v seed="$1" -v length_="$2" "$awk_below"'
    function repeated(text,   all, count) {
      for (count = 0; count < length_; count++) all = all text
      return all
    }

    function loop(range, body) {
      return is_sum ? "sum(" body " for " range ")" : "for " range " { " body " }"
    }

    BEGIN {
      below(1); below(1)
      is_sum = below(3) == 0
      term = repeated(below(2) ? "x * j + " : "x * (if x < j then 1 else 2) + ") "x"
      if (is_sum) body = term
      else if (below(3) == 0) body = "0 = " term ";"
      else body = repeated(below(2) ? "0 = x;" : "for k in 1:1 { 0 = x; }")
      if (!is_sum && below(2)) body = body " connect(own, part.p);"

      body = loop("once in " (below(2) ? "1:(if j == i then 1 else 0)" : "j:i"), body)
      for (left = below(3); left > 0; left--) body = loop("w" left " in " (below(2) ? "1:2" : "j:j"), body)
      body = loop("i in 1:2", loop("j in 1:100000", body))
      print "connector Pin { potential v; flow i; } model Part { Pin p; }"
      print "model M { unknown x; Pin own; Part part; " (is_sum ? "0 = " body ";" : body) " }"
    }'
}

# Each model is timed against a short one of its own shape, so that a busy machine slows both. The
# added second is for reading the long one.
failures=0
for seed in $(seq 1 30); do
  draw_model "$seed" 1 > short.eqs
  draw_model "$seed" 3000 > long.eqs
  start=$(now_ms)
  "$PROGRAM" --brief short.eqs > out || [ $? = 1 ]
  limit_ms=$((($(now_ms) - start) * max_slowdown + 1000))
  code=0
  timeout "${limit_ms}e-3" "$PROGRAM" --brief long.eqs > out || code=$?
  if [ "$code" -gt 1 ]; then
    echo "model $seed exited with $code (124 is a timeout), in a longer form of: $(tail -n 1 short.eqs)"
    failures=$((failures + 1))
  fi
done

[ "$failures" = 0 ]
