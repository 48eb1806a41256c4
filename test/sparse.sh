#!/bin/sh
# A loop that's usually empty should cost nothing for what it holds, on the turns when it's empty.
set -eu

table=$(seq 1 99 | awk '{ printf "if soc[j] < %s then %s else ", $1 / 100, 3 + $1 / 100 }')

# Takes a number of cells, a time limit, an exit code, and something that the program has to print.
expect_pack() {
  cat > m.eqs <<END
model Pack {
  parameter n = $1;
  unknown soc[n], v[n];
  for i in 1:n {
    der(soc[i]) = v[i];
    for j in 1:n {
      for once in 1:(if j == i then 1 else 0) { v[j] = $table 4.2; }
    }
  }
}
END
  code=0
  timeout "$2" "$PROGRAM" --brief m.eqs > out 2>&1 || code=$?
  if [ "$code" != "$3" ] || ! grep -qF "$4" out; then
    echo "n = $1: expected $3 and '$4', but got $code (124 is a timeout): $(cat out)"
    exit 1
  fi
}

# These should take under a second, and a few seconds.
expect_pack 1000 10 0 'Pack is structurally sound: 2,000 equations in 2,000 blocks.'
expect_pack 20000 60 2 'too large, with over 100,000,000 turns'
