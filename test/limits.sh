#!/bin/sh
# Tries the limits on a model's size.
set -eu

# Takes a model, and the limit that its message has to give.
expect_too_large() {
  echo "$1" > m.eqs
  code=0
  timeout 10 "$PROGRAM" m.eqs > out 2> err || code=$?
  if [ "$code" != 2 ] || [ -s out ] || ! grep -q "^m.eqs:[0-9]*:[0-9]*: .*too large.* $2" err; then
    echo "$1: expected it to be too large, but got exit code $code (124 is a timeout): $(cat err)"
    exit 1
  fi
}

expect_too_large 'model M { for k in 1:10^15 { } }' '100,000,000 turns'
expect_too_large 'model Group { unknown T[46000]; } model Pack { Group g[96000]; }' '5,000,000 variables'
expect_too_large 'model M { for i in 1:10^6 { for j in 1:i { 0 = 0; } } }' '5,000,000 equations'
expect_too_large 'model M { unknown x; 0 = sum(sum(x for j in 1:10^4) for i in 1:10^4); }' '100,000,000 turns'

# There's no array here, but each model holds two of the next.
doubling=$(for n in $(seq 1 60); do echo "model L$n { L$((n + 1)) a, b; }"; done)
expect_too_large "$doubling model L61 {}" '5,000,000 variables'

# This has 5 billion turns and a bad range, and either may be named.
cat > m.eqs <<'END'
connector Pin { potential v; flow i; }
model Cell { Pin p; p.v = 0; }
model Pack {
  parameter n = 100000;
  Pin bus;
  Cell cell[n];
  for k in 1:n {
    for j in 1:k / 2 { }
    for j in 1:k { connect(bus, cell[j].p); }
  }
}
END
code=0
timeout 10 "$PROGRAM" m.eqs > out 2> err || code=$?
if [ "$code" != 2 ] || [ -s out ] || ! grep -q -e 'too large' -e "^m.eqs:8:16: .*whole number" err; then
  echo "expected a runaway loop to be refused, but got exit code $code (124 is a timeout): $(cat err)"
  exit 1
fi

# Takes a model, and the start of its verdict.
expect_checked() {
  echo "$1" > m.eqs
  "$PROGRAM" --brief m.eqs > out 2> err || true
  if ! tail -n 1 out | grep -q "^$2"; then
    echo "$1: expected '$2', but got: $(cat out err)"
    exit 1
  fi
}

# The first is exactly at two of the limits, and the second at the other.
expect_checked 'model M { unknown x[5000000]; for k in 1:5000000 { x[k] = 1; } }' \
  'M is structurally sound: 5,000,000 equations'
expect_checked 'model M { unknown x; 0 = sum(x for k in 1:10^8); }' \
  'M is structurally sound: 1 equation'
