#!/bin/sh
# Checks a solid block of half a million temperatures, each tied to all that are around it.
set -eu

cat > block.eqs <<'END'
model Block {
  parameter n = 80;
  unknown T[n, n, n];

  for y in 2:n - 1 { for x in 2:n - 1 { for z in 2:n - 1 {
    transfer: 27 * T[x, y, z] =
      sum(sum(sum(T[i, j, k] for i in x - 1:x + 1) for j in y - 1:y + 1) for k in z - 1:z + 1);
  } } }

  for y in 1:n { for z in 1:n {
    cooled: T[1, y, z] = 298;
    insulated: T[n, y, z] = T[n - 1, y, z];
  } }

  for x in 2:n - 1 {
    for z in 1:n { insulated: T[x, 1, z] = T[x, 2, z]; insulated: T[x, n, z] = T[x, n - 1, z]; }
    for y in 2:n - 1 { insulated: T[x, y, 1] = T[x, y, 2]; insulated: T[x, y, n] = T[x, y, n - 1]; }
  }
}
END

# It should take a few seconds.
timeout 60 "$PROGRAM" --brief block.eqs > out || { echo "exit code $? (124 is a timeout)"; exit 1; }

# Each of the 80^2 cooled points is solved alone, and then all the others together.
expected="Block is structurally sound: 512,000 equations in 6,401 blocks. The largest has 505,600 equations."
[ "$(cat out)" = "$expected" ] || { echo "expected '$expected', but got '$(cat out)'"; exit 1; }
