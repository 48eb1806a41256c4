#!/bin/sh
# The time that a model takes should follow its size, whatever its shape and whichever of its
# equations come first. This draws grids, and times each against a model of the same size whose
# equations have nothing to do with each other.
set -eu
. "$(dirname "$0")/common.sh"

size=125000
max_neighbors=6
max_slowdown=8

# Takes a seed, and prints a grid of about `size` unknowns, in one to three dimensions. The seed
# chooses the neighbors that a point is tied to, how deep each face's equations reach, the labels
# and the order of the loops. One face may have no equations, or two sets of them.
draw_grid() {
  awk -v seed="$1" -v size="$size" -v max_neighbors="$max_neighbors" "$awk_below"'
    function element(   axis, text) {
      for (axis = 1; axis <= axes; axis++) text = text (axis > 1 ? ", " : "") at[axis]
      return "T[" text "]"
    }

    # Loops over the inside of each axis before `face`, and the whole of each axis after it.
    function equation(face, terms,   text, depth, axis) {
      text = "law" below(4) ": 0 = " terms ";"
      for (depth = 1; depth <= axes; depth++) {
        axis = order[depth]
        if (axis != face) text = "for k" axis " in " (axis < face ? "2:n - 1" : "1:n") " { " text " }"
      }
      print text
    }

    BEGIN {
      below(1)
      axes = substr("122333", 1 + below(6), 1) + 0
      for (axis = 1; axis <= axes; axis++) {
        other = 1 + below(axis); order[axis] = order[other]; order[other] = axis
        at[axis] = "n"
      }
      print "model Grid { parameter n = " int(size ^ (1 / axes) + 0.5) "; unknown " element() ";"

      for (axis = 1; axis <= axes; axis++) at[axis] = "k" axis
      terms = element()
      for (left = max_neighbors - below(3); left > 0; left--) {
        for (axis = 1; axis <= axes; axis++) at[axis] = "k" axis " + " (below(3) - 1)
        terms = terms " + " element()
      }
      equation(axes + 1, terms)

      flawed = below(6 * axes)
      for (side = 0; side < 2 * axes; side++) {
        face = 1 + int(side / 2)
        for (axis = 1; axis <= axes; axis++) at[axis] = "k" axis
        terms = "time"
        for (depth = below(3); depth >= 0; depth--) {
          at[face] = side % 2 ? "n - " depth : 1 + depth
          terms = terms " + " element()
        }
        for (copies = side == flawed ? 2 * below(2) : 1; copies > 0; copies--) equation(face, terms)
      }
      print "}"
    }'
}

cat > plain.eqs <<END
model Plain {
  unknown T[$size, 1, 1];
  for k in 1:$size { 0 = sum(T[k + 0, 1 + 0, 1 + 0] for j in 0:$max_neighbors); }
}
END

# The plain model is timed afresh for each grid, so that a busy machine slows both.
failures=0
for seed in $(seq 1 40); do
  draw_grid "$seed" > grid.eqs
  start=$(now_ms)
  "$PROGRAM" --brief plain.eqs > out
  limit_ms=$((($(now_ms) - start) * max_slowdown))
  code=0
  timeout "${limit_ms}e-3" "$PROGRAM" --brief grid.eqs > out || code=$?
  case "$code $(tail -n 1 out)" in
    "0 Grid is structurally sound: "* | "1 Grid can't be solved: "*) continue ;;
    124*) echo "grid $seed took over $max_slowdown times as long as a plain model:" ;;
    *) echo "grid $seed got no verdict, and exited with $code:" ;;
  esac
  cat grid.eqs
  failures=$((failures + 1))
done

[ "$failures" = 0 ]
