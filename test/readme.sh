#!/bin/sh
# Runs each command that README.md shows after a `$`, and expects just the output that's shown.
set -eu

project=$(dirname "$0")/..
mkdir tmp
ln -s "$PROGRAM" tmp/main
cp -R "$project/examples" .

# An example runs from its first command to the next line of prose, less the blank lines at its end.
awk '
  /^    \$ / { is_example = 1 }
  /^[^ ]/ { is_example = 0; blanks = "" }
  is_example && /^$/ { blanks = blanks "\n"; next }
  is_example { print blanks substr($0, 5); blanks = "" }' "$project/README.md" > shown
grep -q '^\$ tmp/main' shown

sed -n 's/^\$ //p' shown | while read -r command; do
  echo "\$ $command"
  # A faulty model exits with 1.
  sh -c "$command" < /dev/null 2>&1 || [ $? = 1 ]
done > printed

diff shown printed
