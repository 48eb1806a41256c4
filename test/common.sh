# What the scripts that draw and time models share. It has no #! line, so it isn't run as a test.

now_ms() { echo $(($(date +%s%N) / 1000000)); }

# An awk function that draws a number from the variable `seed`. It's a Lehmer generator, since rand()
# differs from one awk to the next.
awk_below='function below(n) { seed = seed * 48271 % 2147483647; return seed % n }'
