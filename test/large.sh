#!/bin/sh
# Runs very wide and very deep trees through the built program, $PROGRAM.
set -eu

# One square with 50,000 options, of which every thousandth is tied for best.
awk 'BEGIN {
  for (i = 0; i < 50000; i++) printf "%s+-- Plan %d -- %d\n", i ? "   " : "[ ]", i, i % 1000
}' > wide
"$PROGRAM" wide > out
test "$(grep -c 'worth 999 (best)' out)" = 50
test "$(grep -c '(best)' out)" = 50

# The output is a larger drawing of the same tree, so it gives the same output.
"$PROGRAM" out > again
cmp out again

# A path through 2,000 circles, with a cost of 1 after each.
awk 'BEGIN {
  for (i = 0; i < 2000; i++) printf "( )--- s%04d ---", i
  print " 5000"
  for (i = 0; i < 2000; i++) printf "       1        "
  print ""
}' > deep
"$PROGRAM" deep > out
grep -qxF '# At the start: worth 3,000 on average.' out
