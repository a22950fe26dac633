#!/bin/sh
# Runs very wide and very deep trees through the built program, $PROGRAM.
set -eu

# One square with 50,000 options, of which every thousandth is tied for best.
awk 'BEGIN {
  for (i = 0; i < 50000; i++) printf "%s+-- Plan %d -- %d\n", i ? "   " : "[ ]", i, i % 1000
}' > wide
"$PROGRAM" wide > out
test "$(grep -c 'worth 999 (best)' out)" = 50
test "$(grep -c '(best)' out)" = 50

# The output is a larger drawing of the same tree, so it gives the same output.
"$PROGRAM" out > again
cmp out again

# Each option gets a plan, and the plan within a limit breaks the tie.
"$PROGRAM" --max-loss 0 wide > out
test "$(grep -c '^# Plan: ' out)" = 50001
grep -qxF '#   At the start: choose Plan 999 (tied).' out

# That report is left out when it's read back, but not a comment after any of its lines.
awk '{ print } /^# / { print "# Mine " ++count }' out > annotated
{ grep '^# Mine ' annotated; echo; cat out; } > expected
"$PROGRAM" --max-loss 0 annotated > again
cmp expected again

# Nor is any of its rows or plans' titles, once a remark has been added to it.
awk '/Plan [0-9]+\.?$|others$/ && /^# / { print $0 " (mine)"; next } { print }' out > annotated
{ grep ' (mine)$' annotated; echo; cat out; } > expected
test "$(grep -c ' (mine)$' annotated)" -gt 100000
"$PROGRAM" --max-loss 0 annotated > again
cmp expected again

# Each of 20,000 trees keeps its own comment, through a second run too.
awk 'BEGIN { for (i = 0; i < 20000; i++) printf "# Tree %d\n(T%d)-- %d\n", i, i, i }' > many
"$PROGRAM" many > out
grep -oE '^(# Tree [0-9]+|\(T[0-9]+\))' many > expected
grep -oE '^(# Tree [0-9]+|\(T[0-9]+\))' out | cmp expected -
"$PROGRAM" out > again
cmp out again

# Each keeps its verdict too, once that's been moved to just above it.
awk 'BEGIN { for (i = 0; i < 20000; i++) printf "# T%d: worth %d on average.\n\n   worth 0\n(T%d)------- %d\n\n", i, i % 1000, i, i % 1000 }' > moved
"$PROGRAM" moved > out
test "$(grep -c ' on average\.$' out)" = 40000

# One circle with 50,000 outcomes, which have 1,000 results between them.
awk 'BEGIN {
  for (i = 0; i < 50000; i++)
    printf "%s  0.002%%\n%s+-- Case %d -- %d\n", i ? "   |" : "    ", i ? "   " : "( )", i, i % 1000 - 250
}' > likely
"$PROGRAM" --risk likely > out
grep -qE '^#   Best plan +249.5 +-250 +749 +25%$' out
test "$(grep -c ' and 47 others$' out)" = 1000

# With an amount and a probability in every name, each option gets both notes.
sed 's/Plan \([0-9]*\)/Plan \1k, 10% off/' wide > noted
"$PROGRAM" noted > out
test "$(grep -c '^# Note: ' out)" = 100000

# A path through 2,000 circles, with a cost of 1 after each.
awk 'BEGIN {
  for (i = 0; i < 2000; i++) printf "( )--- s%04d ---", i
  print " 5000"
  for (i = 0; i < 2000; i++) printf "       1        "
  print ""
}' > deep
"$PROGRAM" deep > out
grep -qxF '# At the start: worth 3,000 on average.' out

# A square whose first option leads through $1 more squares and circles, in turn.
long_path() {
  awk -v count="$1" 'BEGIN {
    printf "[ ]+-- Go --"
    for (i = 0; i < count; i++) printf "%s-- s%d --", i % 2 ? "[ ]" : "( )", i
    print " 7"
    print "   +-- Stay -- 3"
  }'
}

# The longest path allowed is worked out, searched to its end for flips, and read back.
long_path 4999 > longest
"$PROGRAM" longest > out
grep -qE '^#   payoff of s4998 +7 +3 +down 4 +Stay$' out
"$PROGRAM" out > again
cmp out again

# Both of its plans that go that way have a line for every square.
"$PROGRAM" --max-loss 0 longest > out
test "$(grep -c '^#   After s[0-9]*: choose ' out)" = 4998

# Notes are found all the way to its end.
sed 's/ s\([0-9]*\) / s $\1 /g' longest > noted
"$PROGRAM" noted > out
test "$(grep -c '^# Note: the amount in "s ' out)" = 4999

# A longer one is refused, and doesn't overflow the stack.
for count in 5000 100000; do
  long_path "$count" > too_long
  code=0
  "$PROGRAM" too_long > out 2> err || code=$?
  test "$code" = 1
  test ! -s out
  grep -qxF "workback: line 1, column 68889: a path can't have more than 5,000 squares and circles" err
done
