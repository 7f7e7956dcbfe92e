#!/bin/sh
# Runs each command on 20,000 piles at survey-grid coordinates, far more than any crossing has.
set -eu

awk 'BEGIN {
  print "name,x,y"
  for (i = 0; i < 20000; i++) printf "P%d,%.3f,%.3f\n", i, 512000 + i % 500 * 2.5, 5712000 + int(i / 500) * 2.5
}' > piles.csv
printf 'until_hours,distance_m\n12,10\n48,3\n' > spacing.csv
"$PROGRAM" site init --piles piles.csv --spacing spacing.csv

# A corner blocks the fewest, and this one is the nearest.
"$PROGRAM" site claim --rig red --near P19000 --within 5000 > out
grep -q '^claimed P19500 ' out
"$PROGRAM" site bored P19500 --rig red
"$PROGRAM" site poured P19500 --rig red
"$PROGRAM" site claim P10250 --rig red
"$PROGRAM" site untouched P10250 --rig red

# 14 piles are nearer than 10 m to that corner.
"$PROGRAM" site status > out
test "$(grep -c 'opens .* (P19500)$' out)" = 14
test "$(grep -c ' clear$' out)" = 19985

# This pile is 7.5 m from that corner.
"$PROGRAM" site poured P18000 --rig blue --unclaimed > out
test "$(grep -c '^warning: P19500 is poured by red, .* Tell the engineer$' out)" = 1

"$PROGRAM" site claim P10250 --rig red
"$PROGRAM" site bored P10250 --rig blue --unclaimed > out
grep -q '^warning: red had claimed P10250, ' out
