#!/bin/sh
# Runs each command on 20,000 piles at survey-grid coordinates, far more than any crossing has.
set -eu

awk 'BEGIN {
  print "name,x,y"
  for (i = 0; i < 20000; i++) printf "P%d,%.3f,%.3f\n", i, 512000 + i % 500 * 2.5, 5712000 + int(i / 500) * 2.5
}' > piles.csv
printf 'until_hours,distance_m\n12,10\n48,3\n' > spacing.csv
"$PROGRAM" site init --piles piles.csv --spacing spacing.csv

# A corner blocks the fewest, and this one is the nearest.
"$PROGRAM" site claim --rig red --near P19000 --within 5000 > out
grep -q '^claimed P19500 ' out
"$PROGRAM" site bored P19500 --rig red
"$PROGRAM" site poured P19500 --rig red
"$PROGRAM" site claim P10250 --rig red
"$PROGRAM" site untouched P10250 --rig red

# 14 piles are nearer than 10 m to that corner.
"$PROGRAM" site status > out
test "$(grep -c 'opens .* (P19500)$' out)" = 14
test "$(grep -c ' clear$' out)" = 19985

# This pile is 7.5 m from that corner.
"$PROGRAM" site poured P18000 --rig blue --unclaimed > out
test "$(grep -c '^warning: P19500 is poured by red, .* Tell the engineer$' out)" = 1

# Once it's known to have ended long ago, it no longer breaks the table.
"$PROGRAM" site poured P18000 --rig blue --ended 2020-01-01T00:00:00Z --correct --hardened > out
grep -q '^corrected: P18000 is poured by blue, ended 2020-01-01T00:00:00Z$' out
test "$(wc -l < out)" = 2
"$PROGRAM" site poured P18000 --rig blue --ended "$(date -u +%FT%TZ)" --correct > out
test "$(grep -c '^warning: P19500 is poured by red, .* Tell the engineer$' out)" = 1

"$PROGRAM" site claim P10250 --rig red
"$PROGRAM" site bored P10250 --rig blue --unclaimed > out
grep -q '^warning: red had claimed P10250, ' out

# A revision needs few open files, however many squares there are. This moves every planned pile.
ulimit -n 64
awk -F, -v OFS=, 'NR > 1 && $1 !~ /^P(19500|18000|10250)$/ { $3 = sprintf("%.3f", $3 + 0.5) } 1' \
  piles.csv > moved.csv
printf 'until_hours,distance_m\n48,10000\n' > wider.csv
"$PROGRAM" site revise --piles moved.csv --spacing wider.csv > out
test "$(grep -c '^  moved ' out)" = 19997
test "$(grep -c '^warning: P10250 is bored by blue, and is too near P1[89][05]00\. ' out)" = 2

"$PROGRAM" site revise --piles piles.csv --spacing spacing.csv --relax > out
"$PROGRAM" site status > out
test "$(grep -c ' by ' out)" = 3
