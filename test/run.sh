#!/bin/sh
# Tests the output and exit codes of the built program, $PROGRAM. It runs in an empty folder.
set -eu

# Runs a command, saves what it prints in the files out and err, and checks its exit code.
expect_exit() {
  expected_code=$1
  shift
  code=0
  "$@" > out 2> err || code=$?
  if [ "$code" != "$expected_code" ]; then
    echo "$*: expected exit code $expected_code, but got $code: $(cat err)"
    exit 1
  fi
}

expect_text() {
  grep -qF -- "$2" "$1" || { echo "expected '$2' in $1, but got: $(cat "$1")"; exit 1; }
}

printf 'name,x,y\nA,1,7\nB,7,7\nC,9,7\nD,10,11\nE,40,7\n' > piles.csv
printf 'until_hours,distance_m\n12,8\n48,3\n' > spacing.csv

expect_exit 3 "$PROGRAM" site status
expect_text err 'no such file or folder'

expect_exit 0 "$PROGRAM" site init --piles piles.csv --spacing spacing.csv
expect_text out 'set up 5 piles in 4 map squares'

expect_exit 0 "$PROGRAM" site claim B --rig red
expect_exit 1 "$PROGRAM" site claim D --rig blue
expect_text out "B is in the way until it's reported: claimed by red"
expect_exit 0 "$PROGRAM" site poured B --rig red
expect_exit 1 "$PROGRAM" site claim --rig blue --near B
expect_text out 'the earliest known opening is A at'

# The locks are ordinary flocks. One that's held keeps out only the commands that need its square.
expect_exit 4 flock site/locks/1_1 "$PROGRAM" site --wait 100ms claim A --rig blue
expect_text err 'another command is holding site/locks/1_1'
expect_exit 0 flock site/locks/1_1 "$PROGRAM" site status

# A claim whose answer is lost is still held, and asking again says so.
code=0
flock site/locks/1_1 "$PROGRAM" site claim E --rig blue > /dev/full 2> err || code=$?
test "$code" = 3
expect_text err 'its answer was lost'
expect_exit 0 "$PROGRAM" site claim --rig blue --near A
expect_text out 'claimed E for blue'

# Crews with accounts of their own share a site through its group.
umask 002
expect_exit 0 "$PROGRAM" shared init --piles piles.csv --spacing spacing.csv
expect_exit 0 "$PROGRAM" shared claim B --rig red
test "$(stat -c %a shared/squares shared/locks | sort -u)" = 775
test "$(stat -c %a shared/squares/* shared/locks/* | sort -u)" = 664

# They still do after a revision, whatever the engineer's umask.
umask 077
printf 'until_hours,distance_m\n48,30\n' > wider.csv
expect_exit 4 flock shared/locks/5_0 "$PROGRAM" shared --wait 100ms revise --spacing wider.csv
expect_exit 0 "$PROGRAM" shared revise --spacing wider.csv
expect_text out 'the table changed'
printf 'Z,-100,0\n' >> piles.csv
expect_exit 0 "$PROGRAM" shared revise --piles piles.csv
expect_text out 'added Z at x -100 m, y 0 m'
test "$(ls -A shared | tr '\n' ' ')" = 'locks plan.json squares-rev2 '
test "$(stat -c %a shared/squares-rev2)" = 775
test "$(stat -c %a shared/plan.json shared/squares-rev2/* shared/locks/* | sort -u)" = 664

expect_exit 0 "$PROGRAM" --help
expect_text out usage
