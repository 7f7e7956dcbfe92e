#!/bin/sh
# Tests the output and exit codes of the built program, $PROGRAM. It runs in an empty folder.
set -eu

# Runs a command, saves what it prints in the files out and err, and checks its exit code.
expect_exit() {
  expected_code=$1
  shift
  code=0
  "$@" > out 2> err || code=$?
  if [ "$code" != "$expected_code" ]; then
    echo "$*: expected exit code $expected_code, but got $code: $(cat err)"
    exit 1
  fi
}

expect_text() {
  grep -qF -- "$2" "$1" || { echo "expected '$2' in $1, but got: $(cat "$1")"; exit 1; }
}

printf 'name,x,y\nA,1,7\nB,7,7\nC,9,7\nD,10,11\nE,40,7\n' > piles.csv
printf 'until_hours,distance_m\n12,8\n48,3\n' > spacing.csv

expect_exit 3 "$PROGRAM" site status
expect_text err 'no such file or folder'

expect_exit 0 "$PROGRAM" site init --piles piles.csv --spacing spacing.csv
expect_text out 'set up 5 piles in 4 map squares'
expect_exit 0 "$PROGRAM" site status

expect_exit 0 "$PROGRAM" --help
expect_text out usage
