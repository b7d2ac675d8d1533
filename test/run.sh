#!/bin/sh
# Tests the output and exit codes of the built program, $PROGRAM. It runs in an empty folder.
set -eu

# Runs a command, saves what it prints in the files out and err, and checks its exit code.
expect_exit() {
  expected_code=$1
  shift
  code=0
  "$@" > out 2> err || code=$?
  if [ "$code" != "$expected_code" ]; then
    echo "$*: expected exit code $expected_code, but got $code: $(cat err)"
    exit 1
  fi
}

expect_text() {
  grep -qF -- "$2" "$1" || { echo "expected '$2' in $1, but got: $(cat "$1")"; exit 1; }
}

examples=$(dirname "$0")/../examples
for contract in "$examples"/*.clauses; do
  expect_exit 0 "$PROGRAM" "$contract" "${contract%.clauses}.csv"
  diff "${contract%.clauses}.txt" out
done

expect_exit 0 "$PROGRAM" --deductions "$examples/rain.clauses" "$examples/rain.csv"
diff "$examples/rain-deductions.txt" out

printf 'event,from,to\n' > empty.csv
expect_exit 1 "$PROGRAM" "$examples/rain.clauses" empty.csv
expect_text err 'the clock never starts'

expect_exit 2 "$PROGRAM" "$examples/rain.clauses" missing
expect_text err 'no such file or folder'

if [ -w /dev/full ]; then
  expect_exit 3 sh -c '"$@" > /dev/full' - "$PROGRAM" "$examples/rain.clauses" "$examples/rain.csv"
  expect_text err 'the statement is incomplete'
fi

expect_exit 0 "$PROGRAM" --help
expect_text out usage
expect_text out --deductions
