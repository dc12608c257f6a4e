#!/bin/sh
# Tests the output and exit codes of the built program, $PROGRAM.
. test/common.sh

# Runs a command, saves what it prints in the files out and err, and checks its exit code.
expect_exit() {
  expected_code=$1
  shift
  code=0
  "$@" > out 2> err || code=$?
  if [ "$code" != "$expected_code" ]; then
    echo "$*: expected exit code $expected_code, but got $code: $(cat err)"
    exit 1
  fi
}

expect_text() {
  grep -qF -- "$2" "$1" || { echo "expected '$2' in $1, but got: $(cat "$1")"; exit 1; }
}

example="$project/examples/maple-street.json"
expect_exit 0 "$PROGRAM" "$example"
expect_text out 'would add $144.60'

echo '{' > broken
expect_exit 1 "$PROGRAM" broken
expect_text err 'must be JSON'

expect_exit 2 "$PROGRAM" missing
expect_text err 'no such file or folder'

expect_exit 0 "$PROGRAM" --help
expect_text out usage

expect_exit 2 "$PROGRAM" --csv
expect_text err 'unknown option'

# Every write fails when standard output is open only for reading.
without_output() { "$@" 1< /dev/null; }

for argument in "$example" --help; do
  expect_exit 3 without_output "$PROGRAM" "$argument"
  expect_text err 'the output is incomplete'
done
