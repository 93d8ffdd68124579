#!/bin/sh
# Tests the output and exit codes of the built program, $PROGRAM. It runs in an empty folder.
set -e
set -u

# Runs a command, saves what it prints in the files out and err, and checks its exit code.
expect_exit() {
  expected_code=$1
  shift
  code=0
  "$@" > out 2> err || code=$?
  if [ "$code" != "$expected_code" ]; then
    echo "$*: expected exit code $expected_code, but got $code: $(cat err)"
    exit 1
  fi
}

expect_text() {
  grep -qF -- "$2" "$1" || { echo "expected '$2' in $1, but got: $(cat "$1")"; exit 1; }
}

examples=$(dirname "$0")/../examples
cp "$examples/shop.lease" "$examples/figures.csv" .
expect_exit 0 "$PROGRAM" shop.lease figures.csv
diff "$examples/shop.txt" out

sed 's/2023-04-19/2023-05-02/' figures.csv > late.csv
expect_exit 1 "$PROGRAM" shop.lease late.csv
expect_text err "the review on 2023-05-01 needs RPI for 2023-03, which wasn't published until 2023-05-02"
diff /dev/null out

if [ -w /dev/full ]; then
  expect_exit 3 sh -c '"$PROGRAM" shop.lease figures.csv > /dev/full'
  expect_text err 'the output is incomplete'
fi

expect_exit 2 "$PROGRAM" missing
expect_text err 'no such file or folder'

expect_exit 0 "$PROGRAM" --help
expect_text out usage
