#!/bin/sh
# Tests the output and exit codes of the built program, $PROGRAM.
set -eu

examples=$(cd "$(dirname "$0")/../examples" && pwd)
scratch=$(mktemp -d)
trap 'rm -rf "$scratch"' EXIT
cd "$scratch"

# Runs a command, saves what it prints in the files out and err, and checks its exit code.
expect_exit() {
  expected_code=$1
  shift
  code=0
  "$@" > out 2> err || code=$?
  if [ "$code" != "$expected_code" ]; then
    echo "$*: expected exit code $expected_code, but got $code: $(cat err)"
    exit 1
  fi
}

expect_exit 0 "$PROGRAM" 2026-06 "$examples/june.json"
diff "$examples/june.txt" out

sed 's/"component": "api"/"component": "apj"/' "$examples/june.json" > misspelled.json
expect_exit 1 "$PROGRAM" 2026-06 < misspelled.json
grep -qF 'no component "apj"' err
test ! -s out

expect_exit 2 "$PROGRAM" 2026-06 missing
grep -qF 'no such file or folder' err

# A billing job mustn't take statements that were cut short for the whole month's.
if [ -w /dev/full ]; then
  expect_exit 101 sh -c '"$0" 2026-06 "$1" > /dev/full' "$PROGRAM" "$examples/june.json"
  grep -qF 'the output is incomplete' err
fi
