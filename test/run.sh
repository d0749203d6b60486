#!/bin/sh
# Tests the output and exit codes of the built program, $PROGRAM. It runs in an empty folder.
set -eu

# Runs a command, saves what it prints in the files out and err, and checks its exit code.
expect_exit() {
  expected_code=$1
  shift
  code=0
  "$@" > out 2> err || code=$?
  if [ "$code" != "$expected_code" ]; then
    echo "$*: expected exit code $expected_code, but got $code: $(cat err)"
    exit 1
  fi
}

expect_text() {
  grep -qF -- "$2" "$1" || { echo "expected '$2' in $1, but got: $(cat "$1")"; exit 1; }
}

project=$(dirname "$0")/..
room=$project/examples/back-bedroom.json
sets=$project/examples/bedrooms.json

expect_exit 0 "$PROGRAM" "$room" "$sets"
diff "$project/test/expected/back-bedroom.txt" out

expect_exit 1 "$PROGRAM" "$project/examples/box-room.json" "$sets"
expect_text out 'no description earned'

expect_exit 2 "$PROGRAM" missing "$sets"
expect_text err 'no such file or folder'

expect_exit 3 "$PROGRAM" "$room" "$sets" --steps 0
expect_text out 'Back bedroom: undecided'

expect_exit 0 "$PROGRAM" --help
expect_text out usage
