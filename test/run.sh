#!/bin/sh
# Tests the output and exit codes of the built program, $PROGRAM. It runs in an empty folder.
set -eu

# Runs a command, saves what it prints in the files out and err, and checks its exit code.
expect_exit() {
  expected_code=$1
  shift
  code=0
  "$@" > out 2> err || code=$?
  if [ "$code" != "$expected_code" ]; then
    echo "$*: expected exit code $expected_code, but got $code: $(cat err)"
    exit 1
  fi
}

expect_text() {
  grep -qF -- "$2" "$1" || { echo "expected '$2' in $1, but got: $(cat "$1")"; exit 1; }
}

example="$(dirname "$0")/../example/building.json"
expect_exit 0 "$PROGRAM" "$example"
expect_text out '1 Middle           69.52     +76.26    +35.49    0.00     +111.75       181.27'

expect_exit 0 "$PROGRAM" --json < "$example"
expect_text out '"final_share": 181.27'

echo '{}' > in
expect_exit 1 "$PROGRAM" in
expect_text err bill

expect_exit 2 "$PROGRAM" missing
expect_text err 'no such file or folder'

# Every write to /dev/full fails as it would on a full disk.
print_to_full_disk() { "$PROGRAM" "$example" > /dev/full; }
expect_exit 3 print_to_full_disk
expect_text err 'the output is incomplete'

expect_exit 0 "$PROGRAM" --help
expect_text out usage
