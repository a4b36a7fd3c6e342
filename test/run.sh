#!/bin/sh
# Tests the output and exit codes of the built program, $PROGRAM. It runs in an empty folder.
set -eu

# Runs a command, saves what it prints in the files out and err, and checks its exit code.
expect_exit() {
  expected_code=$1
  shift
  code=0
  "$@" > out 2> err || code=$?
  if [ "$code" != "$expected_code" ]; then
    echo "$*: expected exit code $expected_code, but got $code: $(cat err)"
    exit 1
  fi
}

expect_text() {
  grep -qF -- "$2" "$1" || { echo "expected '$2' in $1, but got: $(cat "$1")"; exit 1; }
}

printf '\211CHNK1\r\n\0\0\0\0\0\0\0\0' > empty
expect_exit 0 "$PROGRAM" save empty -o same
cmp empty same
expect_exit 3 "$PROGRAM" save empty -o same

expect_exit 2 "$PROGRAM" save missing -o new
expect_text err 'no such file or folder'

expect_exit 0 "$PROGRAM" --help
expect_text out usage
expect_text out 'apply FILE SCRIPT'
expect_text out 'extract FILE PATH'
expect_text out --dry-run

expect_exit 0 "$PROGRAM" apply --help
expect_text out 'insert PLACE TARGET'
expect_text out --dry-run
