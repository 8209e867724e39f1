#!/bin/sh
# Tests the output and exit codes of the built program, $PROGRAM. It runs in an empty folder.
set -eu

# Runs a command, saves what it prints in the files out and err, and checks its exit code.
expect_exit() {
  expected_code=$1
  shift
  code=0
  "$@" > out 2> err || code=$?
  if [ "$code" != "$expected_code" ]; then
    echo "$*: expected exit code $expected_code, but got $code: $(cat err)"
    exit 1
  fi
}

expect_text() {
  grep -qF -- "$2" "$1" || { echo "expected '$2' in $1, but got: $(cat "$1")"; exit 1; }
}

printf 'rate 25\n1 A 23:59:59:00 00:00:01:00\n' > cut.edl
printf 'rate 25\nA 23:00:00:00 00:00:00:00\n' > before.log
printf 'rate 25\nA 00:00:00:00 01:00:00:00\n' > after.log

expect_exit 0 "$PROGRAM" cut.edl before.log after.log
expect_text out 'OK: no footage is missing from 1 edit.'

expect_exit 1 "$PROGRAM" cut.edl before.log
expect_text out '00:00:00:00 00:00:01:00  25 frames of the shot'

expect_exit 2 "$PROGRAM" cut.edl missing.log
expect_text err 'no such file or folder'

expect_exit 0 "$PROGRAM" --help
expect_text out usage
expect_text out --by-reel
