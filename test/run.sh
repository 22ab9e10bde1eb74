#!/bin/sh
# Tests the output and exit codes of the built program, $PROGRAM. It runs in an empty folder.
set -eu

# Runs a command, saves what it prints in the files out and err, and checks its exit code.
expect_exit() {
  expected_code=$1
  shift
  code=0
  "$@" > out 2> err || code=$?
  if [ "$code" != "$expected_code" ]; then
    echo "$*: expected exit code $expected_code, but got $code: $(cat err)"
    exit 1
  fi
}

expect_text() {
  grep -qF -- "$2" "$1" || { echo "expected '$2' in $1, but got: $(cat "$1")"; exit 1; }
}

printf 'a stray byte: \377\n0-10ms ### 30\n10-20ms # 10\n' > in
expect_exit 0 "$PROGRAM" < in
expect_text out 'Combined: exactly 40 requests from 1 chart'

printf '0-10ms ###\n' > bars
expect_exit 1 "$PROGRAM" in bars
expect_text out 'Chart 2 (bars, line 1): LEFT OUT'

# This is "0-1s 3" in UTF-16.
printf '\377\3760\000-\0001\000s\000 \0003\000' > wide
expect_exit 1 "$PROGRAM" in wide
expect_text out 'No chart was found in wide.'

expect_exit 2 "$PROGRAM" missing
expect_text err 'no such file or folder'

expect_exit 0 "$PROGRAM" --help
expect_text out usage
