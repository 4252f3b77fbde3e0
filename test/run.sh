#!/bin/sh
# Tests the output and exit codes of the built program, $PROGRAM. It runs in an empty folder.
set -eu

# Runs a command, saves what it prints in the files out and err, and checks its exit code.
expect_exit() {
  expected_code=$1
  shift
  code=0
  "$@" > out 2> err || code=$?
  if [ "$code" != "$expected_code" ]; then
    echo "$*: expected exit code $expected_code, but got $code: $(cat err)"
    exit 1
  fi
}

expect_text() {
  grep -qF -- "$2" "$1" || { echo "expected '$2' in $1, but got: $(cat "$1")"; exit 1; }
}

example="$(dirname "$0")/../examples/music-video.json"
expect_exit 0 "$PROGRAM" "$example"
expect_text out 'cleared and wiped'
expect_text out 'A/fill-2/001/C0001.MP4'

sed 's/"copies": 2/"copies": 3/' "$example" > three-copies.json
expect_exit 1 "$PROGRAM" - < three-copies.json
expect_text out 'DO NOT WIPE'

expect_exit 2 "$PROGRAM" missing
expect_text err 'no such file or folder'

expect_exit 0 "$PROGRAM" --help
expect_text out usage

# Lost output mustn't pass for a verdict.
if [ -w /dev/full ]; then
  expect_exit 3 sh -c '"$0" "$1" > /dev/full' "$PROGRAM" "$example"
  expect_text err 'the output is incomplete'
fi
