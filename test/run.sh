#!/bin/sh
# Tests the output and exit codes of the built program, $PROGRAM. It runs in an empty folder.
set -eu

# Runs a command, saves what it prints in the files out and err, and checks its exit code.
expect_exit() {
  expected_code=$1
  shift
  code=0
  "$@" > out 2> err || code=$?
  if [ "$code" != "$expected_code" ]; then
    echo "$*: expected exit code $expected_code, but got $code: $(cat err)"
    exit 1
  fi
}

expect_text() {
  grep -qF -- "$2" "$1" || { echo "expected '$2' in $1, but got: $(cat "$1")"; exit 1; }
}

encode() { "$PROGRAM" encode --sequence "$1" --expires "2027-01-06T$2:00Z"; }

printf 'open Bunny Hill\nclosed North Face\n' > runs.txt
expect_exit 0 encode 1 16:00 < runs.txt
expect_text out ' -north-face +bunny-hill '

if [ -w /dev/full ]; then
  code=0
  encode 1 16:00 < runs.txt > /dev/full 2> err || code=$?
  [ "$code" = 3 ]
  expect_text err 'the output is incomplete'

  # Lost output matters more than a rejected line.
  code=0
  { cat out; echo noise; } | "$PROGRAM" status --at 2027-01-06T09:00:00Z > /dev/full 2> err || code=$?
  [ "$code" = 3 ]

  # An inbox that wasn't written whole mustn't take the old one's place.
  code=0
  "$PROGRAM" prune --at 2027-01-06T09:00:00Z out > /dev/full 2> err || code=$?
  [ "$code" = 3 ]
fi

expect_exit 0 "$PROGRAM" --help
expect_text out usage
