#!/bin/sh
# Tests the output and exit codes of the built program, $PROGRAM. It runs in an empty folder.
set -eu
. "$(dirname "$0")/helpers.sh"

# Runs a command, saves what it prints in the files out and err, and checks its exit code.
expect_exit() {
  expected_code=$1
  shift
  code=0
  "$@" > out 2> err || code=$?
  if [ "$code" != "$expected_code" ]; then
    echo "$*: expected exit code $expected_code, but got $code: $(cat err)"
    exit 1
  fi
}

examples=$(dirname "$0")/../examples

expect_exit 0 "$PROGRAM" processes "$examples/menu.capture"
expect_text out 'In use: 580,911,104 bytes'

head -n 20 "$examples/menu.capture" | expect_exit 1 "$PROGRAM" processes -
expect_text err 'cut short'

expect_exit 2 "$PROGRAM" processes missing
expect_text err 'no such file or folder'

expect_exit 4 "$PROGRAM" free "$examples/menu.capture" 139M ads web
expect_text out 'Not enough: 1,048,576 bytes (1.0 MiB) short.'

if [ -w /dev/full ]; then
  expect_exit 3 sh -c '"$PROGRAM" processes "$1" > /dev/full' sh "$examples/menu.capture"
  expect_text err 'the output is incomplete'
  expect_exit 3 sh -c '"$PROGRAM" free "$1" 139M ads web > /dev/full' sh "$examples/menu.capture"
fi

expect_exit 0 "$PROGRAM" --help
expect_text out usage
expect_text out 'free CAPTURE AMOUNT PROCESS...'
expect_text out 'up to 20 candidates'
expect_text out '--region NAME'
