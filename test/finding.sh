#!/bin/sh
# Gives the built program, $PROGRAM, very many processes to find. Each run takes well under a second,
# and the time limit only leaves room for a slow machine.
set -eu

awk 'BEGIN {
  for (pid = 1; pid <= 100000; pid++) {
    printf "process %d app%d\nregion 0 1000 heap\nram 0 %x000 4K\n", pid, pid, pid
  }
  print "end"
}' > capture

# Takes how a line of the output should start, without commas or runs of spaces, and then a command.
check() {
  expected=$1
  shift
  timeout 10 "$PROGRAM" "$@" > out || { echo "$1 with $# words failed, or took too long"; exit 1; }
  tr -d , < out | tr -s ' ' > plain
  grep -q "^$expected" plain || { echo "$1 with $# words didn't print '$expected'"; exit 1; }
}

check 'released 409600000 ' close capture $(seq -f 'app%.0f' 100000)
