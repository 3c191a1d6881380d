#!/bin/sh
# Gives the built program, $PROGRAM, very many processes to find. Each run takes well under a second,
# and the time limit only leaves room for a slow machine.
set -eu

# The first 100,000 have names of their own, and the other 400,000 are all called idle.
awk 'BEGIN {
  for (pid = 1; pid <= 100000; pid++) {
    printf "process %d app%d\nregion 0 1000 heap\nram 0 %x000 4K\n", pid, pid, pid
  }
  for (; pid <= 500000; pid++) print "process " pid " idle"
  print "end"
}' > capture

# Takes how a line of the output should start, without commas or runs of spaces, and then a command.
check() {
  expected=$1
  shift
  timeout 10 "$PROGRAM" "$@" > out || { echo "$1 with $# words failed, or took too long"; exit 1; }
  tr -d , < out | tr -s ' ' > plain
  grep -q "^$expected" plain || { echo "$1 with $# words didn't print '$expected'"; exit 1; }
}

for words in "$(seq 100000)" "$(seq -f 'app%.0f' 100000)"; do
  check 'released 409600000 ' close capture $words
  check 'total 409600000 ' regions capture $words
  check 'Closing 1 app1 would' free capture 4K $words
  check 'Closing 1 app1 2 app2 would' free capture 8K $words
done

# A name that many processes have mustn't cost that much again each time that it's repeated.
check 'released 4096 ' close capture app7 $(seq 100000 | sed 's/.*/idle/')
