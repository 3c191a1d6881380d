#!/bin/sh
# Gives the built program, $PROGRAM, very many processes to find. Each run takes well under a second,
# and the time limit only leaves room for a slow machine.
set -eu
. "$(dirname "$0")/helpers.sh"
time_limit=10

# The first 100,000 have names of their own, and the other 400,000 are all called idle.
awk 'BEGIN {
  for (pid = 1; pid <= 100000; pid++) {
    printf "process %d app%d\nregion 0 1000 heap\nram 0 %x000 4K\n", pid, pid, pid
  }
  for (; pid <= 500000; pid++) print "process " pid " idle"
  print "end"
}' > capture

for words in "$(seq 100000)" "$(seq -f 'app%.0f' 100000)"; do
  run close capture $words
  expect_line_start out 'released 409600000 '
  run regions capture $words
  expect_line_start out 'total 409600000 '
  run free capture 4K $words
  expect_line_start out 'Closing 1 app1 would'
  run free capture 8K $words
  expect_line_start out 'Closing 1 app1 2 app2 would'
done

# A name that many processes have mustn't cost that much again each time that it's repeated.
run close capture app7 $(seq 100000 | sed 's/.*/idle/')
expect_line_start out 'released 4096 '
