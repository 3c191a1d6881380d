#!/bin/sh
# Runs the built program, $PROGRAM, on a page with as many users as a zone's tables can count, and
# with one more. Those limits are 1,022 for growth, and 65,534 for processes and regions.
set -eu

# Each of $1 processes maps the page at f000 twice. The other lines keep those two in a run that's
# long enough to be decoded, wherever a chunk ends.
make_capture() {
  awk -v users="$1" 'BEGIN {
    for (pid = 1; pid <= users; pid++) {
      print "process " pid " p\nregion 0 100000 heap"
      for (line = 0; line < 26; line++) {
        printf "%s %x000 0f000 4K\n", line == 12 || line == 13 ? "ram" : "swap", 16 + line
      }
    }
    print "end"
  }'
}

# Prints each process's pid, and its resident, private, proportional and aliased bytes.
deal() {
  awk -v users="$1" 'BEGIN {
    for (address = 15 * 4096; address < 16 * 4096; address++) hand[address % users + 1]++
    for (pid = 1; pid <= users; pid++) print pid, 4096, 0, hand[pid] + 0, 4096
  }'
}

# Prints the same columns of a table.
figures() {
  tr -d , | awk '/^[0-9]/ { print $1, $(NF - 5), $(NF - 4), $(NF - 3), $(NF - 2) }'
}

for users in 65534 65535; do
  make_capture $users > capture
  deal $users > expected
  "$PROGRAM" processes capture | figures | cmp - expected
  "$PROGRAM" regions capture | figures | cmp - expected
done

echo end > empty
for users in 1022 1023; do
  make_capture $users > capture
  deal $users | awk '{ print $1, "+" $4 }' > expected
  "$PROGRAM" growth empty capture | awk '/^[0-9]/ { print $1, $4 }' | sort -n | cmp - expected
done
