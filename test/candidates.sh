#!/bin/sh
# Runs free, of the built program $PROGRAM, with 20 and with 1,000 candidates that have a hundred
# mappings each, and with 100 that share in every way, and checks its figures against close.
set -eu

# Process 1001 is the game. Each process has one large page, and the rest are scattered over the same
# memory, with a tenth of them in swap.
awk 'function draw(limit) { state = (state * 48271 + 1) % 2147483647; return state % limit }
  BEGIN {
    for (pid = 1; pid <= 1001; pid++) {
      print "process " pid (pid <= 20 ? " few" : pid <= 1000 ? " many" : " game")
      printf "region 0 1000000 heap\nram 0 %x0000 64K\n", 4096 + draw(8192)
      for (page = 256; page < 355; page++) {
        printf "%s %x000 %x000 4K\n", page < 345 ? "ram" : "swap", page, 65536 + draw(131072)
      }
    }
    print "end"
  }' > capture

released() {
  "$PROGRAM" close capture "$@" | tr -d , | awk '/^released/ { print $2 }'
}

# Takes the exit code to expect, and then free's amount and candidates.
check() {
  expected_code=$1 amount=$2 code=0
  shift 2
  "$PROGRAM" free capture "$amount" "$@" > out || code=$?
  [ "$code" = "$expected_code" ]

  head -n 1 out | grep -oE '[0-9]+ (few|many)' | cut -d ' ' -f 1 > group
  "$PROGRAM" close capture $(cat group) > closed
  head -n 7 out | cmp - closed
  whole=$(released $(cat group))
  [ $((whole >= amount)) = $((code == 0)) ]

  # The first and last rows have the largest and smallest figures.
  tr -d , < out | awk '/^[0-9]/ { print $1, $3 }' | sed -n '1,3p; $p' > rows
  [ -s rows ]
  while read -r pid figure; do
    if [ "$code" = 0 ]; then
      rest=$(released $(grep -vx "$pid" group))
      [ "$figure" = $((whole - rest)) ]
      [ "$rest" -lt "$amount" ]
    else
      [ "$figure" = $(($(released $(cat group) "$pid") - whole)) ]
    fi
  done < rows
}

check 0 1000000 few
check 4 1000000000 few
check 0 100000000 few many
check 4 1000000000 few many

# Every group of up to three has a page that only it maps, which gives the search of small groups the
# most to do. So any three release 7 pages, and any four 14.
awk 'BEGIN {
  for (pid = 1; pid <= 100; pid++) {
    print "process " pid " many\nregion 0 100000000 heap"
    for (low = 1; low <= 100; low++) for (high = low; high <= 100; high++) {
      if (low != high && (low == pid || high == pid)) continue
      first = pid < low ? pid : low
      last = pid > high ? pid : high
      middle = low == high ? 0 : pid + low + high - first - last
      printf "ram %x000 %x%02x%02x000 4K\n", low * 256 + high, first, middle, last
    }
  }
  print "end"
}' > capture

check 0 $((7 * 4096)) many
seq 3 | cmp - group
tail -n 1 out | grep -q '^3 many'
check 0 $((8 * 4096)) many
seq 4 | cmp - group
tail -n 1 out | grep -q 'a smaller group may exist'
