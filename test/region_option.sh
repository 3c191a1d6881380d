#!/bin/sh
# Runs --region of the built program, $PROGRAM, on four million scattered mappings in 10,000 regions,
# and checks figures that follow from how they were made.
set -eu
. "$(dirname "$0")/helpers.sh"

# Each of four processes has 500 rounds of five regions, with 400 pages each. Its heap is private, and
# its mirror is an alias of that. All four share the libraries. A large page of process 4's is on the
# same memory as every stack, and process 5 maps its last 4K.
awk '
  function region(name) { printf "region %x000 %x000 %s\n", virtual, virtual + 400, name }

  # Multiplying by an odd number shuffles the frames of a 16 GiB machine, with no repeats.
  function pages(name, store, first,    i) {
    region(name)
    for (i = 0; i < 400; i++) {
      printf "%s %x000 %x000 4K\n", store, virtual++, (first + i) * 1299709 % 4194304
    }
  }
  BEGIN {
    for (pid = 1; pid <= 4; pid++) {
      print "process " pid " helper"
      if (pid == 4) print "region 0 100000000 pool\nram 0 400000000 4G"
      virtual = 1048576
      for (round = 0; round < 500; round++) {
        own = pid * 200000 + round * 400
        pages("heap", "ram", own)
        pages("lib" round ".so", "ram", round * 400)
        pages("mirror", "ram", own)
        pages("cold heap", "swap", own)
        region("stack")
        for (page = 0; page < 400; page++) printf "ram %x000 %x000 4K\n", virtual++, 4194304 + own + page
      }
    }
    print "process 5 game\nregion 0 1000 banner\nram 0 4fffff000 4K\nend"
  }' > capture

# Takes the RAM and the swap that are released, and the RAM that's still used and that's held.
expect_release() {
  expect_line out "released $1 $2"
  expect_line out "still used by other processes $3 0"
  expect_line out "held in large pages that others use part of $4 0"
}

region=$((400 * 4096))
kind=$((500 * region))

run regions capture --region lib7.so
expect_line out "total $((4 * region)) 0 $region 0 0 0"

run regions capture 2 3 --region mirror --region 'cold heap'
expect_line out "total 0 0 0 $((2 * kind)) $((2 * kind)) $((2 * kind))"

run close capture 1 2 --region mirror --region lib7.so
expect_release $((2 * kind)) 0 $region 0

cat capture | run close - helper --region heap --region mirror --region 'cold heap' --region lib7.so
expect_release $((4 * kind + region)) $((4 * kind)) 0 0

run close capture 1 2 --region stack
expect_release 0 0 $((2 * kind)) 0

run close capture 1 4 --region stack
expect_release 0 0 0 $((2 * kind))

# Choosing every name is the same as choosing none.
set -- --region 'cold heap'
for name in heap mirror stack pool banner $(seq -f 'lib%g.so' 0 499); do
  set -- "$@" --region "$name"
done
for command in 'regions capture' 'close capture 1 4'; do
  run $command
  "$PROGRAM" $command "$@" > narrowed
  head -n "$(wc -l < raw)" narrowed | cmp - raw
done
