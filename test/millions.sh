#!/bin/sh
# Runs each command of the built program, $PROGRAM, on four million scattered mappings, and checks
# figures that follow from how they were made.
set -eu
. "$(dirname "$0")/helpers.sh"

# Prints a capture of eight processes. Each has $1 private pages, 80,000 that all of them share,
# 10,000 aliases of those, 10,000 swapped pages and the same 1G page, of which process 1 maps just 4K.
make_capture() {
  awk -v private="$1" '
    # Multiplying by an odd number shuffles the frames of a 16 GiB machine, with no repeats.
    function pages(store, count, first,    i) {
      for (i = 0; i < count; i++) {
        printf "%s %x000 %x000 4K\n", store, virtual++, (first + i) * 1299709 % 4194304
      }
    }
    BEGIN {
      for (pid = 1; pid <= 8; pid++) {
        print "process " pid " helper\nregion 0 100000000 everything"
        print "ram 0 400000000 " (pid == 1 ? "4K" : "1G")
        virtual = 262144
        pages("ram", 80000, 0)
        pages("ram", 10000, 0)
        pages("swap", 10000, pid * 10000)
        pages("ram", private, pid * 450000)
      }
      print "end"
    }'
}

make_capture 400000 > before
make_capture 410000 > after
large=$((1 << 30))
private=$((400000 * 4096))
shared=$((80000 * 4096))
swapped=$((10000 * 4096))
resident=$((8 * private + 8 * shared + 7 * large + 4096))
total="total $resident $((8 * private)) $((8 * private + shared + large)) $((80000 * 4096))"

run processes before
expect_text out "$total $((8 * swapped)) $((8 * swapped))"

run regions before
expect_text out "$total"

run close before 2 3 4 5 6 7 8
expect_text out "released $((7 * private)) $((7 * swapped))"
expect_text out "others use part of $((large - 4096)) 0"

# The shared pages and the large one are only released if all eight close.
run free before $((7 * private + 1)) helper
expect_text out "released $((8 * private + shared + large)) $((8 * swapped))"
expect_text out "1 helper $((private + shared + large))"

run free before $((private + 1)) helper
expect_text out "Closing 1 helper 2 helper would release $((2 * private)) bytes"

run growth before after
expect_text out "mapped private pages +$((8 * 10000 * 4096)) 0"
expect_text out "total +$((8 * 10000 * 4096)) 0"

# The decoder leaves lines that end like this to the parser, so each becomes a mapping and is walked.
# That compares the zones, on real threads, with the plain code. So does reading from a pipe.
for name in before after; do sed 's/4K$/4K 0001/' $name > $name.plain; done
for command in 'processes FIRST' 'regions FIRST' 'close FIRST 1 4 5' 'free FIRST 12G helper' \
  'growth FIRST SECOND'; do
  run $(echo "$command" | sed 's/FIRST/before.plain/; s/SECOND/after.plain/')
  "$PROGRAM" $(echo "$command" | sed 's/FIRST/before/; s/SECOND/after/') | cmp - raw
  cat before | "$PROGRAM" $(echo "$command" | sed 's/FIRST/-/; s/SECOND/after/') | cmp - raw
done
