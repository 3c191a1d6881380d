import ./crowd { crowd }
import ./helpers { parse, parse_fast, ram_released_by }
import ./model { Entry, machine_of, random_entries }

// Tries every group of the candidates, and every process's stake in it.
fn check_every_group(capture: Capture, is_candidate: [Bool; 8]) {
  candidates = Set.of(capture.pids().filter(pid => is_candidate[pid]))
  held = Holdings(capture, candidates)
  for mask in 0..1 << candidates.size {
    group = List.filled_by(held.pids.size, number => (mask >> number) & 1 == 1)
    expect lots.released_by(held.lots, group) == ram_released_by(capture, held.members(group))

    for number, stake in lots.stakes_of(held.lots, group) {
      var closed = copy group, open = copy group
      (closed[number], open[number]) = (true, false)
      expect stake
        == ram_released_by(capture, held.members(closed))
          - ram_released_by(capture, held.members(open))
    }
  }
}

fn Holdings.members(self, group: [Bool]) -> List<Pid> {
  var pids = List<Pid>()
  for number, pid in @pids {
    if group[number] { pids.push(pid) }
  }

  pids
}

fn check_singles_against_mappings(text: Str, is_candidate: [Bool; 8]) {
  candidates = Set.of(parse(text).pids().filter(pid => is_candidate[pid]))
  fast = Holdings(parse_fast(text, :process), candidates)
  plain = Holdings(parse(text), candidates)
  expect fast.pids == plain.pids
  expect fast.lots.sorted_by(lot => lot.holders[..]) == plain.lots.sorted_by(lot => lot.holders[..])
}

test "the lots give what close does" (entries: List<Entry>, is_candidate: [Bool; 8]) {
  check_every_group(parse(machine_of(entries).text), is_candidate)
}

test "the lots give what close does on a busy machine" (seed: u32, is_candidate: [Bool; 8]) {
  text = machine_of(random_entries(seed)).text
  check_every_group(parse(text), is_candidate)
  check_singles_against_mappings(text, is_candidate)
}

test "single pages make the same lots as mappings would" (seed: u32, is_candidate: [Bool; 8]) {
  check_singles_against_mappings(crowd(seed), is_candidate)
}

test "processes that map different parts of a large page both hold all of it" {
  capture = parse("""
    process 1 game
    region 0 600000 pool
    ram 0 200000 2M 3
    process 2 ads
    region 0 2000 banner
    ram 0 3ff000 4K 2
    process 3 web
    region 0 1000 page
    ram 0 407000 4K
    end
    """)
  expect Holdings(capture, Set.of(capture.pids())).lots == [
    Lot { holders: [0, 1], bytes: 2 << 20 },
    Lot { holders: [0, 1, 2], bytes: 2 << 20 },
    Lot { holders: [0], bytes: 2 << 20 },
  ]
}

test "all of RAM can be one lot, and the first page of swap isn't part of it" {
  capture = parse("""
    process 1 game
    region 0 10000000000000 pool
    ram 0 0 4194304G
    process 2 ads
    region 0 1000 heap
    swap 0 0 4K
    end
    """)
  expect Holdings(capture, Set.of(capture.pids())).lots == [Lot { holders: [0], bytes: 1 << 52 }]
}
