// The slow search here follows "Freeing an amount" in README.md, and asks `close` about each group
// that it tries.
import random
import ./crowd { crowd }
import ./helpers { parse, parse_fast, ram_released_by }
import ./model { machine_of, random_entries }

fn all_but(group: [Pid], spared: Pid) -> List<Pid> { group.filter(pid => pid != spared) }

// Every group with up to this many members should be tried.
fn max_size_for(candidates: [Pid]) -> Int {
  match candidates.size {
    0..=20 => 20
    21..=100 => 3
    else => 1
  }
}

fn slow_group(capture: Capture, candidates: [Pid], bytes: Int) -> List<Pid> {
  max_size = max_size_for(candidates)
  var groups: List<List<Pid>> = [[]]
  for pid in candidates {
    groups += groups.filter(each => each.size < max_size).map(each => each + [pid])
  }

  for size in 1..=max_size {
    enough = groups.filter(each => each.size == size and ram_released_by(capture, each) >= bytes)
    if enough.min_by(each => (-ram_released_by(capture, each), each[..])) is some(best) {
      return best
    }
  }

  var group = copy candidates
  while group.map(pid => (ram_released_by(capture, all_but(group, pid)), pid)).max()
        is some((left, spared))
      and left >= bytes {
    group = all_but(group, spared)
  }

  group
}

fn slow_plan(capture: Capture, candidates: [Pid], bytes: Int) -> Plan {
  group = slow_group(capture, candidates, bytes)
  released = ram_released_by(capture, group)
  stakes = if released >= bytes {
    group.map(pid => Stake { pid, bytes: released - ram_released_by(capture, all_but(group, pid)) })
  } else {
    capture.pids()
      .map(pid => Stake { pid, bytes: ram_released_by(capture, group + [pid]) - released })
      .filter(stake => stake.bytes != 0)
  }

  Plan {
    group: Set.of(group),
    release: release.if_closed(capture, Set.of(group)),
    is_enough: released >= bytes,
    smaller_may_exist: released >= bytes and group.size > max_size_for(candidates),
    stakes: stakes.sorted_by(stake => -stake.bytes),
  }
}

// Asks for a byte, for a part of what the candidates release, for all of it, and for a byte more.
fn check_against_slow_plan(text: Str, seed: u32) {
  var rng = random.new(seed)
  capture = parse(text)
  candidates = capture.pids().filter(_ => rng.below(5) > 0)
  most = ram_released_by(capture, candidates)
  for bytes in [1, 1 + rng.below(most + 1), max(most, 1), most + 1] {
    expect plan(parse_fast(text, :process), Set.of(candidates), bytes)
      == slow_plan(capture, candidates, bytes)
  }
}

// Returns a capture of 40 processes, which aren't in order of pid.
fn many_helpers(seed: u32) -> Text {
  var rng = random.new(seed), text = ""
  for number in 1..=40 {
    text.add("process {number * 17 % 41} helper\nregion 0 40000 heap\n")
    for line in 1..=3 {
      store = if rng.below(6) == 0 { "swap" } else { "ram" }
      pages = 1 << rng.below(1 + rng.below(4))
      frame = rng.below(200).round_down(pages)
      text.add("{store} {line}0000 {frame.hex(2)}000 {pages * 4}K\n")
    }
  }

  text + "end\n"
}

test "a plan agrees with close, with aliases, large pages and swap" (seed: u32) {
  check_against_slow_plan(machine_of(random_entries(seed)).text, seed)
}

test "a plan agrees with close on single pages" (seed: u32) {
  check_against_slow_plan(crowd(seed), seed)
}

test "a plan for more than 20 candidates agrees with close" {
  seed = u32(each(0..10))
  check_against_slow_plan(many_helpers(seed), seed)
}
