// Chooses a group of the candidates that releases enough RAM, by one of three searches.
import ./choice_by_masks { exact_limit }
import ./choice_by_small_groups
import ./choice_by_sparing
import ./lots { Lot, release_of }

// With too many candidates to try every group, those with up to this many members are still tried.
fn largest_tried(candidate_count: Size) -> Size {
  if candidate_count <= 100 { 3 } else { 1 }
}

// The candidates are the processes that are numbered below `candidate_count`.
pub data Need { lots: [Lot], process_count: Size, candidate_count: Size, bytes: Int }
  where candidate_count <= process_count

// Whether the group has only candidates.
pub spec fn Need.allows(self, group: [Bool]) -> Bool {
  group.size == @process_count
    and every number in @candidate_count..@process_count { not group[number] }
}

pub spec fn Need.is_met_by(self, group: [Bool]) -> Bool { release_of(@lots, group) >= @bytes }

// Whether the group is enough, and wouldn't be if any one member stayed open.
pub spec fn Need.takes_all_of(self, group: [Bool]) -> Bool {
  @is_met_by(group) and every number, is_member in group {
    not (is_member and @is_met_by(group.with_item_at(number, false)))
  }
}

// Whether the group has fewer members than the other, or as many and releases at least as much.
pub spec fn Need.is_as_good(self, group: [Bool], other: [Bool]) -> Bool {
  if group.count_of(true) == other.count_of(true) {
    release_of(@lots, group) >= release_of(@lots, other)
  } else {
    group.count_of(true) < other.count_of(true)
  }
}

pub spec fn Need.is_best_met_by(self, group: [Bool]) -> Bool {
  @is_met_by(group) and every other: List<Bool> {
    if @allows(other) and @is_met_by(other) { @is_as_good(group, other) }
  }
}

// Whether README.md promises that this group isn't overlooked. It does for any group among up to 20
// candidates, for three members among up to 100, and otherwise for one. Those numbers are written
// out here on purpose, so that lowering `exact_limit` or `largest_tried` breaks the proof.
pub spec fn Need.promises_to_try(self, group: [Bool]) -> Bool {
  @candidate_count <= 20 or group.count_of(true) <= (if @candidate_count <= 100 { 3 } else { 1 })
}

// A group that isn't known to be the best may still happen to be.
pub data Choice { group: List<Bool>, is_known_best: Bool }

pub fn Need.choose(self) -> Choice {
  // The group has only candidates, and none to spare. If it isn't enough, it has all of them.
  claim @allows(result.group)
  claim if @is_met_by(result.group) {
    @takes_all_of(result.group)
  } else {
    every number in 0..@candidate_count { result.group[number] }
  }

  // It's the best whenever it says so, and it says so if any of the promised groups is enough.
  claim if result.is_known_best { @is_best_met_by(result.group) }
  claim every other: List<Bool> {
    if @allows(other) and @promises_to_try(other) and @is_met_by(other) { result.is_known_best }
  }

  candidates = List.filled_by(@process_count, number => number < @candidate_count)
  if lots.released_by(@lots, candidates) < @bytes {
    Choice { group: candidates, is_known_best: false }
  } else if @candidate_count <= exact_limit {
    Choice { group: choice_by_masks.fewest(self), is_known_best: true }
  } else if choice_by_small_groups.fewest_up_to(self, largest_tried(@candidate_count))
      is some(group) {
    Choice { group, is_known_best: true }
  } else {
    Choice { group: choice_by_sparing.spare_in_turn(self, candidates), is_known_best: false }
  }
}
