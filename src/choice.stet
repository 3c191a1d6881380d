// Chooses a group of the candidates that releases enough RAM.
part proofs/choice

import ./lots { Lot, release_of, stake_of }

// Every group is tried if there are no more candidates than this.
pub const exact_limit = 20

// Every group with up to this many members is tried. If a larger one is chosen, it may not be the
// smallest that's enough.
pub fn largest_tried(candidate_count: Size) -> Size {
  if candidate_count <= exact_limit { return candidate_count }
  if candidate_count <= 100 { 3 } else { 1 }
}

// The candidates are the processes that are numbered below `candidate_count`.
pub data Need { lots: [Lot], process_count: Size, candidate_count: Size, bytes: Int }
  where candidate_count <= process_count

// Whether the group has only candidates.
pub spec fn Need.allows(self, group: [Bool]) -> Bool {
  group.size == @process_count
    and every number in @candidate_count..@process_count { not group[number] }
}

pub spec fn Need.is_met_by(self, group: [Bool]) -> Bool { release_of(@lots, group) >= @bytes }

// Whether the group is enough, and wouldn't be if any one member stayed open.
pub spec fn Need.takes_all_of(self, group: [Bool]) -> Bool {
  @is_met_by(group) and every number, is_member in group {
    not (is_member and @is_met_by(group.with_item_at(number, false)))
  }
}

// Whether the group has fewer members than the other, or as many and releases at least as much.
pub spec fn Need.is_as_good(self, group: [Bool], other: [Bool]) -> Bool {
  if group.count_of(true) == other.count_of(true) {
    release_of(@lots, group) >= release_of(@lots, other)
  } else {
    group.count_of(true) < other.count_of(true)
  }
}

pub spec fn Need.is_best_met_by(self, group: [Bool]) -> Bool {
  @is_met_by(group) and every other: List<Bool> {
    if @allows(other) and @is_met_by(other) { @is_as_good(group, other) }
  }
}

// Returns all the candidates if even they aren't enough.
pub fn Need.choose(self) -> List<Bool> {
  claim @allows(result)
  claim if @is_met_by(result) {
    @takes_all_of(result)
      and (@candidate_count > 20 or @is_best_met_by(result))
      and (result.count_of(true) > largest_tried(@candidate_count) or @is_best_met_by(result))
  } else {
    every number in 0..@candidate_count { result[number] }
  }

  // It never overlooks one candidate that's enough, or three among a hundred.
  claim every few: List<Bool> {
    if @allows(few)
        and @is_met_by(few)
        and few.count_of(true) <= (if @candidate_count <= 100 { 3 } else { 1 }) {
      @is_best_met_by(result)
    }
  }

  candidates = List.filled_by(@process_count, number => number < @candidate_count)
  if lots.released_by(@lots, candidates) < @bytes { return candidates }
  if @candidate_count <= exact_limit { return @fewest() }
  @fewest_up_to(largest_tried(@candidate_count)) else @spare_in_turn(candidates)
}

// A group of a few candidates, with bit n set if it has number n.
type Mask = u32 where it < 1 << exact_limit
type Bit = Int where 0 <= it < exact_limit

fn has_bit(mask: Mask, number: Int) -> Bool {
  0 <= number < exact_limit and (mask >> number) & 1 == 1
}

fn with_bit(mask: Mask, bit: Bit) -> Mask {
  claim every number: Bit {
    has_bit(result, number) == (has_bit(mask, number) or number == bit)
  }

  mask | (u32(1) << bit)
}

fn without_bit(mask: Mask, bit: Bit) -> Mask {
  claim result <= mask
  claim every number: Bit {
    has_bit(result, number) == (has_bit(mask, number) and number != bit)
  }

  mask & ~(u32(1) << bit)
}

fn Need.fewest(self) -> List<Bool> {
  require @candidate_count <= exact_limit
  claim @allows(result), @is_best_met_by(result)

  released = released_by_mask(@lots, @candidate_count)
  best = best_mask(released, @bytes)
  group = List.filled_by(@process_count, number => has_bit(best, number))
  proof best_mask_is_best_group(self, released, best, group)
  group
}

fn best_mask(released: [Int], wanted: Int) -> Mask {
  claim is_best_mask(released, wanted, result)

  var best: Mask? = none
  for index, bytes in released {
    invariant if best is some(found) {
      is_best_mask(released[..index], wanted, found)
    } else {
      every earlier in 0..index { released[earlier] < wanted }
    }

    if bytes < wanted { continue }
    if best is some(other) and not is_better(Mask(index), bytes, other, released[other]) {
      continue
    }

    best = Mask(index)
  }

  best else panic("all the candidates together are enough")
}

// Fewer members are better, then more RAM, and then the lower number at the first difference.
fn is_better(mask: Mask, bytes: Int, other: Mask, other_bytes: Int) -> Bool {
  if mask.count_ones() != other.count_ones() { return mask.count_ones() < other.count_ones() }
  if bytes != other_bytes { return bytes > other_bytes }
  has_bit(mask, (mask ^ other).trailing_zeros())
}

// Each lot is given to the group of just its holders. Then, for one candidate at a time, each group
// that has it gains what that group has without it.
fn released_by_mask(all_lots: [Lot], candidate_count: Size) -> List<Int> {
  require candidate_count <= exact_limit
  claim result.size == 1 << candidate_count, are_summed(all_lots, result, candidate_count)

  var released = List.filled(1 << candidate_count, 0)
  for index, lot in all_lots {
    spec before = released
    own = mask_of(lot, candidate_count)
    if own is some(mask) { released[mask] += lot.bytes }
    proof lot_is_given(all_lots, index, candidate_count, own, before, released)
  }

  for number in 0..candidate_count {
    // A group has the lots within it whose holders include all its members from this number on.
    invariant are_summed(all_lots, released, number)

    spec before = released
    gain_without(edit released, number)
    proof candidate_is_summed(all_lots, number, before, released)
  }

  released
}

// Returns none if a holder isn't a candidate.
fn mask_of(lot: Lot, candidate_count: Size) -> Mask? {
  require candidate_count <= exact_limit
  claim is_mask_of(result, lot, candidate_count)

  var mask: Mask = 0
  for holder in lot.holders {
    if holder >= candidate_count { return none }
    mask = with_bit(mask, holder)
  }

  mask
}

fn gain_without(edit released: [Int], number: Bit) {
  claim have_gained(old released, released, number, released.size)

  for index in 0..released.size {
    mask = Mask(index)
    if has_bit(mask, number) { released[mask] += released[without_bit(mask, number)] }
  }
}

// Returns none if no group with up to `limit` members is enough.
fn Need.fewest_up_to(self, limit: Size) -> List<Bool>? {
  require limit <= @candidate_count
  claim if result is some(best) {
    @allows(best) and @is_best_met_by(best)
  } else {
    @takes_at_least(limit + 1)
  }

  // The search leaves out the other processes, and the lots that no group this small releases.
  count = @candidate_count
  small = @lots.filter(lot => is_small(lot, limit, count))
  for size in 0..limit + 1 {
    invariant @takes_at_least(size)

    group = best_with_more(small, List.filled(count, false), size)
    whole = group + List.filled(@process_count - count, false)
    proof small_lots_decide(self, limit, size, small, group, whole)
    if lots.released_by(small, group) >= @bytes { return whole }
  }

  none
}

fn is_small(lot: Lot, limit: Size, candidate_count: Size) -> Bool {
  lot.holders.size <= limit and lot.holders.all(holder => holder < candidate_count)
}

// Adds the `more` members with which the group releases most. It tries the lower numbers first, so
// a tie goes to the lower number at the first difference.
fn best_with_more(all_lots: [Lot], group: [Bool], more: Size) -> List<Bool> {
  claim is_best_with_more(all_lots, group, more, result)

  if more == 0 { return group }

  if more == 1 {
    stakes = lots.stakes_of(all_lots, group)
    added = best_to_add(group, stakes)
    proof greatest_stake_is_best(all_lots, group, stakes, added)
    return with_member(group, added)
  }

  in_reach = all_lots.filter(lot => count_open(lot, group) <= more)
  proof the_rest_are_out_of_reach(all_lots, group, more, in_reach)
  var best = List<Bool>(), most = -1
  for number, is_member in group {
    invariant most == -1 or (has_more(group, more, best) and most == release_of(in_reach, best))
    invariant every other: List<Bool> {
      every tried in 0..number {
        if has_more(group, more, other) and other[tried] and not group[tried] {
          release_of(in_reach, other) <= most
        }
      }
    }

    if is_member { continue }
    found = best_with_more(in_reach, with_member(group, number), more - 1)
    bytes = lots.released_by(in_reach, found)
    if bytes > most { (best, most) = (found, bytes) }
  }

  if most < 0 { panic("a small group leaves some candidate out") }
  proof some_member_is_new(group, more)
  best
}

// Counts the holders that stay open.
fn count_open(lot: Lot, group: [Bool]) -> Int {
  claim result == open_among(lot.holders, group)

  lot.holders.count(holder => group.get(holder) != true)
}

// Returns the process outside the group that has the greatest stake, and the lowest on a tie.
fn best_to_add(group: [Bool], stakes: [Int]) -> Size {
  require stakes.size == group.size
  claim is_greatest_stake(group, stakes, result)

  var found: Size? = none
  for number, is_member in group {
    invariant if found is some(best) {
      is_greatest_stake(group[..number], stakes[..number], best)
    } else {
      every earlier in 0..number { group[earlier] }
    }

    if is_member or (found is some(best) and stakes[best] >= stakes[number]) { continue }
    found = number
  }

  found else panic("a small group leaves some candidate out")
}

fn with_member(group: [Bool], number: Size) -> List<Bool> {
  claim result == group.with_item_at(number, true)

  var larger = copy group
  larger[number] = true
  larger
}

// Spares the member with the least stake, for as long as the rest are enough.
fn Need.spare_in_turn(self, take group: List<Bool>) -> List<Bool> {
  proved require @allows(group), @is_met_by(group)
  claim @allows(result), @takes_all_of(result)

  held = lots_by_holder(@lots, @process_count)
  var stakes = lots.stakes_of(@lots, group), released = lots.released_by(@lots, group)
  var is_released = @lots.map(lot => lot.is_released_by(group))
  var picks: List<Size?> = List.filled(@process_count.ceil_div(batch_size), none)
  pick_again(edit picks, group, stakes, 0, @process_count)
  while least_stake(picks, stakes) is some(spared) and released - stakes[spared] >= @bytes {
    invariant @allows(group), released == release_of(@lots, group), released >= @bytes

    // The members' stakes and the picks are what they'd be if they were worked out again.
    invariant are_fresh(@lots, group, is_released, stakes), are_picked(picks, group, stakes, 0, 0)

    spec (was, was_released, old_stakes) = (group, is_released, stakes)
    released -= stakes[spared]
    group[spared] = false
    (first, end) = keep_lots(@lots, held[spared], edit is_released, edit stakes)
    proof stakes_stay_fresh(@lots, was, spared, was_released, is_released, old_stakes, stakes)
    pick_again(edit picks, group, stakes, min(first, spared), max(end, spared + 1))
  }

  proof members_lose_their_stakes(@lots, group)
  group
}

// Processes are in batches, by number, so that a round needn't look at them all. A batch's *pick*
// is its member with the least stake, and the highest number on a tie.
const batch_size = 256

// Brings the batches that have any of the numbers `first..end` up to date.
fn pick_again(edit picks: [Size?], group: [Bool], stakes: [Int], first: Size, end: Size) {
  claim if are_picked(old picks, group, stakes, first, end) {
    are_picked(picks, group, stakes, 0, 0)
  }

  for batch in first / batch_size..end.ceil_div(batch_size) {
    picks[batch] = pick_of(group, stakes, batch * batch_size)
  }
}

fn pick_of(group: [Bool], stakes: [Int], first: Size) -> Size? {
  require stakes.size == group.size
  claim is_least_stake(group, stakes, first, first + batch_size, result)

  var found: Size? = none
  for number in first..min(first + batch_size, group.size) {
    if group[number] { found = lesser(stakes, found, number) }
  }

  found
}

// Returns the highest number on a tie, or none if the group is empty.
fn least_stake(picks: [Size?], stakes: [Int]) -> Size? {
  claim every group: List<Bool> {
    if are_picked(picks, group, stakes, 0, 0) {
      is_least_stake(group, stakes, 0, group.size, result)
    }
  }

  var found: Size? = none
  for batch, pick in picks {
    invariant every group: List<Bool> {
      if are_picked(picks, group, stakes, 0, 0) {
        is_least_stake(group, stakes, 0, batch * batch_size, found)
      }
    }

    if pick is some(number) { found = lesser(stakes, found, number) }
  }

  found
}

fn lesser(stakes: [Int], earlier: Size?, later: Size) -> Size {
  if earlier is some(number) and stakes[number] < stakes[later] { number } else { later }
}

// The lots `first..end`. A long mapping holds many lots in a row, where others overlap it.
data Run { first: u32, end: u32 } where first < end

fn lots_by_holder(all_lots: [Lot], process_count: Size) -> List<List<Run>> {
  claim result.size == process_count
  claim every number, runs in result {
    every index, lot in all_lots { is_in_runs(runs, index) == lot.has(number) }
  }

  var held = List.filled(process_count, List<Run>())
  for index, lot in all_lots {
    for at, holder in lot.holders {
      invariant every number, runs in held {
        every other, each in all_lots {
          is_in_runs(runs, other)
            == ((other < index and each.has(number))
              or (other == index and any done in 0..at { lot.holders[done] == number }))
        }
      }

      add_to_runs(edit held[holder], u32(index))
    }
  }

  held
}

inline fn add_to_runs(edit runs: List<Run>, index: u32) {
  claim every other: Size {
    is_in_runs(runs, other) == (is_in_runs(old runs, other) or other == index)
  }

  if edit runs.last() is some(run) and run.end == index {
    run.end += 1
  } else {
    runs.push(Run { first: index, end: index + 1 })
  }
}

// Takes a spared process's lots out of their holders' stakes, which happens just once to each lot.
// Returns a range of numbers that has all of those holders.
fn keep_lots(
  all_lots: [Lot],
  kept: [Run],
  edit is_released: [Bool],
  edit stakes: [Int],
) -> (Size, Size) {
  claim every index, was in old is_released {
    is_released[index] == (was and not is_in_runs(kept, index))
  }

  claim keep_pace(all_lots, old is_released, is_released, old stakes, stakes)
  claim every number, stake in old stakes {
    result.0 <= number < result.1 or stakes[number] == stake
  }

  var first: Size = stakes.size, end: Size = 0
  for run in kept {
    for index in run.first..run.end {
      if not is_released[index] { continue }
      lot = all_lots[index]
      proof lot_is_kept(all_lots, is_released, index)
      is_released[index] = false
      lots.add_to_each(edit stakes, lot, -lot.bytes)
      proof lots.holders_rise(lot)
      first = min(first, Int(lot.holders[0]))
      end = max(end, Int(lot.holders[lot.holders.size - 1]) + 1)
    }
  }

  (first, end)
}
