// Chooses a group of the candidates that releases enough RAM.
import ./lots { Lot }

// Every group is tried if there are no more candidates than this.
pub const exact_limit = 20

// The candidates are the processes that are numbered below `candidate_count`.
pub data Need { lots: [Lot], process_count: Size, candidate_count: Size, bytes: Int }
  where candidate_count <= process_count

// Returns all the candidates if even they aren't enough.
pub fn Need.choose(self) -> List<Bool> {
  candidates = List.filled_by(@process_count, number => number < @candidate_count)
  if lots.released_by(@lots, candidates) < @bytes { return candidates }
  if @candidate_count <= exact_limit { @fewest() } else { @spare_in_turn(candidates) }
}

// A group of a few candidates, with bit n set if it has number n.
type Mask = u32 where it < 1 << exact_limit

fn has_bit(mask: Mask, number: Int) -> Bool {
  0 <= number < exact_limit and (mask >> number) & 1 == 1
}

fn Need.fewest(self) -> List<Bool> {
  require @candidate_count <= exact_limit

  released = released_by_mask(@lots, @candidate_count)
  var best = Mask(released.size - 1)
  for index, bytes in released {
    mask = Mask(index)
    if bytes >= @bytes and is_better(mask, bytes, best, released[best]) { best = mask }
  }

  List.filled_by(@process_count, number => has_bit(best, number))
}

// Fewer members are better, then more RAM, and then the lower number at the first difference.
fn is_better(mask: Mask, bytes: Int, other: Mask, other_bytes: Int) -> Bool {
  if mask.count_ones() != other.count_ones() { return mask.count_ones() < other.count_ones() }
  if bytes != other_bytes { return bytes > other_bytes }
  has_bit(mask, (mask ^ other).trailing_zeros())
}

// Each lot is given to the group of just its holders. Then, for one candidate at a time, each group
// that has it gains what that group has without it.
fn released_by_mask(all_lots: [Lot], candidate_count: Size) -> List<Int> {
  var released = List.filled(1 << candidate_count, 0)
  for lot in all_lots {
    if mask_of(lot, candidate_count) is some(mask) { released[mask] += lot.bytes }
  }

  for number in 0..candidate_count {
    for mask in 0..released.size {
      if has_bit(Mask(mask), number) { released[mask] += released[mask - (1 << number)] }
    }
  }

  released
}

// Returns none if a holder isn't a candidate.
fn mask_of(lot: Lot, candidate_count: Size) -> Mask? {
  var mask: Mask = 0
  for holder in lot.holders {
    if holder >= candidate_count { return none }
    mask |= u32(1) << holder
  }

  mask
}

// Spares the member with the least stake, for as long as the rest are enough.
fn Need.spare_in_turn(self, take group: List<Bool>) -> List<Bool> {
  held = lots_by_holder(@lots, @process_count)
  var stakes = lots.stakes_of(@lots, group), released = lots.released_by(@lots, group)
  var is_released = @lots.map(lot => lot.is_released_by(group))
  while least_stake(group[..@candidate_count], stakes) is some(spared)
      and released - stakes[spared] >= @bytes {
    released -= stakes[spared]
    group[spared] = false
    keep_lots(@lots, held[spared], edit is_released, edit stakes)
  }

  group
}

// Returns the highest number on a tie, or none if the group is empty.
fn least_stake(group: [Bool], stakes: [Int]) -> Size? {
  var found: Size? = none, least = Int.max_value()
  for number, is_member in group {
    if is_member and stakes[number] <= least { (found, least) = (number, stakes[number]) }
  }

  found
}

// The lots `first..end`. A long mapping holds many lots in a row, where others overlap it.
data Run { first: u32, end: u32 }

fn lots_by_holder(all_lots: [Lot], process_count: Size) -> List<List<Run>> {
  var held = List.filled(process_count, List<Run>())
  var latest = List.filled(process_count, Run { first: 0, end: 0 })
  for index, lot in all_lots {
    for holder in lot.holders {
      edit run = latest[holder]
      if run.end != index {
        held[holder].push(run)
        run.first = u32(index)
      }

      run.end = u32(index + 1)
    }
  }

  for holder, run in latest { held[holder].push(run) }
  held
}

// Takes a spared process's lots out of their holders' stakes, which happens just once to each lot.
fn keep_lots(all_lots: [Lot], kept: [Run], edit is_released: [Bool], edit stakes: [Int]) {
  for run in kept {
    for index in run.first..run.end {
      if not is_released[index] { continue }
      is_released[index] = false
      lots.add_to_each(edit stakes, all_lots[index], -all_lots[index].bytes)
    }
  }
}
