// Finds a group that has no member to spare, among any number of candidates. A smaller group may
// be enough too.
part proofs/choice_by_sparing

import ./choice { Need }
import ./lots { Lot, release_of, stake_of }

// Spares the member with the least stake, for as long as the rest are enough.
pub fn spare_in_turn(need: Need, take group: List<Bool>) -> List<Bool> {
  proved require need.allows(group), need.is_met_by(group)
  claim need.allows(result), need.takes_all_of(result)

  held = lots_by_holder(need.lots, need.process_count)
  var stakes = lots.stakes_of(need.lots, group), released = lots.released_by(need.lots, group)
  var is_released = need.lots.map(lot => lot.is_released_by(group))
  var picks: List<Size?> = List.filled(need.process_count.ceil_div(batch_size), none)
  pick_again(edit picks, group, stakes, 0, need.process_count)
  while least_stake(picks, stakes) is some(spared) and released - stakes[spared] >= need.bytes {
    invariant need.allows(group), released == release_of(need.lots, group), released >= need.bytes

    // The members' stakes and the picks are what they'd be if they were worked out again.
    invariant are_stakes_fresh(need.lots, group, is_released, stakes),
      are_picks_fresh(picks, group, stakes)

    spec (was, was_released, old_stakes) = (group, is_released, stakes)
    released -= stakes[spared]
    group[spared] = false
    (first, end) = keep_lots(need.lots, held[spared], edit is_released, edit stakes)
    proof stakes_stay_fresh(need.lots, was, spared, was_released, is_released, old_stakes, stakes)
    pick_again(edit picks, group, stakes, min(first, spared), max(end, spared + 1))
  }

  proof members_lose_their_stakes(need.lots, group)
  group
}

// Processes are in batches, by number, so that a round needn't look at them all. A batch's *pick*
// is its member with the least stake, and the highest number on a tie.
const batch_size = 256

// Brings the batches that have any of the numbers `first..end` up to date.
fn pick_again(edit picks: [Size?], group: [Bool], stakes: [Int], first: Size, end: Size) {
  claim if are_picks_fresh_outside(old picks, group, stakes, first, end) {
    are_picks_fresh(picks, group, stakes)
  }

  for batch in first / batch_size..end.ceil_div(batch_size) {
    picks[batch] = pick_of(group, stakes, batch * batch_size)
  }
}

fn pick_of(group: [Bool], stakes: [Int], first: Size) -> Size? {
  require stakes.size == group.size
  claim is_least_stake(group, stakes, first, first + batch_size, result)

  var found: Size? = none
  for number in first..min(first + batch_size, group.size) {
    if group[number] { found = lesser(stakes, found, number) }
  }

  found
}

// Returns the highest number on a tie, or none if the group is empty.
fn least_stake(picks: [Size?], stakes: [Int]) -> Size? {
  claim every group: List<Bool> {
    if are_picks_fresh(picks, group, stakes) {
      is_least_stake(group, stakes, 0, group.size, result)
    }
  }

  var found: Size? = none
  for batch, pick in picks {
    invariant every group: List<Bool> {
      if are_picks_fresh(picks, group, stakes) {
        is_least_stake(group, stakes, 0, batch * batch_size, found)
      }
    }

    if pick is some(number) { found = lesser(stakes, found, number) }
  }

  found
}

fn lesser(stakes: [Int], earlier: Size?, later: Size) -> Size {
  if earlier is some(number) and stakes[number] < stakes[later] { number } else { later }
}

// The lots `first..end`. A long mapping holds many lots in a row, where others overlap it.
data Run { first: u32, end: u32 } where first < end

fn lots_by_holder(all_lots: [Lot], process_count: Size) -> List<List<Run>> {
  claim result.size == process_count
  claim every number, runs in result {
    every index, lot in all_lots { is_in_runs(runs, index) == lot.has(number) }
  }

  var held = List.filled(process_count, List<Run>())
  for index, lot in all_lots {
    for at, holder in lot.holders {
      invariant every number, runs in held {
        every other, each in all_lots {
          is_in_runs(runs, other)
            == ((other < index and each.has(number))
              or (other == index and any done in 0..at { lot.holders[done] == number }))
        }
      }

      add_to_runs(edit held[holder], u32(index))
    }
  }

  held
}

inline fn add_to_runs(edit runs: List<Run>, index: u32) {
  claim every other: Size {
    is_in_runs(runs, other) == (is_in_runs(old runs, other) or other == index)
  }

  if edit runs.last() is some(run) and run.end == index {
    run.end += 1
  } else {
    runs.push(Run { first: index, end: index + 1 })
  }
}

// Takes a spared process's lots out of their holders' stakes, which happens just once to each lot.
// Returns a range of numbers that has all of those holders.
fn keep_lots(
  all_lots: [Lot],
  kept: [Run],
  edit is_released: [Bool],
  edit stakes: [Int],
) -> (Size, Size) {
  claim every index, was in old is_released {
    is_released[index] == (was and not is_in_runs(kept, index))
  }

  claim keep_pace(all_lots, old is_released, is_released, old stakes, stakes)
  claim every number, stake in old stakes {
    result.0 <= number < result.1 or stakes[number] == stake
  }

  var first: Size = stakes.size, end: Size = 0
  for run in kept {
    for index in run.first..run.end {
      if not is_released[index] { continue }
      lot = all_lots[index]
      proof lot_is_kept(all_lots, is_released, index)
      is_released[index] = false
      lots.add_to_each(edit stakes, lot, -lot.bytes)
      proof lots.holders_rise(lot)
      first = min(first, Int(lot.holders[0]))
      end = max(end, Int(lot.holders[lot.holders.size - 1]) + 1)
    }
  }

  (first, end)
}
