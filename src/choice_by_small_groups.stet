// Finds the best group among many candidates, if a small one is enough.
part proofs/choice_by_small_groups

import ./choice { Need }
import ./lots { Lot, release_of, stake_of }

// Returns none if no group with up to `limit` members is enough.
pub fn fewest_up_to(need: Need, limit: Size) -> List<Bool>? {
  require limit <= need.candidate_count
  claim if result is some(best) {
    need.allows(best) and need.is_best_met_by(best)
  } else {
    takes_at_least(need, limit + 1)
  }

  // The search leaves out the other processes, and the lots that no group this small releases.
  count = need.candidate_count
  small = need.lots.filter(lot => is_small(lot, limit, count))
  for size in 0..limit + 1 {
    invariant takes_at_least(need, size)

    group = best_with_more(small, List.filled(count, false), size)
    whole = group + List.filled(need.process_count - count, false)
    proof small_lots_decide(need, limit, size, small, group, whole)
    if lots.released_by(small, group) >= need.bytes { return whole }
  }

  none
}

fn is_small(lot: Lot, limit: Size, candidate_count: Size) -> Bool {
  lot.holders.size <= limit and lot.holders.all(holder => holder < candidate_count)
}

// Adds the `more` members with which the group releases most. It tries the lower numbers first, so
// a tie goes to the lower number at the first difference.
fn best_with_more(all_lots: [Lot], group: [Bool], more: Size) -> List<Bool> {
  claim is_best_with_more(all_lots, group, more, result)

  if more == 0 { return group }

  if more == 1 {
    stakes = lots.stakes_of(all_lots, group)
    added = best_to_add(group, stakes)
    proof greatest_stake_is_best(all_lots, group, stakes, added)
    return with_member(group, added)
  }

  in_reach = all_lots.filter(lot => count_open(lot, group) <= more)
  proof the_rest_are_out_of_reach(all_lots, group, more, in_reach)
  var best = List<Bool>(), most = -1
  for number, is_member in group {
    invariant most == -1 or (has_more(group, more, best) and most == release_of(in_reach, best))
    invariant every other: List<Bool> {
      every tried in 0..number {
        if has_more(group, more, other) and other[tried] and not group[tried] {
          release_of(in_reach, other) <= most
        }
      }
    }

    if is_member { continue }
    found = best_with_more(in_reach, with_member(group, number), more - 1)
    bytes = lots.released_by(in_reach, found)
    if bytes > most { (best, most) = (found, bytes) }
  }

  if most < 0 { panic("a small group leaves some candidate out") }
  proof some_member_is_new(group, more)
  best
}

// Counts the holders that stay open.
fn count_open(lot: Lot, group: [Bool]) -> Int {
  claim result == open_among(lot.holders, group)

  lot.holders.count(holder => group.get(holder) != true)
}

// Returns the process outside the group that has the greatest stake, and the lowest on a tie.
fn best_to_add(group: [Bool], stakes: [Int]) -> Size {
  require stakes.size == group.size
  claim is_greatest_stake(group, stakes, result)

  var found: Size? = none
  for number, is_member in group {
    invariant if found is some(best) {
      is_greatest_stake(group[..number], stakes[..number], best)
    } else {
      every earlier in 0..number { group[earlier] }
    }

    if is_member or (found is some(best) and stakes[best] >= stakes[number]) { continue }
    found = number
  }

  found else panic("a small group leaves some candidate out")
}

fn with_member(group: [Bool], number: Size) -> List<Bool> {
  claim result == group.with_item_at(number, true)

  var larger = copy group
  larger[number] = true
  larger
}
