// Why no small group is missed.
part of choice_by_small_groups

spec fn takes_at_least(need: Need, size: Int) -> Bool {
  every other: List<Bool> {
    if need.allows(other) and need.is_met_by(other) { other.count_of(true) >= size }
  }
}

spec fn is_part(group: [Bool], whole: [Bool]) -> Bool {
  whole.size == group.size and every number, is_member in group { whole[number] or not is_member }
}

// Whether `whole` is the group with this many more members.
spec fn has_more(group: [Bool], more: Int, whole: [Bool]) -> Bool {
  is_part(group, whole) and whole.count_of(true) == group.count_of(true) + more
}

spec fn is_best_with_more(all_lots: [Lot], group: [Bool], more: Int, best: [Bool]) -> Bool {
  has_more(group, more, best) and every other: List<Bool> {
    if has_more(group, more, other) { release_of(all_lots, other) <= release_of(all_lots, best) }
  }
}

spec fn is_greatest_stake(group: [Bool], stakes: [Int], found: Int) -> Bool {
  stakes.size == group.size
    and group.get(found) == false
    and every number, is_member in group { is_member or stakes[number] <= stakes[found] }
}

spec fn open_among(holders: [u32], group: [Bool]) -> Int {
  holders.count(holder => group.get(holder) != true)
}

proof fn a_part_has_fewer(group: [Bool], whole: [Bool]) {
  require is_part(group, whole)
  claim group.count_of(true) < whole.count_of(true) or group == whole

  if group.size > 0 {
    a_part_has_fewer(group[..group.size - 1], whole[..whole.size - 1])
  }
}

proof fn some_member_is_new(group: [Bool], more: Int) {
  require more > 0
  claim every other: List<Bool> {
    if has_more(group, more, other) {
      any number, is_member in group { other[number] and not is_member }
    }
  }
}

proof fn greatest_stake_is_best(all_lots: [Lot], group: [Bool], stakes: [Int], added: Size) {
  require is_greatest_stake(group, stakes, added)
  require every number, stake in stakes { stake == stake_of(all_lots, group, number) }

  spec best = group.with_item_at(added, true)
  claim is_best_with_more(all_lots, group, 1, best)

  prove every other: List<Bool> {
    every number, is_member in group {
      if has_more(group, 1, other) and other[number] and not is_member {
        release_of(all_lots, other) <= release_of(all_lots, best)
      }
    }
  } by {
    a_part_has_fewer(group.with_item_at(number, true), other)
  }
}

proof fn each_open_holder_is_added(holders: [u32], group: [Bool], whole: [Bool]) {
  require is_part(group, whole), every holder in holders { whole.get(holder) == true }
  require every later in 0..holders.size {
    every earlier in 0..later { holders[earlier] < holders[later] }
  }

  claim group.count_of(true) + open_among(holders, group) <= whole.count_of(true)

  if holders.last() is some(last) {
    (rest, larger) = (holders[..holders.size - 1], group.with_item_at(last, true))
    each_open_holder_is_added(rest, larger, whole)
  }
}

proof fn the_rest_are_out_of_reach(all_lots: [Lot], group: [Bool], more: Int, in_reach: [Lot]) {
  require in_reach == all_lots.filter(lot => open_among(lot.holders, group) <= more)
  claim every other: List<Bool> {
    if has_more(group, more, other) { release_of(in_reach, other) == release_of(all_lots, other) }
  } by {
    prove every lot in all_lots {
      if lot.is_within(other) { open_among(lot.holders, group) <= more }
    } by {
      each_open_holder_is_added(lot.holders, group, other)
    }
  }
}

proof fn only_small_lots_are_released(need: Need, limit: Size, small: [Lot], whole: [Bool]) {
  spec count = need.candidate_count

  require small == need.lots.filter(lot => is_small(lot, limit, count))
  require need.allows(whole), whole.count_of(true) <= limit

  claim release_of(small, whole[..count]) == release_of(need.lots, whole)

  prove every lot in need.lots {
    if lot.is_within(whole) { lot.holders.size <= limit }
  } by {
    each_open_holder_is_added(lot.holders, List.filled(need.process_count, false), whole)
  }
}

proof fn small_lots_decide(
  need: Need,
  limit: Size,
  size: Size,
  small: [Lot],
  group: [Bool],
  whole: [Bool],
) {
  spec count = need.candidate_count

  require size <= limit, small == need.lots.filter(lot => is_small(lot, limit, count))
  require is_best_with_more(small, List.filled(count, false), size, group)
  require whole == group + List.filled(need.process_count - count, false)

  claim need.allows(whole), whole.count_of(true) == size
  claim release_of(need.lots, whole) == release_of(small, group)
  claim every other: List<Bool> {
    if need.allows(other) and other.count_of(true) == size {
      release_of(need.lots, other) <= release_of(small, group)
    }
  } by {
    only_small_lots_are_released(need, limit, small, other)
    prove has_more(List.filled(count, false), size, other[..count])
  }

  only_small_lots_are_released(need, limit, small, whole)
}
