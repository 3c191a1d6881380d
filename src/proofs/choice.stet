// Why the table of masks has what each group releases, why no small group is missed, and why the
// stakes stay fresh.
part of choice

// Trying every group

spec fn is_mask_of(own: Mask?, lot: Lot, candidate_count: Int) -> Bool {
  mask = own else return any holder in lot.holders { holder >= candidate_count }
  is_counted(lot, mask, 0)
}

// Whether the mask has the lot's holders, and no other members from number `done` on.
spec fn is_counted(lot: Lot, mask: Mask, done: Int) -> Bool {
  opaque
  (every holder in lot.holders { has_bit(mask, holder) }) and every number: Bit {
    number < done or lot.has(number) or not has_bit(mask, number)
  }
}

spec fn counted_part(lot: Lot, mask: Mask, done: Int) -> Int {
  if is_counted(lot, mask, done) { lot.bytes } else { 0 }
}

spec fn counted(all_lots: [Lot], mask: Mask, done: Int) -> Int {
  all_lots.sum(lot => counted_part(lot, mask, done))
}

spec fn are_summed(all_lots: [Lot], released: [Int], done: Int) -> Bool {
  every mask: Mask {
    mask >= released.size or released[mask] == counted(all_lots, mask, done)
  }
}

spec fn have_gained(before: [Int], after: [Int], number: Bit, limit: Int) -> Bool {
  after.size == before.size and every mask: Mask {
    mask >= after.size
      or after[mask]
        == before[mask]
          + if mask < limit and has_bit(mask, number) {
            before[without_bit(mask, number)]
          } else {
            0
          }
  }
}

spec fn is_best_mask(released: [Int], wanted: Int, best: Mask) -> Bool {
  best < released.size and released[best] >= wanted and every mask: Mask {
    mask >= released.size
      or released[mask] < wanted
      or best.count_ones() < mask.count_ones()
      or (best.count_ones() == mask.count_ones() and released[best] >= released[mask])
  }
}

proof fn high_bits_are_clear(mask: Mask, count: Size) {
  require count <= exact_limit, mask < 1 << count
  claim every number: Bit { number < count or not has_bit(mask, number) }
}

proof fn one_mask_for_each_lot(lot: Lot, own: Mask, mask: Mask) {
  require is_counted(lot, own, 0)
  claim is_counted(lot, mask, 0) == (mask == own)
}

proof fn lot_is_given(
  all_lots: [Lot],
  index: Size,
  count: Size,
  own: Mask?,
  before: [Int],
  after: [Int],
) {
  require index < all_lots.size, count <= exact_limit, before.size == after.size == 1 << count
  require is_mask_of(own, all_lots[index], count), are_summed(all_lots[..index], before, 0)
  require every mask: Mask {
    mask >= after.size
      or after[mask] == before[mask] + if own == mask { all_lots[index].bytes } else { 0 }
  }

  claim are_summed(all_lots[..index + 1], after, 0)

  prove every mask: Mask {
    if mask < after.size { after[mask] == counted(all_lots[..index + 1], mask, 0) }
  } by {
    if own is some(found) { one_mask_for_each_lot(all_lots[index], found, mask) }
  }
}

proof fn lot_is_split(lot: Lot, mask: Mask, number: Bit) {
  claim counted_part(lot, mask, number + 1)
    == counted_part(lot, mask, number)
      + if has_bit(mask, number) { counted_part(lot, without_bit(mask, number), number) } else { 0 }
}

proof fn lots_are_split(all_lots: [Lot], mask: Mask, number: Bit) {
  claim counted(all_lots, mask, number + 1)
    == counted(all_lots, mask, number)
      + if has_bit(mask, number) { counted(all_lots, without_bit(mask, number), number) } else { 0 }

  if all_lots.last() is some(lot) {
    lots_are_split(all_lots[..all_lots.size - 1], mask, number)
    lot_is_split(lot, mask, number)
  }
}

proof fn candidate_is_summed(all_lots: [Lot], number: Bit, before: [Int], after: [Int]) {
  require are_summed(all_lots, before, number), have_gained(before, after, number, after.size)
  claim are_summed(all_lots, after, number + 1)

  prove every mask: Mask {
    if mask < after.size { after[mask] == counted(all_lots, mask, number + 1) }
  } by {
    lots_are_split(all_lots, mask, number)
  }
}

// The mask of the members that are numbered below `count`.
spec fn mask_below(group: [Bool], count: Int) -> Mask {
  if not 0 < count <= min(group.size, exact_limit) { return 0 }
  lower = mask_below(group, count - 1)
  if group[count - 1] { with_bit(lower, count - 1) } else { lower }
}

proof fn group_has_a_mask(group: [Bool], count: Size) {
  spec mask = mask_below(group, count)

  require count <= group.size, count <= exact_limit

  claim mask < 1 << count
  claim every number in 0..count { has_bit(mask, number) == group[number] }

  if count > 0 {
    group_has_a_mask(group, count - 1)
    high_bits_are_clear(mask_below(group, count - 1), count - 1)
  }
}

spec fn ones_below(mask: Mask, count: Int) -> Int {
  opaque
  if 0 <= count <= exact_limit { (mask & ((u32(1) << count) - 1)).count_ones() } else { 0 }
}

proof fn one_more_bit(mask: Mask, bit: Bit) {
  claim ones_below(mask, bit + 1) == ones_below(mask, bit) + Int(has_bit(mask, bit))
}

proof fn bits_count_members(mask: Mask, group: [Bool], count: Size) {
  require count <= group.size, count <= exact_limit
  require every number in 0..count { has_bit(mask, number) == group[number] }
  claim ones_below(mask, count) == group[..count].count_of(true)

  if count > 0 {
    bits_count_members(mask, group, count - 1)
    one_more_bit(mask, count - 1)
  }
}

proof fn mask_stands_for_group(need: Need, mask: Mask, group: [Bool]) {
  spec count = need.candidate_count

  require count <= exact_limit, mask < 1 << count, need.allows(group)
  require every number in 0..count { has_bit(mask, number) == group[number] }

  claim mask.count_ones() == group.count_of(true)
  claim counted(need.lots, mask, count) == release_of(need.lots, group)

  bits_count_members(mask, group, count)
  prove mask & ((u32(1) << count) - 1) == mask by bits
  prove every lot in need.lots { is_counted(lot, mask, count) == lot.is_within(group) }
}

proof fn best_mask_is_best_group(need: Need, released: [Int], best: Mask, group: [Bool]) {
  spec count = need.candidate_count

  require count <= exact_limit, released.size == 1 << count, group.size == need.process_count
  require are_summed(need.lots, released, count), is_best_mask(released, need.bytes, best)
  require every number, is_member in group { is_member == has_bit(best, number) }

  claim need.allows(group), need.is_best_met_by(group)

  mask_stands_for_group(need, best, group)
  prove every other: List<Bool> {
    if need.allows(other) and need.is_met_by(other) { need.is_as_good(group, other) }
  } by {
    group_has_a_mask(other, count)
    mask_stands_for_group(need, mask_below(other, count), other)
  }
}

// Trying the small groups

spec fn Need.takes_at_least(self, size: Int) -> Bool {
  every other: List<Bool> {
    if @allows(other) and @is_met_by(other) { other.count_of(true) >= size }
  }
}

spec fn is_part(group: [Bool], whole: [Bool]) -> Bool {
  whole.size == group.size and every number, is_member in group { whole[number] or not is_member }
}

// Whether `whole` is the group with this many more members.
spec fn has_more(group: [Bool], more: Int, whole: [Bool]) -> Bool {
  is_part(group, whole) and whole.count_of(true) == group.count_of(true) + more
}

spec fn is_best_with_more(all_lots: [Lot], group: [Bool], more: Int, best: [Bool]) -> Bool {
  has_more(group, more, best) and every other: List<Bool> {
    if has_more(group, more, other) { release_of(all_lots, other) <= release_of(all_lots, best) }
  }
}

spec fn is_greatest_stake(group: [Bool], stakes: [Int], found: Int) -> Bool {
  stakes.size == group.size
    and group.get(found) == false
    and every number, is_member in group { is_member or stakes[number] <= stakes[found] }
}

spec fn open_among(holders: [u32], group: [Bool]) -> Int {
  holders.count(holder => group.get(holder) != true)
}

proof fn a_part_has_fewer(group: [Bool], whole: [Bool]) {
  require is_part(group, whole)
  claim group.count_of(true) < whole.count_of(true) or group == whole

  if group.size > 0 {
    a_part_has_fewer(group[..group.size - 1], whole[..whole.size - 1])
  }
}

proof fn some_member_is_new(group: [Bool], more: Int) {
  require more > 0
  claim every other: List<Bool> {
    if has_more(group, more, other) {
      any number, is_member in group { other[number] and not is_member }
    }
  }
}

proof fn greatest_stake_is_best(all_lots: [Lot], group: [Bool], stakes: [Int], added: Size) {
  require is_greatest_stake(group, stakes, added)
  require every number, stake in stakes { stake == stake_of(all_lots, group, number) }

  spec best = group.with_item_at(added, true)
  claim is_best_with_more(all_lots, group, 1, best)

  prove every other: List<Bool> {
    every number, is_member in group {
      if has_more(group, 1, other) and other[number] and not is_member {
        release_of(all_lots, other) <= release_of(all_lots, best)
      }
    }
  } by {
    a_part_has_fewer(group.with_item_at(number, true), other)
  }
}

proof fn each_open_holder_is_added(holders: [u32], group: [Bool], whole: [Bool]) {
  require is_part(group, whole), every holder in holders { whole.get(holder) == true }
  require every later in 0..holders.size {
    every earlier in 0..later { holders[earlier] < holders[later] }
  }

  claim group.count_of(true) + open_among(holders, group) <= whole.count_of(true)

  if holders.last() is some(last) {
    (rest, larger) = (holders[..holders.size - 1], group.with_item_at(last, true))
    each_open_holder_is_added(rest, larger, whole)
  }
}

proof fn the_rest_are_out_of_reach(all_lots: [Lot], group: [Bool], more: Int, in_reach: [Lot]) {
  require in_reach == all_lots.filter(lot => open_among(lot.holders, group) <= more)
  claim every other: List<Bool> {
    if has_more(group, more, other) { release_of(in_reach, other) == release_of(all_lots, other) }
  } by {
    prove every lot in all_lots {
      if lot.is_within(other) { open_among(lot.holders, group) <= more }
    } by {
      each_open_holder_is_added(lot.holders, group, other)
    }
  }
}

proof fn only_small_lots_are_released(need: Need, limit: Size, small: [Lot], whole: [Bool]) {
  spec count = need.candidate_count

  require small == need.lots.filter(lot => is_small(lot, limit, count))
  require need.allows(whole), whole.count_of(true) <= limit

  claim release_of(small, whole[..count]) == release_of(need.lots, whole)

  prove every lot in need.lots {
    if lot.is_within(whole) { lot.holders.size <= limit }
  } by {
    each_open_holder_is_added(lot.holders, List.filled(need.process_count, false), whole)
  }
}

proof fn small_lots_decide(
  need: Need,
  limit: Size,
  size: Size,
  small: [Lot],
  group: [Bool],
  whole: [Bool],
) {
  spec count = need.candidate_count

  require size <= limit, small == need.lots.filter(lot => is_small(lot, limit, count))
  require is_best_with_more(small, List.filled(count, false), size, group)
  require whole == group + List.filled(need.process_count - count, false)

  claim need.allows(whole), whole.count_of(true) == size
  claim release_of(need.lots, whole) == release_of(small, group)
  claim every other: List<Bool> {
    if need.allows(other) and other.count_of(true) == size {
      release_of(need.lots, other) <= release_of(small, group)
    }
  } by {
    only_small_lots_are_released(need, limit, small, other)
    prove has_more(List.filled(count, false), size, other[..count])
  }

  only_small_lots_are_released(need, limit, small, whole)
}

// Sparing one at a time

// Whether it's the one to spare, of the members that are numbered `first..end`.
spec fn is_least_stake(group: [Bool], stakes: [Int], first: Int, end: Int, found: Size?) -> Bool {
  least = found else return every number in first..end { group.get(number) != true }
  first <= least < end
    and group.get(least) == true
    and least < stakes.size
    and every number in first..end {
      group.get(number) != true
        or (stakes.get(number) is some(stake)
          and (stakes[least] < stake or (stakes[least] == stake and number <= least)))
    }
}

// Whether each batch has its pick, apart from those that have any of the numbers `first..end`.
spec fn are_picked(picks: [Size?], group: [Bool], stakes: [Int], first: Int, end: Int) -> Bool {
  group.size <= picks.size * batch_size and every batch, pick in picks {
    (low, high) = (batch * batch_size, (batch + 1) * batch_size)
    (first < high and low < end) or is_least_stake(group, stakes, low, high, pick)
  }
}

spec fn is_in_runs(runs: [Run], index: Int) -> Bool {
  any run in runs { run.first <= index < run.end }
}

spec fn held_part(all_lots: [Lot], is_released: [Bool], number: Int, index: Int) -> Int {
  lot = all_lots.get(index) else return 0
  if is_released.get(index) == true and lot.has(number) { lot.bytes } else { 0 }
}

// The bytes of the released lots that this process holds, among the first `count`.
spec fn held_by(all_lots: [Lot], is_released: [Bool], number: Int, count: Int) -> Int {
  range_list(0, count).sum(index => held_part(all_lots, is_released, number, index))
}

spec fn are_released(all_lots: [Lot], group: [Bool], is_released: [Bool]) -> Bool {
  is_released.size == all_lots.size
    and every index, lot in all_lots { is_released[index] == lot.is_within(group) }
}

spec fn are_fresh(all_lots: [Lot], group: [Bool], is_released: [Bool], stakes: [Int]) -> Bool {
  are_released(all_lots, group, is_released)
    and stakes.size == group.size
    and every number, stake in stakes {
      not group[number] or stake == stake_of(all_lots, group, number)
    }
}

// Whether each stake has changed by as much as what its process holds of the released lots.
spec fn keep_pace(all_lots: [Lot], was: [Bool], now: [Bool], before: [Int], after: [Int]) -> Bool {
  after.size == before.size and every number, stake in after {
    stake - before[number]
      == held_by(all_lots, now, number, all_lots.size)
        - held_by(all_lots, was, number, all_lots.size)
  }
}

proof fn lot_is_kept(all_lots: [Lot], was: [Bool], index: Size) {
  require index < all_lots.size, index < was.size, was[index]

  spec now = was.with_item_at(index, false)
  claim every number: Size {
    held_by(all_lots, now, number, all_lots.size)
      == held_by(all_lots, was, number, all_lots.size)
        - if all_lots[index].has(number) { all_lots[index].bytes } else { 0 }
  } by {
    sum_differs_at(
      range_list(0, all_lots.size),
      index,
      each => held_part(all_lots, was, number, each),
      each => held_part(all_lots, now, number, each),
    )
  }
}

proof fn stake_is_what_is_held(
  all_lots: [Lot],
  group: [Bool],
  is_released: [Bool],
  number: Int,
  count: Int,
) {
  require are_released(all_lots, group, is_released), group.get(number) == true
  require 0 <= count <= all_lots.size
  claim stake_of(all_lots[..count], group, number) == held_by(all_lots, is_released, number, count)

  if count > 0 {
    stake_is_what_is_held(all_lots, group, is_released, number, count - 1)
  }
}

proof fn members_lose_their_stakes(all_lots: [Lot], group: [Bool]) {
  claim every number, is_member in group {
    if is_member {
      release_of(all_lots, group.with_item_at(number, false))
        == release_of(all_lots, group) - stake_of(all_lots, group, number)
    }
  }
}

proof fn stakes_stay_fresh(
  all_lots: [Lot],
  group: [Bool],
  spared: Size,
  was: [Bool],
  now: [Bool],
  before: [Int],
  after: [Int],
) {
  require spared < group.size, group[spared], are_fresh(all_lots, group, was, before)
  require keep_pace(all_lots, was, now, before, after), now.size == was.size
  require every index, lot in all_lots { now[index] == (was[index] and not lot.has(spared)) }

  spec rest = group.with_item_at(spared, false)
  claim are_fresh(all_lots, rest, now, after)
  claim release_of(all_lots, rest) == release_of(all_lots, group) - before[spared]

  prove are_released(all_lots, rest, now)
  prove every number, stake in after {
    if rest[number] { stake == stake_of(all_lots, rest, number) }
  } by {
    stake_is_what_is_held(all_lots, group, was, number, all_lots.size)
  }
}
