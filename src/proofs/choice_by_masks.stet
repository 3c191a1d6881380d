// Why the table of masks has what each group releases.
part of choice_by_masks

spec fn is_mask_of(own: Mask?, lot: Lot, candidate_count: Int) -> Bool {
  mask = own else return any holder in lot.holders { holder >= candidate_count }
  is_counted(lot, mask, 0)
}

// Whether the mask has the lot's holders, and no other members from number `done` on.
spec fn is_counted(lot: Lot, mask: Mask, done: Int) -> Bool {
  opaque
  (every holder in lot.holders { has_bit(mask, holder) }) and every number: Bit {
    number < done or lot.has(number) or not has_bit(mask, number)
  }
}

spec fn counted_part(lot: Lot, mask: Mask, done: Int) -> Int {
  if is_counted(lot, mask, done) { lot.bytes } else { 0 }
}

spec fn counted(all_lots: [Lot], mask: Mask, done: Int) -> Int {
  all_lots.sum(lot => counted_part(lot, mask, done))
}

spec fn are_summed(all_lots: [Lot], released: [Int], done: Int) -> Bool {
  every mask: Mask {
    mask >= released.size or released[mask] == counted(all_lots, mask, done)
  }
}

spec fn have_gained(before: [Int], after: [Int], number: Bit, limit: Int) -> Bool {
  after.size == before.size and every mask: Mask {
    mask >= after.size
      or after[mask]
        == before[mask]
          + if mask < limit and has_bit(mask, number) {
            before[without_bit(mask, number)]
          } else {
            0
          }
  }
}

spec fn is_best_mask(released: [Int], wanted: Int, best: Mask) -> Bool {
  best < released.size and released[best] >= wanted and every mask: Mask {
    mask >= released.size
      or released[mask] < wanted
      or best.count_ones() < mask.count_ones()
      or (best.count_ones() == mask.count_ones() and released[best] >= released[mask])
  }
}

proof fn high_bits_are_clear(mask: Mask, count: Size) {
  require count <= exact_limit, mask < 1 << count
  claim every number: Bit { number < count or not has_bit(mask, number) }
}

proof fn one_mask_for_each_lot(lot: Lot, own: Mask, mask: Mask) {
  require is_counted(lot, own, 0)
  claim is_counted(lot, mask, 0) == (mask == own)
}

proof fn lot_is_given(
  all_lots: [Lot],
  index: Size,
  count: Size,
  own: Mask?,
  before: [Int],
  after: [Int],
) {
  require index < all_lots.size, count <= exact_limit, before.size == after.size == 1 << count
  require is_mask_of(own, all_lots[index], count), are_summed(all_lots[..index], before, 0)
  require every mask: Mask {
    mask >= after.size
      or after[mask] == before[mask] + if own == mask { all_lots[index].bytes } else { 0 }
  }

  claim are_summed(all_lots[..index + 1], after, 0)

  prove every mask: Mask {
    if mask < after.size { after[mask] == counted(all_lots[..index + 1], mask, 0) }
  } by {
    if own is some(found) { one_mask_for_each_lot(all_lots[index], found, mask) }
  }
}

proof fn lot_is_split(lot: Lot, mask: Mask, number: Bit) {
  claim counted_part(lot, mask, number + 1)
    == counted_part(lot, mask, number)
      + if has_bit(mask, number) { counted_part(lot, without_bit(mask, number), number) } else { 0 }
}

proof fn lots_are_split(all_lots: [Lot], mask: Mask, number: Bit) {
  claim counted(all_lots, mask, number + 1)
    == counted(all_lots, mask, number)
      + if has_bit(mask, number) { counted(all_lots, without_bit(mask, number), number) } else { 0 }

  if all_lots.last() is some(lot) {
    lots_are_split(all_lots[..all_lots.size - 1], mask, number)
    lot_is_split(lot, mask, number)
  }
}

proof fn candidate_is_summed(all_lots: [Lot], number: Bit, before: [Int], after: [Int]) {
  require are_summed(all_lots, before, number), have_gained(before, after, number, after.size)
  claim are_summed(all_lots, after, number + 1)

  prove every mask: Mask {
    if mask < after.size { after[mask] == counted(all_lots, mask, number + 1) }
  } by {
    lots_are_split(all_lots, mask, number)
  }
}

// The mask of the members that are numbered below `count`.
spec fn mask_below(group: [Bool], count: Int) -> Mask {
  if not 0 < count <= min(group.size, exact_limit) { return 0 }
  lower = mask_below(group, count - 1)
  if group[count - 1] { with_bit(lower, count - 1) } else { lower }
}

proof fn group_has_a_mask(group: [Bool], count: Size) {
  spec mask = mask_below(group, count)

  require count <= group.size, count <= exact_limit

  claim mask < 1 << count
  claim every number in 0..count { has_bit(mask, number) == group[number] }

  if count > 0 {
    group_has_a_mask(group, count - 1)
    high_bits_are_clear(mask_below(group, count - 1), count - 1)
  }
}

spec fn ones_below(mask: Mask, count: Int) -> Int {
  opaque
  if 0 <= count <= exact_limit { (mask & ((u32(1) << count) - 1)).count_ones() } else { 0 }
}

proof fn one_more_bit(mask: Mask, bit: Bit) {
  claim ones_below(mask, bit + 1) == ones_below(mask, bit) + Int(has_bit(mask, bit))
}

proof fn bits_count_members(mask: Mask, group: [Bool], count: Size) {
  require count <= group.size, count <= exact_limit
  require every number in 0..count { has_bit(mask, number) == group[number] }
  claim ones_below(mask, count) == group[..count].count_of(true)

  if count > 0 {
    bits_count_members(mask, group, count - 1)
    one_more_bit(mask, count - 1)
  }
}

proof fn mask_stands_for_group(need: Need, mask: Mask, group: [Bool]) {
  spec count = need.candidate_count

  require count <= exact_limit, mask < 1 << count, need.allows(group)
  require every number in 0..count { has_bit(mask, number) == group[number] }

  claim mask.count_ones() == group.count_of(true)
  claim counted(need.lots, mask, count) == release_of(need.lots, group)

  bits_count_members(mask, group, count)
  prove mask & ((u32(1) << count) - 1) == mask by bits
  prove every lot in need.lots { is_counted(lot, mask, count) == lot.is_within(group) }
}

proof fn best_mask_is_best_group(need: Need, released: [Int], best: Mask, group: [Bool]) {
  spec count = need.candidate_count

  require count <= exact_limit, released.size == 1 << count, group.size == need.process_count
  require are_summed(need.lots, released, count), is_best_mask(released, need.bytes, best)
  require every number, is_member in group { is_member == has_bit(best, number) }

  claim need.allows(group), need.is_best_met_by(group)

  mask_stands_for_group(need, best, group)
  prove every other: List<Bool> {
    if need.allows(other) and need.is_met_by(other) { need.is_as_good(group, other) }
  } by {
    group_has_a_mask(other, count)
    mask_stands_for_group(need, mask_below(other, count), other)
  }
}
