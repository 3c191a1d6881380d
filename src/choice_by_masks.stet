// Finds the best group of a few candidates, from a table of what every group of them releases.
part proofs/choice_by_masks

import ./choice { Need }
import ./lots { Lot, release_of }

// Every group is tried if there are no more candidates than this.
pub const exact_limit = 20

// A group of a few candidates, with bit n set if it has number n.
type Mask = u32 where it < 1 << exact_limit
type Bit = Int where 0 <= it < exact_limit

fn has_bit(mask: Mask, number: Int) -> Bool {
  0 <= number < exact_limit and (mask >> number) & 1 == 1
}

fn with_bit(mask: Mask, bit: Bit) -> Mask {
  claim every number: Bit {
    has_bit(result, number) == (has_bit(mask, number) or number == bit)
  }

  mask | (u32(1) << bit)
}

fn without_bit(mask: Mask, bit: Bit) -> Mask {
  claim result <= mask
  claim every number: Bit {
    has_bit(result, number) == (has_bit(mask, number) and number != bit)
  }

  mask & ~(u32(1) << bit)
}

pub fn fewest(need: Need) -> List<Bool> {
  require need.candidate_count <= exact_limit
  claim need.allows(result), need.is_best_met_by(result)

  released = released_by_mask(need.lots, need.candidate_count)
  best = best_mask(released, need.bytes)
  group = List.filled_by(need.process_count, number => has_bit(best, number))
  proof best_mask_is_best_group(need, released, best, group)
  group
}

fn best_mask(released: [Int], wanted: Int) -> Mask {
  claim is_best_mask(released, wanted, result)

  var best: Mask? = none
  for index, bytes in released {
    invariant if best is some(found) {
      is_best_mask(released[..index], wanted, found)
    } else {
      every earlier in 0..index { released[earlier] < wanted }
    }

    if bytes < wanted { continue }
    if best is some(other) and not is_better(Mask(index), bytes, other, released[other]) {
      continue
    }

    best = Mask(index)
  }

  best else panic("all the candidates together are enough")
}

// Fewer members are better, then more RAM, and then the lower number at the first difference.
fn is_better(mask: Mask, bytes: Int, other: Mask, other_bytes: Int) -> Bool {
  if mask.count_ones() != other.count_ones() { return mask.count_ones() < other.count_ones() }
  if bytes != other_bytes { return bytes > other_bytes }
  has_bit(mask, (mask ^ other).trailing_zeros())
}

// Each lot is given to the group of just its holders. Then, for one candidate at a time, each group
// that has it gains what that group has without it.
fn released_by_mask(all_lots: [Lot], candidate_count: Size) -> List<Int> {
  require candidate_count <= exact_limit
  claim result.size == 1 << candidate_count, are_summed(all_lots, result, candidate_count)

  var released = List.filled(1 << candidate_count, 0)
  for index, lot in all_lots {
    spec before = released
    own = mask_of(lot, candidate_count)
    if own is some(mask) { released[mask] += lot.bytes }
    proof lot_is_given(all_lots, index, candidate_count, own, before, released)
  }

  for number in 0..candidate_count {
    // A group has the lots within it whose holders include all its members from this number on.
    invariant are_summed(all_lots, released, number)

    spec before = released
    gain_without(edit released, number)
    proof candidate_is_summed(all_lots, number, before, released)
  }

  released
}

// Returns none if a holder isn't a candidate.
fn mask_of(lot: Lot, candidate_count: Size) -> Mask? {
  require candidate_count <= exact_limit
  claim is_mask_of(result, lot, candidate_count)

  var mask: Mask = 0
  for holder in lot.holders {
    if holder >= candidate_count { return none }
    mask = with_bit(mask, holder)
  }

  mask
}

fn gain_without(edit released: [Int], number: Bit) {
  claim have_gained(old released, released, number, released.size)

  for index in 0..released.size {
    mask = Mask(index)
    if has_bit(mask, number) { released[mask] += released[without_bit(mask, number)] }
  }
}
