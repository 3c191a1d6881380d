// What a stretch is charged for its single pages in one store.
import ./ownership { Figure }
import ./proofs/counting { part_of_figure }
import ./shares { ZoneNumber, page_address, page_share }
import ./units { min_page_size }

// In bytes. Only `aliased` counts a page that the process has at a lower address too.
pub data Charge { counted: Int = 0, private: Int = 0, share: Int = 0, aliased: Int = 0 }

pub spec fn Charge.of(self, figure: Figure) -> Int {
  match figure {
    :resident | :swapped => @counted
    :private => @private
    :proportional | :swap_share => @share
  }
}

// Three counts share a word, so that a page takes one addition. The count of pages is at the top,
// and limits the other two, so neither can carry into the next unless the whole word overflows.
// That would panic, and takes more pages than a block has.
pub type Account = u64
const one_private: u64 = 1 << 32
const one_counted: u64 = 1 << 48

pub spec fn is_sound(account: Account) -> Bool {
  opaque
  unpack(account).private <= unpack(account).counted
    and unpack(account).share <= unpack(account).counted
}

pub spec fn figure_in(account: Account, figure: Figure) -> Int {
  opaque
  unpack(account).of(figure)
}

pub fn unpack(account: Account) -> Charge {
  Charge {
    counted: Int(account / one_counted) * min_page_size,
    private: Int(account % one_counted / one_private) * min_page_size,
    share: Int(account % one_private),
  }
}

pub inline fn add(edit account: Account, more: Account) {
  claim if is_sound(old account) and is_sound(more) {
    is_sound(account) and every figure: Figure {
      figure_in(account, figure) == figure_in(old account, figure) + figure_in(more, figure)
    }
  }

  account += more
}

// Vectors work out the two halves of a page's account separately. A page with no place isn't
// counted, and only a page's sole user has all of it as a share.
pub inline fn halves_for(share: u32, place: u16) -> (u32, u32) {
  is_counted = u32(place) != 0
  counts = (share / min_page_size) | u32(one_counted / one_private)
  (if is_counted { share } else { 0 }, if is_counted { counts } else { 0 })
}

pub inline fn join_halves(share: u32, counts: u32) -> Account {
  u64(share) | (u64(counts) * one_private)
}

pub spec fn charge_of_page(zone: ZoneNumber, slot: u16, users: u16, place: u16) -> Account {
  opaque
  (share, counts) = halves_for(page_share(zone, slot, users, place), place)
  join_halves(share, counts)
}

pub proof fn page_is_charged(zone: ZoneNumber, slot: u16, users: u16, place: u16, figure: Figure) {
  require place <= users

  spec charge = charge_of_page(zone, slot, users, place)
  claim is_sound(charge)
  claim figure_in(charge, figure)
    == if place == 0 {
      0
    } else {
      part_of_figure(figure, page_address(zone, slot), 4096, users, place - 1)
    }

  if place > 0 {
    share = page_share(zone, slot, users, place)
    prove share <= 4096 and (share == 4096) == (users == 1)
  }
}

// Adds each charge to the account that its tag gives, or to the first if there are no tags.
pub simd fn post(charges: [Account], tags: [u8]?, edit accounts: [Account]) {
  spec starts_sound = are_sound(charges) and are_sound(old accounts)
  claim if starts_sound { is_posted(charges, old accounts, accounts) }

  if tags is some(numbers) {
    for index, number in numbers[..charges.size] { add(edit accounts[number], charges[index]) }
  } else {
    total = charges.sum()
    proof if starts_sound { sum_is_sound(charges) }
    add(edit accounts[0], total)
  }
}

pub spec fn are_sound(accounts: [Account]) -> Bool {
  every account in accounts { is_sound(account) }
}

pub spec fn total_in(accounts: [Account], figure: Figure) -> Int {
  accounts.sum(account => figure_in(account, figure))
}

pub spec fn is_posted(charges: [Account], before: [Account], after: [Account]) -> Bool {
  are_sound(after) and every figure: Figure {
    total_in(after, figure) == total_in(before, figure) + total_in(charges, figure)
  }
}

proof fn sum_is_sound(charges: [Account]) {
  require charges.sum() <= u64.max_value(), are_sound(charges)
  claim is_sound(u64(charges.sum()))
  claim every figure: Figure {
    figure_in(u64(charges.sum()), figure) == total_in(charges, figure)
  }

  if charges.last() is some(last) {
    earlier = charges[..charges.size - 1]
    sum_is_sound(earlier)
    nothing_carries(u64(earlier.sum()), last)
  }
}

proof fn nothing_carries(account: Account, more: Account) {
  require is_sound(account), is_sound(more), account + more <= u64.max_value()
  claim is_sound(u64(account + more))
  claim every figure: Figure {
    figure_in(u64(account + more), figure) == figure_in(account, figure) + figure_in(more, figure)
  }
}
