// Divides shared memory among its users, in whole bytes.
//
// Bytes are dealt like cards. The users are ranked from 0, and the byte at address x goes to the
// one whose rank is x % users. So no byte is lost to rounding, the odd bytes go round the users
// from page to page, and a large page is divided exactly as its small pages would be.
must not panic

pub type Users = Int where 1 <= it < 1 << 32

// Returns how many of the `size` bytes at `start` go to the user with this rank.
pub fn share(start: Size, size: Size, users: Users, rank: Int) -> Int {
  proved require 0 <= rank < users
  claim result == exact_share(start, size, users, rank)

  // A share is less than one byte away from an equal part.
  claim size - users < result * users < size + users
  claim 0 <= result <= size

  if users == 1 { return size }  // Most pages are private, and this saves two divisions.
  offset = users - 1 - rank
  (start + size + offset) / users - (start + offset) / users
}

// The same for the 4K page in a slot of a zone, in arithmetic that vectors have. `place` is one
// more than the rank.
//
// The floats give the exact answer. Only the address's remainder matters, so each part of it is
// brought below 2^18. Half a byte then keeps a quotient at least 1 / (2 * users) from a whole
// number, and its rounding errors come to less than an eighth of that.
pub inline fn page_share(zone: ZoneNumber, slot: u16, users: u16, place: u16) -> u32 {
  tested claim if 1 <= place <= users {
    result == exact_share((Int(zone) * 0x1_0000 + slot) * 4096, 4096, users, place - 1)
  }

  (divisor, inverse) = (F32(users), 1.0 / F32(users))
  high = reduce(F32(zone) * F32(1 << 28), divisor, inverse)
  low = reduce(F32(slot) * 4096.0, divisor, inverse)
  start = high + low + (0.5 - F32(place))

  // The result is never outside this range, unless there are no users.
  u32((((start + 4096.0) * inverse).floor() - (start * inverse).floor()).to_int_clamped(0, 4096))
}

// Takes away about the largest multiple of the divisor. What's left is small, so it isn't rounded.
inline fn reduce(number: F32, divisor: F32, inverse: F32) -> F32 {
  (number * inverse).floor().mul_add(-divisor, number)
}

pub type ZoneNumber = u16 where it < 4096

// How many of the bytes below `limit` go to the user with this rank.
spec fn dealt_below(limit: Int, users: Users, rank: Int) -> Int {
  (limit + users - 1 - rank) / users
}

spec fn exact_share(start: Int, size: Int, users: Users, rank: Int) -> Int {
  dealt_below(start + size, users, rank) - dealt_below(start, users, rank)
}

// The shares of all the users add up to the size.
pub proof fn shares_add_up(start: Size, size: Size, users: Users) {
  claim range_list(0, users).sum(rank => exact_share(start, size, users, rank)) == size

  first_shares_add_up(start, size, users, users)
}

// Cutting a range in two doesn't change anyone's share of it.
pub proof fn cuts_change_nothing(start: Size, front: Size, back: Size, users: Users, rank: Int) {
  claim exact_share(start, front, users, rank) + exact_share(start + front, back, users, rank)
    == exact_share(start, front + back, users, rank)
}

// How many of the bytes below `limit` go to the first `count` users: one each from every full
// round, and then those of the round that's under way.
spec fn dealt_to_first(limit: Int, users: Users, count: Int) -> Int {
  limit / users * count + min(limit % users, count)
}

proof fn deal_to_next(limit: Int, users: Users, rank: Int) {
  require limit >= 0, 0 <= rank < users
  claim dealt_to_first(limit, users, rank + 1)
    == dealt_to_first(limit, users, rank) + dealt_below(limit, users, rank)
}

proof fn first_shares_add_up(start: Size, size: Size, users: Users, count: Int) {
  require 0 <= count <= users
  claim range_list(0, count).sum(rank => exact_share(start, size, users, rank))
    == dealt_to_first(start + size, users, count) - dealt_to_first(start, users, count)

  if count > 0 {
    first_shares_add_up(start, size, users, count - 1)
    deal_to_next(start, users, count - 1)
    deal_to_next(start + size, users, count - 1)  // A share is the difference between two deals.
  }
}
