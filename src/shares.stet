// Divides shared memory among its users, in whole bytes.
//
// Bytes are dealt like cards. The users are ranked from 0, and the byte at address x goes to the
// one whose rank is x % users. So no byte is lost to rounding, the odd bytes go round the users
// from page to page, and a large page is divided exactly as its small pages would be.
must not panic

part proofs/shares

pub type Users = Int where 1 <= it < 1 << 32

// Returns how many of the `size` bytes at `start` go to the user with this rank.
pub fn share(start: Size, size: Size, users: Users, rank: Int) -> Int {
  proved require 0 <= rank < users
  claim result == exact_share(start, size, users, rank)

  // A share is less than one byte away from an equal part.
  claim size - users < result * users < size + users
  claim 0 <= result <= size

  if users == 1 { return size }  // Most pages are private, and this saves two divisions.
  offset = users - 1 - rank
  (start + size + offset) / users - (start + offset) / users
}

// The same for the 4K page in a slot of a zone, in arithmetic that vectors have. `place` is one
// more than the rank.
//
// Vectors can't divide integers, so floats find the quotients. Only the address's remainder
// matters, so it's first made small enough for those to be exact. Nothing wraps, except in a spare
// lane that has no such user.
pub inline fn page_share(zone: ZoneNumber, slot: u16, users: u16, place: u16) -> u32 {
  claim if 1 <= place <= users {
    result == exact_share(page_address(zone, slot), 4096, users, place - 1)
  }

  page = i32(zone) * 0x1_0000 + i32(slot)
  small_page = reduce(page, users)
  address = reduce(small_page *% 4096, users)
  start = address +% i32(users) -% i32(place)
  proof if 1 <= place <= users {
    same_remainder_same_share(small_page * 4096, address, 1, users, place - 1)
    same_remainder_same_share(page, small_page, 4096, users, place - 1)
    prove 0 <= exact_share(address, 4096, users, place - 1) <= 4096
  }

  min(u32.wrap(quotient(start +% 4096, users) - quotient(start, users)), 4096)
}

// Takes away nearly the largest multiple of the divisor. The factor outweighs the rounding errors,
// so that it never takes too much.
inline fn reduce(number: i32, divisor: u16) -> i32 {
  claim if 0 <= number < 1 << 29 and divisor >= 1 {
    0 <= result <= number and result < divisor + 1000 and (number - result) % divisor == 0
  }

  estimate = F32(number) * (1.0 / F32(divisor) * 0.999_999)
  times = i32(estimate.to_int_clamped(0, 1 << 30))
  prove if 0 <= number < 1 << 29 and divisor >= 1 { 0 <= number - times * divisor < divisor + 1000 }

  number -% times *% i32(divisor)
}

// The half keeps the estimate further from a whole number than rounding can move it.
inline fn quotient(number: i32, divisor: u16) -> i32 {
  claim if 0 <= number < 1 << 18 and divisor >= 1 { result == number / divisor }

  estimate = (F32(number) + 0.5) * (1.0 / F32(divisor))
  times = estimate.to_int_clamped(0, 1 << 30)
  prove if 0 <= number < 1 << 18 and divisor >= 1 {
    times * divisor <= number < (times + 1) * divisor
  }

  i32(times)
}

pub spec fn page_address(zone: Int, slot: Int) -> Int { (zone * 0x1_0000 + slot) * 4096 }

pub type ZoneNumber = u16 where it < 4096

// How many of the bytes below `limit` go to the user with this rank.
spec fn dealt_below(limit: Int, users: Users, rank: Int) -> Int {
  (limit + users - 1 - rank) / users
}

pub spec fn exact_share(start: Int, size: Int, users: Users, rank: Int) -> Int {
  dealt_below(start + size, users, rank) - dealt_below(start, users, rank)
}

// A share is what dealing one byte at a time gives. The proof of `usage.survey` calls this.
pub proof fn one_more_byte(start: Size, size: Size, users: Users, rank: Int) {
  require 0 <= rank < users
  claim exact_share(start, size + 1, users, rank)
    == exact_share(start, size, users, rank) + Int((start + size) % users == rank)
}

// Cutting a range in two doesn't change anyone's share of it. No proof calls this. It stays because
// `growth` relies on it, when it cuts one capture's pieces to line up with the other's. The claims
// of `usage.survey` say nothing about `growth`.
pub proof fn cuts_change_nothing(start: Size, front: Size, back: Size, users: Users, rank: Int) {
  claim exact_share(start, front, users, rank) + exact_share(start + front, back, users, rank)
    == exact_share(start, front + back, users, rank)
}
