// Divides shared memory among its users, in whole bytes.
//
// Bytes are dealt like cards. The users are ranked from 0, and the byte at address x goes to the
// one whose rank is x % users. So no byte is lost to rounding, the odd bytes go round the users
// from page to page, and a large page is divided exactly as its small pages would be.
must not panic

pub type Users = Int where 1 <= it < 1 << 32

// Returns how many of the `size` bytes at `start` go to the user with this rank.
pub fn share(start: Size, size: Size, users: Users, rank: Int) -> Int {
  proved require 0 <= rank < users
  claim result == exact_share(start, size, users, rank)

  // A share is less than one byte away from an equal part.
  claim size - users < result * users < size + users
  claim 0 <= result <= size

  if users == 1 { return size }  // Most pages are private, and this saves two divisions.
  offset = users - 1 - rank
  (start + size + offset) / users - (start + offset) / users
}

// Divides one 4K page among a number of users with a multiplication, in place of two divisions.
// Multiplying by `reciprocal` wraps around to a number's remainder, as a fraction of 2^64.
pub type PageDivider { users: u64, reciprocal: u64, least: u64, odd_above: u64 }

// The divider is exact for these.
pub type FewUsers = Int where 1 <= it < 1 << 16
pub type LowAddress = u64 where it < 1 << 40

pub fn PageDivider.new(users: FewUsers) -> PageDivider {
  reciprocal = u64.max_value() / u64(users) +% 1
  PageDivider {
    users: u64(users),
    reciprocal,
    least: u64(4096 / users),
    odd_above: reciprocal *% u64(users - 4096 % users) -% 1,
  }
}

// `place` is one more than the user's rank.
pub inline fn PageDivider.share(self, address: u64, place: u16) -> u64 {
  remainder = @reciprocal *% (address +% @users -% u64(place))
  @least +% u64(Int(remainder > @odd_above))
}

// Returns a divider for each number of users up to `most`. The one for no users gives nothing.
pub fn page_dividers(most: u16) -> List<PageDivider> {
  List.filled_by(Int(most) + 1, users => if users == 0 {
    PageDivider { users: 0, reciprocal: 0, least: 0, odd_above: 0 }
  } else {
    PageDivider(users)
  })
}

// How many of the bytes below `limit` go to the user with this rank.
spec fn dealt_below(limit: Int, users: Users, rank: Int) -> Int {
  (limit + users - 1 - rank) / users
}

spec fn exact_share(start: Int, size: Int, users: Users, rank: Int) -> Int {
  dealt_below(start + size, users, rank) - dealt_below(start, users, rank)
}

// The shares of all the users add up to the size.
pub proof fn shares_add_up(start: Size, size: Size, users: Users) {
  claim range_list(0, users).sum(rank => exact_share(start, size, users, rank)) == size

  first_shares_add_up(start, size, users, users)
}

// Cutting a range in two doesn't change anyone's share of it.
pub proof fn cuts_change_nothing(start: Size, front: Size, back: Size, users: Users, rank: Int) {
  claim exact_share(start, front, users, rank) + exact_share(start + front, back, users, rank)
    == exact_share(start, front + back, users, rank)
}

// How many of the bytes below `limit` go to the first `count` users: one each from every full
// round, and then those of the round that's under way.
spec fn dealt_to_first(limit: Int, users: Users, count: Int) -> Int {
  limit / users * count + min(limit % users, count)
}

proof fn deal_to_next(limit: Int, users: Users, rank: Int) {
  require limit >= 0, 0 <= rank < users
  claim dealt_to_first(limit, users, rank + 1)
    == dealt_to_first(limit, users, rank) + dealt_below(limit, users, rank)
}

proof fn first_shares_add_up(start: Size, size: Size, users: Users, count: Int) {
  require 0 <= count <= users
  claim range_list(0, count).sum(rank => exact_share(start, size, users, rank))
    == dealt_to_first(start + size, users, count) - dealt_to_first(start, users, count)

  if count > 0 {
    first_shares_add_up(start, size, users, count - 1)
    deal_to_next(start, users, count - 1)
    deal_to_next(start + size, users, count - 1)  // A share is the difference between two deals.
  }
}
