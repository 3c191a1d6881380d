// Lemmas about dealing bytes.
part of shares

// How many of the bytes below `limit` go to the first `count` users: one each from every full
// round, and then those of the round that's under way.
spec fn dealt_to_first(limit: Int, users: Users, count: Int) -> Int {
  limit / users * count + min(limit % users, count)
}

proof fn deal_to_next(limit: Int, users: Users, rank: Int) {
  require limit >= 0, 0 <= rank < users
  claim dealt_to_first(limit, users, rank + 1)
    == dealt_to_first(limit, users, rank) + dealt_below(limit, users, rank)
}

proof fn first_shares_add_up(start: Size, size: Size, users: Users, count: Int) {
  require 0 <= count <= users
  claim range_list(0, count).sum(rank => exact_share(start, size, users, rank))
    == dealt_to_first(start + size, users, count) - dealt_to_first(start, users, count)

  if count > 0 {
    first_shares_add_up(start, size, users, count - 1)
    deal_to_next(start, users, count - 1)
    deal_to_next(start + size, users, count - 1)  // A share is the difference between two deals.
  }
}

// The two starts are given in units of `unit` bytes.
proof fn same_remainder_same_share(high: Int, low: Int, unit: Int, users: Users, rank: Int) {
  require 0 <= low <= high, (high - low) % users == 0, unit >= 1, 0 <= rank < users
  claim exact_share(high * unit, 4096, users, rank) == exact_share(low * unit, 4096, users, rank)

  rounds = (high - low) / users * unit
  deal_whole_rounds(low * unit, rounds, users, rank)
  deal_whole_rounds(low * unit + 4096, rounds, users, rank)
}

proof fn deal_whole_rounds(limit: Int, rounds: Int, users: Users, rank: Int) {
  require limit >= 0, rounds >= 0, 0 <= rank < users
  claim dealt_below(limit + rounds * users, users, rank) == dealt_below(limit, users, rank) + rounds
}
