// Lemmas about dealing bytes.
part of shares

// The two starts are given in units of `unit` bytes.
proof fn same_remainder_same_share(high: Int, low: Int, unit: Int, users: Users, rank: Int) {
  require 0 <= low <= high, (high - low) % users == 0, unit >= 1, 0 <= rank < users
  claim exact_share(high * unit, 4096, users, rank) == exact_share(low * unit, 4096, users, rank)

  rounds = (high - low) / users * unit
  deal_whole_rounds(low * unit, rounds, users, rank)
  deal_whole_rounds(low * unit + 4096, rounds, users, rank)
}

proof fn deal_whole_rounds(limit: Int, rounds: Int, users: Users, rank: Int) {
  require limit >= 0, rounds >= 0, 0 <= rank < users
  claim dealt_below(limit + rounds * users, users, rank) == dealt_below(limit, users, rank) + rounds
}
