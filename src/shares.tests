test "the odd byte of a page goes round its three users" {
  expect [0, 1, 2].map(rank => share(0, 4096, 3, rank)) == [1366, 1365, 1365]
  expect [0, 1, 2].map(rank => share(4096, 4096, 3, rank)) == [1365, 1366, 1365]
  expect [0, 1, 2].map(rank => share(8192, 4096, 3, rank)) == [1365, 1365, 1366]
}

test "a page can have more users than bytes" {
  expect share(0, 4096, 5000, 4095) == 1
  expect share(0, 4096, 5000, 4096) == 0
}

test "a share is what dealing one byte at a time gives" (start: u32, size: u8, others: u8) {
  users = Int(others) + 1
  var hands = List.filled(users, 0)
  for address in Int(start)..Int(start) + size { hands[address % users] += 1 }
  for rank, hand in hands { expect share(start, size, users, rank) == hand }
}

test "a page's share is the same in floats" (
  zone: ZoneNumber,
  slot: u16,
  others: u16,
  number: u16,
) {
  users = max(others, 1)
  rank = number % users
  expect page_share(zone, slot, users, rank + 1)
    == share((Int(zone) << 28) + Int(slot) * 4096, 4096, users, rank)
}

// A rounding error would show first in those who get the page's first and last bytes.
test "floats deal the odd bytes exactly, even at the highest addresses" (slot: u16) {
  start = (4095 << 28) + Int(slot) * 4096
  for users in [1, 2, 3, 7, 41, 1021, 4095, 4096, 4097, 65_521, 65_535] {
    for byte in [-1, 0, 4095, 4096] {
      rank = (start + byte) % users
      expect page_share(4095, slot, u16(users), u16(rank + 1)) == share(start, 4096, users, rank)
    }
  }
}
