// An unusual capture can have millions of strays, and this sorts them much faster than sort_by_int.

// The sort is stable, and each key is below `key_count`.
pub fn sort_by_small_key<T: Plain>(edit items: List<T>, key_count: Size, key_of: fn(T) -> Int) {
  if items.is_sorted_by(item => key_of(item)) { return }

  var next = List.filled(key_count + 1, 0), sorted = copy items
  for item in items { next[key_of(item) + 1] += 1 }
  for key in 0..key_count { next[key + 1] += next[key] }
  for item in items {
    edit at = next[key_of(item)]
    sorted[at] = item
    at += 1
  }

  items = sorted
}

test "it sorts as the library does" (pairs: List<(u8, u8)>) {
  var items = copy pairs
  sort_by_small_key(edit items, 4, pair => pair.0 % 4)
  expect items == pairs.sorted_by(pair => pair.0 % 4)
}
