// An unusual capture can have millions of strays, and this sorts them much faster than sort_by_int.
part proofs/counting_sort

// The sort is stable, and each key is below `key_count`.
pub fn sort_by_small_key<T: Plain>(
  edit items: List<T>,
  key_count: Size,
  key_of: pure fn(T) -> Int,
) {
  spec keys = (old items).map(item => key_of(item))
  claim every later in 0..items.size {
    every earlier in 0..later { key_of(items[earlier]) <= key_of(items[later]) }
  }

  claim has_all_of(items, old items) and has_all_of(old items, items)

  if items.is_sorted_by(item => key_of(item)) { return }

  var next = List.filled(key_count + 1, 0), sorted = copy items
  for index, item in items {
    invariant every key in 0..=key_count { next[key] == keys[..index].count_of(key - 1) }
    invariant every earlier in 0..index {
      0 <= keys[earlier] < key_count and keys[earlier] == key_of(items[earlier])
    }

    next[Size(key_of(item)) + 1] += 1
  }

  for key in 0..key_count {
    invariant every other in 0..=key_count {
      next[other] == if other <= key { start_of(keys, other) } else { keys.count_of(other - 1) }
    }

    next[key + 1] += next[key]
  }

  for index, item in items {
    invariant every key in 0..key_count {
      next[key] == start_of(keys, key) + keys[..index].count_of(key)
    }

    invariant every earlier in 0..index {
      identical(sorted[place_of(keys, earlier)], items[earlier])
    }

    prove every earlier in 0..index { place_of(keys, earlier) != place_of(keys, index) } by {
      places_go_by_key(keys, earlier, index)
    }

    edit at = next[key_of(item)]
    sorted[at] = item
    at += 1
  }

  proof places_are_a_sorted_order(keys)
  prove every place, item in sorted {
    any index in 0..keys.size {
      place_of(keys, index) == place and key_of(item) == keys[index]
    }
  }

  items = sorted
}

pub spec fn has_all_of<T: Exact>(items: [T], others: [T]) -> Bool {
  every other in others {
    any item in items { identical(item, other) }
  }
}

test "it sorts as the library does" (pairs: List<(u8, u8)>) {
  var items = copy pairs
  sort_by_small_key(edit items, 4, pair => pair.0 % 4)
  expect items == pairs.sorted_by(pair => pair.0 % 4)
}
