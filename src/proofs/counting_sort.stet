part of counting_sort

spec fn start_of(keys: [Int], key: Int) -> Int { keys.count(other => other < key) }

// Where the sort puts the item with this index.
spec fn place_of(keys: [Int], index: Int) -> Int {
  require 0 <= index < keys.size
  claim 0 <= result < start_of(keys, keys[index] + 1) <= keys.size by {
    next_start(keys, keys[index])
    prove keys == keys[..index] + [keys[index]] + keys[index + 1..]
  }

  start_of(keys, keys[index]) + keys[..index].count_of(keys[index])
}

proof fn next_start(keys: [Int], key: Int) {
  claim start_of(keys, key + 1) == start_of(keys, key) + keys.count_of(key)
}

proof fn places_go_by_key(keys: [Int], earlier: Int, later: Int) {
  require 0 <= earlier < later < keys.size
  claim place_of(keys, earlier) != place_of(keys, later)
  claim (place_of(keys, earlier) < place_of(keys, later)) == (keys[earlier] <= keys[later])

  if keys[earlier] == keys[later] {
    prove keys[..later] == keys[..earlier] + [keys[earlier]] + keys[earlier + 1..later]
  }
}

// No two items have the same place, so every place has an item.
proof fn places_are_a_sorted_order(keys: [Int]) {
  claim every place in 0..keys.size {
    any index in 0..keys.size { place_of(keys, index) == place }
  }

  claim every first in 0..keys.size {
    every second in 0..keys.size {
      if place_of(keys, first) < place_of(keys, second) { keys[first] <= keys[second] }
    }
  } by {
    places_go_by_key(keys, min(first, second), max(first, second))
  }

  prove every later in 0..keys.size {
    every earlier in 0..later { place_of(keys, earlier) != place_of(keys, later) }
  } by {
    places_go_by_key(keys, earlier, later)
  }

  pigeonhole_in_range(
    range_list(0, keys.size),
    index => if 0 <= index < keys.size { place_of(keys, index) } else { 0 },
    0,
    keys.size,
  )
}
