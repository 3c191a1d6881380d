// Why the stakes stay fresh as members are spared.
part of choice_by_sparing

// Whether it's the one to spare, of the members that are numbered `first..end`.
spec fn is_least_stake(group: [Bool], stakes: [Int], first: Int, end: Int, found: Size?) -> Bool {
  least = found else return every number in first..end { group.get(number) != true }
  first <= least < end
    and group.get(least) == true
    and least < stakes.size
    and every number in first..end {
      group.get(number) != true
        or (stakes.get(number) is some(stake)
          and (stakes[least] < stake or (stakes[least] == stake and number <= least)))
    }
}

// Whether each batch has the pick that it would get if that were worked out again.
spec fn are_picks_fresh(picks: [Size?], group: [Bool], stakes: [Int]) -> Bool {
  group.size <= picks.size * batch_size and every batch, pick in picks {
    is_least_stake(group, stakes, batch * batch_size, (batch + 1) * batch_size, pick)
  }
}

// The same, apart from the batches that have any of the numbers `first..end`.
spec fn are_picks_fresh_outside(
  picks: [Size?],
  group: [Bool],
  stakes: [Int],
  first: Int,
  end: Int,
) -> Bool {
  group.size <= picks.size * batch_size and every batch, pick in picks {
    (low, high) = (batch * batch_size, (batch + 1) * batch_size)
    (first < high and low < end) or is_least_stake(group, stakes, low, high, pick)
  }
}

spec fn is_in_runs(runs: [Run], index: Int) -> Bool {
  any run in runs { run.first <= index < run.end }
}

spec fn held_part(all_lots: [Lot], is_released: [Bool], number: Int, index: Int) -> Int {
  lot = all_lots.get(index) else return 0
  if is_released.get(index) == true and lot.has(number) { lot.bytes } else { 0 }
}

// The bytes of the released lots that this process holds, among the first `count`.
spec fn held_by(all_lots: [Lot], is_released: [Bool], number: Int, count: Int) -> Int {
  range_list(0, count).sum(index => held_part(all_lots, is_released, number, index))
}

spec fn are_released(all_lots: [Lot], group: [Bool], is_released: [Bool]) -> Bool {
  is_released.size == all_lots.size
    and every index, lot in all_lots { is_released[index] == lot.is_within(group) }
}

spec fn are_stakes_fresh(
  all_lots: [Lot],
  group: [Bool],
  is_released: [Bool],
  stakes: [Int],
) -> Bool {
  are_released(all_lots, group, is_released)
    and stakes.size == group.size
    and every number, stake in stakes {
      not group[number] or stake == stake_of(all_lots, group, number)
    }
}

// Whether each stake has changed by as much as what its process holds of the released lots.
spec fn keep_pace(all_lots: [Lot], was: [Bool], now: [Bool], before: [Int], after: [Int]) -> Bool {
  after.size == before.size and every number, stake in after {
    stake - before[number]
      == held_by(all_lots, now, number, all_lots.size)
        - held_by(all_lots, was, number, all_lots.size)
  }
}

proof fn lot_is_kept(all_lots: [Lot], was: [Bool], index: Size) {
  require index < all_lots.size, index < was.size, was[index]

  spec now = was.with_item_at(index, false)
  claim every number: Size {
    held_by(all_lots, now, number, all_lots.size)
      == held_by(all_lots, was, number, all_lots.size)
        - if all_lots[index].has(number) { all_lots[index].bytes } else { 0 }
  } by {
    sum_differs_at(
      range_list(0, all_lots.size),
      index,
      each => held_part(all_lots, was, number, each),
      each => held_part(all_lots, now, number, each),
    )
  }
}

proof fn stake_is_what_is_held(
  all_lots: [Lot],
  group: [Bool],
  is_released: [Bool],
  number: Int,
  count: Int,
) {
  require are_released(all_lots, group, is_released), group.get(number) == true
  require 0 <= count <= all_lots.size
  claim stake_of(all_lots[..count], group, number) == held_by(all_lots, is_released, number, count)

  if count > 0 {
    stake_is_what_is_held(all_lots, group, is_released, number, count - 1)
  }
}

proof fn members_lose_their_stakes(all_lots: [Lot], group: [Bool]) {
  claim every number, is_member in group {
    if is_member {
      release_of(all_lots, group.with_item_at(number, false))
        == release_of(all_lots, group) - stake_of(all_lots, group, number)
    }
  }
}

proof fn stakes_stay_fresh(
  all_lots: [Lot],
  group: [Bool],
  spared: Size,
  was: [Bool],
  now: [Bool],
  before: [Int],
  after: [Int],
) {
  require spared < group.size, group[spared], are_stakes_fresh(all_lots, group, was, before)
  require keep_pace(all_lots, was, now, before, after), now.size == was.size
  require every index, lot in all_lots { now[index] == (was[index] and not lot.has(spared)) }

  spec rest = group.with_item_at(spared, false)
  claim are_stakes_fresh(all_lots, rest, now, after)
  claim release_of(all_lots, rest) == release_of(all_lots, group) - before[spared]

  prove are_released(all_lots, rest, now)
  prove every number, stake in after {
    if rest[number] { stake == stake_of(all_lots, rest, number) }
  } by {
    stake_is_what_is_held(all_lots, group, was, number, all_lots.size)
  }
}
