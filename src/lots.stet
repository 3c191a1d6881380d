// What any group would release, worked out from who holds the RAM and not from the capture.
//
// Here processes have numbers from 0, and a group is a list that says whether each one closes.
part proofs/lots

// RAM that's released only if all of its holders close.
pub data Lot { holders: List<u32>, bytes: Size }
  where holders.size > 0 and every at in 1..holders.size { holders[at - 1] < holders[at] }

pub spec fn Lot.has(self, number: Int) -> Bool {
  any holder in @holders { holder == number }
}

pub spec fn Lot.is_within(self, group: [Bool]) -> Bool {
  every holder in @holders { group.get(holder) == true }
}

pub spec fn Lot.release(self, group: [Bool]) -> Int {
  if @is_within(group) { @bytes } else { 0 }
}

pub spec fn release_of(lots: [Lot], group: [Bool]) -> Int { lots.sum(lot => lot.release(group)) }

// A process's *stake* is the RAM whose release depends on it alone. That much less is released if a
// member of the group stays open, and that much more if another process closes too.
pub spec fn stake_of(lots: [Lot], group: [Bool], number: Int) -> Int {
  if not 0 <= number < group.size { return 0 }
  release_of(lots, group.with_item_at(number, true))
    - release_of(lots, group.with_item_at(number, false))
}

pub fn Lot.is_released_by(self, group: [Bool]) -> Bool {
  claim result == @is_within(group)

  @holders.all(holder => group[holder])
}

pub fn released_by(lots: [Lot], group: [Bool]) -> Int {
  claim result == release_of(lots, group)

  var bytes = 0
  for lot in lots {
    if lot.is_released_by(group) { bytes += lot.bytes }
  }

  bytes
}

pub fn stakes_of(lots: [Lot], group: [Bool]) -> List<Int> {
  claim result.size == group.size
  claim every number, stake in result { stake == stake_of(lots, group, number) }

  var stakes = List.filled(group.size, 0)
  for index, lot in lots {
    invariant every number, stake in stakes { stake == stake_of(lots[..index], group, number) }

    add_stakes(edit stakes, lot, group)
  }

  stakes
}

inline fn add_stakes(edit stakes: [Int], lot: Lot, group: [Bool]) {
  claim every number, stake in old stakes {
    stakes[number] == stake + if lot.depends_on(group, number) { lot.bytes } else { 0 }
  }

  match lot.holders.find_where(holder => not group[holder]) {
    none => add_to_each(edit stakes, lot, lot.bytes)
    some(at) => {
      if lot.holders[at + 1..].all(holder => group[holder]) { stakes[lot.holders[at]] += lot.bytes }
    }
  }
}

pub fn add_to_each(edit stakes: [Int], lot: Lot, bytes: Int) {
  claim every number, stake in old stakes {
    stakes[number] == stake + if lot.has(number) { bytes } else { 0 }
  }

  proof holders_rise(lot)
  for holder in lot.holders { stakes[holder] += bytes }
}
