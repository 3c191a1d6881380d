// What any group would release, worked out from who holds the RAM and not from the capture.
//
// Here processes have numbers from 0, and a group is a list that says whether each one closes.

// RAM that's released only if all of its holders close.
pub data Lot { holders: List<u32>, bytes: Size }
  where holders.size > 0 and every at in 1..holders.size { holders[at - 1] < holders[at] }

pub fn Lot.is_released_by(self, group: [Bool]) -> Bool { @holders.all(holder => group[holder]) }

pub fn released_by(lots: [Lot], group: [Bool]) -> Int {
  var bytes = 0
  for lot in lots {
    if lot.is_released_by(group) { bytes += lot.bytes }
  }

  bytes
}

// A process's *stake* is the RAM whose release depends on it alone. That much less is released if a
// member of the group stays open, and that much more if another process closes too.
pub fn stakes_of(lots: [Lot], group: [Bool]) -> List<Int> {
  var stakes = List.filled(group.size, 0)
  for lot in lots {
    match lot.holders.find_where(holder => not group[holder]) {
      none => add_to_each(edit stakes, lot, lot.bytes)
      some(at) => if lot.holders[at + 1..].all(holder => group[holder]) {
        stakes[lot.holders[at]] += lot.bytes
      }
    }
  }

  stakes
}

pub fn add_to_each(edit stakes: [Int], lot: Lot, bytes: Int) {
  for holder in lot.holders { stakes[holder] += bytes }
}
