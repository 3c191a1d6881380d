// Why a stake can be added up a lot at a time.
part of lots

// Whether this process is a holder, and all the other holders are in the group.
pub spec fn Lot.depends_on(self, group: [Bool], number: Int) -> Bool {
  @has(number) and every holder in @holders { holder == number or group.get(holder) == true }
}

proof fn holders_rise(lot: Lot) {
  claim every later in 0..lot.holders.size {
    every earlier in 0..later { lot.holders[earlier] < lot.holders[later] }
  }
}

pub proof fn one_more_lot(lots: [Lot], index: Int, group: [Bool], number: Int) {
  require 0 <= index < lots.size, 0 <= number < group.size
  claim stake_of(lots[..index + 1], group, number)
    == stake_of(lots[..index], group, number)
      + if lots[index].depends_on(group, number) { lots[index].bytes } else { 0 }
}
