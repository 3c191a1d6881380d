// Why a stake can be added up a lot at a time.
part of lots

// Whether this process is a holder, and all the other holders are in the group.
spec fn Lot.depends_on(self, group: [Bool], number: Int) -> Bool {
  @has(number) and every holder in @holders { holder == number or group.get(holder) == true }
}

pub proof fn holders_rise(lot: Lot) {
  claim every later in 0..lot.holders.size {
    every earlier in 0..later { lot.holders[earlier] < lot.holders[later] }
  }
}
