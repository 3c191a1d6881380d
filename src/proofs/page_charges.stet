// Why the second pass over a zone charges each process for each of its frames once.
part of page_usage

// One figure of all of a process's stretches.
spec fn owed(stretches: [Stretch], totals: [Account], pid: Int, figure: Figure) -> Int {
  opaque
  range_list(0, totals.size).sum(index => owed_at(stretches, totals, index, pid, figure))
}

spec fn owed_at(
  stretches: [Stretch],
  totals: [Account],
  index: Int,
  pid: Int,
  figure: Figure,
) -> Int {
  if stretches.get(index)?.pid == pid and totals.get(index) is some(total) {
    figure_in(total, figure)
  } else {
    0
  }
}

pub spec fn PageUsage.figure_of(self, stretch: Int, figure: Figure) -> Int {
  total = @by_store.get(Int(figure.store)) else return 0
  account = total.accounts.get(stretch) else return 0
  figure_in(account, figure)
}

// Whether the accounts have the charges for the frames `first..end`.
spec fn is_charged(singles: Singles, totals: [Account], first: Int, end: Int) -> Bool {
  totals.size == singles.capture.stretches.size and are_sound(totals) and every pid: Pid {
    every figure: Figure {
      owed(singles.capture.stretches, totals, pid, figure)
        == range_list(first, end).sum(frame => singles.charge_for(pid, figure, frame))
    }
  }
}

// The same for the frames below `end`, with each store's charges kept apart.
spec fn are_charged(singles: Singles, by_store: [Count], end: Int) -> Bool {
  stretches = singles.capture.stretches
  by_store.size == 2
    and (every total in by_store {
      total.accounts.size == stretches.size and are_sound(total.accounts)
    })
    and every pid: Pid {
      every figure: Figure {
        owed(stretches, by_store[Int(figure.store)].accounts, pid, figure)
          == range_list(0, end).sum(frame => singles.figure_for(pid, figure, frame))
      }
    }
}

spec fn is_sum(total: Count, first: Count, second: Count) -> Bool {
  total.accounts.size == first.accounts.size
    and second.accounts.size == first.accounts.size
    and every index, account in total.accounts {
      (one, other) = (first.accounts[index], second.accounts[index])
      if accounts.is_sound(one) and accounts.is_sound(other) {
        accounts.is_sound(account) and every figure: Figure {
          figure_in(account, figure) == figure_in(one, figure) + figure_in(other, figure)
        }
      }
    }
}

// What a process is charged for the slots that the pass has seen it in.
spec fn Pass.charges_seen(self, index: Int, at: Int, pid: Int, figure: Figure) -> Int {
  opaque
  range_list(@zone.first_frame, @zone.first_frame + slot_count)
    .sum(frame => @charge_seen(index, at, pid, figure, frame))
}

spec fn Pass.charge_seen(self, index: Int, at: Int, pid: Int, figure: Figure, frame: Int) -> Int {
  if @has_seen(index, at, pid, frame - @zone.first_frame) {
    @singles.charge_for(pid, figure, frame)
  } else {
    0
  }
}

spec fn Pass.has_charged(self, was: [Account], now: [Account], index: Int) -> Bool {
  stretches = @singles.capture.stretches
  now.size == was.size and are_sound(now) and every pid: Pid {
    every figure: Figure {
      owed(stretches, now, pid, figure)
        == owed(stretches, was, pid, figure) + @charges_seen(index, 0, pid, figure)
    }
  }
}

// Whether these are the charges for a segment's first few pages.
spec fn Pass.are_charges(self, charges: [Account], index: Int) -> Bool {
  are_sound(charges) and every pid: Pid {
    every figure: Figure {
      @charges_seen(index, charges.size, pid, figure) - @charges_seen(index, 0, pid, figure)
        == if pid == @pid(index) { total_in(charges, figure) } else { 0 }
    }
  }
}

proof fn nothing_is_seen(pass: Pass) {
  claim every pid: Pid {
    every figure: Figure { pass.charges_seen(0, 0, pid, figure) == 0 }
  }
}

// A page that has a place is charged for its frame. An alias or a stray is charged nothing.
proof fn page_is_divided(
  pass: Pass,
  index: Size,
  at: Size,
  users: u16,
  place: u16,
  figure: Figure,
) {
  require pass.is_valid(), at < pass.slots(index).size, place == pass.place_of(index, at)

  spec slot = pass.slots(index)[at]
  spec frame = pass.zone.first_frame + slot
  spec own = pass.pid(index)
  spec zone = zones.number_in_store(pass.zone.first_frame)

  require pass.is_stray(slot) or users == pass.singles.users_below(pid_limit, frame)

  claim accounts.is_sound(charge_of_page(zone, slot, users, place))
  claim figure_in(charge_of_page(zone, slot, users, place), figure)
    == if pass.has_seen(index, at, own, slot) {
      0
    } else {
      pass.singles.charge_for(own, figure, frame)
    }

  prove pass.zone.segments[index].has(pass.singles.capture.blocks, slot)
  prove shares.page_address(zone, slot) == pages.address_of_frame(Frame(frame))
  accounts.page_is_charged(zone, slot, users, place, figure)
}

proof fn segment_is_divided(
  pass: Pass,
  index: Size,
  tallies: [Tally],
  places: [u16],
  charges: [Account],
) {
  require pass.is_valid(), index < pass.zone.segments.size, charges.size <= pass.slots(index).size
  require pass.has_users(tallies), pass.has_places(places, pass.zone.segments.size)
  require every at, charge in charges {
    places.get(pass.pages_before(index) + at) is some(place)
      and charge == charge_of_page(
        zones.number_in_store(pass.zone.first_frame),
        pass.slots(index)[at],
        users_in(tallies[pass.slots(index)[at]]),
        place,
      )
  }

  claim pass.are_charges(charges, index)

  if charges.size > 0 {
    at = charges.size - 1
    slot = pass.slots(index)[at]
    place = places[pass.pages_before(index) + at]
    segment_is_divided(pass, index, tallies, places, charges[..at])
    page_is_divided(pass, index, at, users_in(tallies[slot]), place, :resident)
    prove every pid: Pid {
      every figure: Figure {
        pass.charges_seen(index, at + 1, pid, figure) - pass.charges_seen(index, at, pid, figure)
          == if pid == pass.pid(index) { figure_in(charges[at], figure) } else { 0 }
      }
    } by {
      page_is_divided(pass, index, at, users_in(tallies[slot]), place, figure)
      sum_differs_at(
        range_list(pass.zone.first_frame, pass.zone.first_frame + slot_count),
        slot,
        frame => pass.charge_seen(index, at, pid, figure, frame),
        frame => pass.charge_seen(index, at + 1, pid, figure, frame),
      )
    }
  }
}

// Accounts `first..end` are all of one process, and no others have changed.
proof fn only_one_owes_more(
  stretches: [Stretch],
  was: [Account],
  now: [Account],
  first: Size,
  end: Size,
  own: Int,
  pid: Pid,
  figure: Figure,
) {
  require first <= end <= was.size, now.size == was.size
  require every index in 0..was.size {
    if first <= index < end { stretches.get(index)?.pid == own } else { now[index] == was[index] }
  }

  claim owed(stretches, now, pid, figure) - owed(stretches, was, pid, figure)
    == if pid == own {
      total_in(now[first..end], figure) - total_in(was[first..end], figure)
    } else {
      0
    }

  prove every count in 0..=was.size {
    limit = count.clamp(first, end)
    range_list(0, count).sum(index => owed_at(stretches, now, index, pid, figure))
        - range_list(0, count).sum(index => owed_at(stretches, was, index, pid, figure))
      == if pid == own {
        total_in(now[first..limit], figure) - total_in(was[first..limit], figure)
      } else {
        0
      }
  }
}

proof fn segment_is_charged(pass: Pass, index: Size, pid: Pid, figure: Figure) {
  spec size = pass.slots(index).size

  require pass.is_whole(index)

  claim pass.charges_seen(index + 1, 0, pid, figure) == pass.charges_seen(index, size, pid, figure)

  segment_is_seen(pass, index)
}

proof fn segment_is_posted(
  pass: Pass,
  index: Size,
  charges: [Account],
  at_first: [Account],
  was: [Account],
  now: [Account],
) {
  require pass.is_valid(), pass.is_whole(index), charges.size == pass.slots(index).size

  spec block = pass.singles.capture.blocks[pass.zone.segments[index].block]
  spec (first, end) = (block.first_account, block.first_account + block.account_count)

  require pass.are_charges(charges, index), pass.has_charged(at_first, was, index)
  require end <= was.size,
    now.size == was.size,
    now[..first] == was[..first],
    now[end..] == was[end..]
  require accounts.is_posted(charges, was[first..end], now[first..end])

  claim pass.has_charged(at_first, now, index + 1)

  stretches = pass.singles.capture.stretches
  prove every pid: Pid {
    every figure: Figure {
      owed(stretches, now, pid, figure) - owed(stretches, was, pid, figure)
        == pass.charges_seen(index + 1, 0, pid, figure) - pass.charges_seen(index, 0, pid, figure)
    }
  } by {
    segment_is_charged(pass, index, pid, figure)
    only_one_owes_more(stretches, was, now, first, end, block.pid, pid, figure)
  }
}

proof fn zone_is_added(pass: Pass, first: Int, was: [Account], now: [Account]) {
  spec (start, end) = (pass.zone.first_frame, pass.zone.first_frame + slot_count)

  require pass.is_valid(), first <= start, is_charged(pass.singles, was, first, start)
  require pass.has_charged(was, now, pass.zone.segments.size)

  claim is_charged(pass.singles, now, first, end)

  prove every pid: Pid {
    every figure: Figure {
      pass.charges_seen(pass.zone.segments.size, 0, pid, figure)
        == range_list(start, end).sum(frame => pass.singles.charge_for(pid, figure, frame))
    }
  } by {
    meets_whole_zone(pass.singles, pass.zone)
    prove every frame in start..end {
      pass.charge_seen(pass.zone.segments.size, 0, pid, figure, frame)
        == pass.singles.charge_for(pid, figure, frame)
    }
  }
}

proof fn empty_zone_adds_nothing(
  singles: Singles,
  zone: Zone,
  first: Int,
  totals: [Account],
  strays: [Stray],
) {
  spec (start, end) = (zone.first_frame, zone.first_frame + slot_count)

  require zone.is_of(singles.capture.blocks), zone.segments.is_empty(), first <= start
  require is_charged(singles, totals, first, start), singles.are_strays(strays, first, start)

  claim is_charged(singles, totals, first, end), singles.are_strays(strays, first, end)

  meets_whole_zone(singles, zone)
  range_list_join(first, start, end)
  prove every pid: Pid {
    every figure: Figure {
      range_list(start, end).sum(frame => singles.charge_for(pid, figure, frame)) == 0
    }
  }
}

proof fn counts_start_empty(singles: Singles, by_store: [Count]) {
  require by_store.size == 2 and every total in by_store {
    total.accounts.size == singles.capture.stretches.size
      and every account in total.accounts { account == 0 }
  }

  claim are_charged(
    singles,
    by_store,
    if singles.capture.blocks.is_empty() { frame_count } else { 0 },
  )

  prove every pid: Pid {
    every figure: Figure {
      owed(singles.capture.stretches, by_store[Int(figure.store)].accounts, pid, figure) == 0
        and (range_list(0, frame_count).sum(frame => singles.figure_for(pid, figure, frame)) == 0
          or not singles.capture.blocks.is_empty())
    }
  }
}

proof fn band_is_added(singles: Singles, band: Band, part: Count, was: [Count], now: [Count]) {
  spec (first, end) = (band.first * slot_count, band.end * slot_count)
  spec store = Int(band.store())

  require band.is_in_one_store(),
    are_charged(singles, was, first),
    is_charged(singles, part.accounts, first, end)
  require now.size == 2,
    now[1 - store].accounts == was[1 - store].accounts,
    is_sum(now[store], was[store], part)

  claim are_charged(singles, now, end)

  stretches = singles.capture.stretches
  prove every pid: Pid {
    every figure: Figure {
      owed(stretches, now[Int(figure.store)].accounts, pid, figure)
        == range_list(0, end).sum(frame => singles.figure_for(pid, figure, frame))
    }
  } by {
    prove every index in 0..stretches.size {
      owed_at(stretches, now[store].accounts, index, pid, figure)
        == owed_at(stretches, was[store].accounts, index, pid, figure)
          + owed_at(stretches, part.accounts, index, pid, figure)
    }

    prove owed(stretches, now[store].accounts, pid, figure)
      == owed(stretches, was[store].accounts, pid, figure)
        + owed(stretches, part.accounts, pid, figure)
    prove range_list(first, end).sum(frame => singles.figure_for(pid, figure, frame))
      == if figure.store == band.store() { owed(stretches, part.accounts, pid, figure) } else { 0 }
  }
}

pub spec fn figure_if_own(
  capture: Capture,
  found: PageUsage,
  stretch: Int,
  pid: Int,
  figure: Figure,
) -> Int {
  if capture.stretches.get(stretch)?.pid == pid { found.figure_of(stretch, figure) } else { 0 }
}

pub proof fn stretches_are_charged(singles: Singles, found: PageUsage, pid: Pid, figure: Figure) {
  spec stretches = singles.capture.stretches

  require found.is_of(singles)

  claim range_list(0, stretches.size)
      .sum(stretch => figure_if_own(singles.capture, found, stretch, pid, figure))
    == range_list(0, frame_count).sum(frame => singles.figure_for(pid, figure, frame))

  totals = found.by_store[Int(figure.store)].accounts
  sum_same(
    range_list(0, stretches.size),
    stretch => figure_if_own(singles.capture, found, stretch, pid, figure),
    stretch => owed_at(stretches, totals, stretch, pid, figure),
  )
}

proof fn strays_are_gathered(singles: Singles, swept: Swept<Count>) {
  require swept.is_whole()
  require every index, band in swept.bands {
    singles.are_strays(swept.found[index].1, band.first * slot_count, band.end * slot_count)
  }

  claim singles.are_strays(swept.strays, 0, frame_count)

  prove every done in 0..=swept.bands.size {
    end = zones.end_of(swept.bands, done) * slot_count
    singles.are_strays(sweeps.strays_of(swept.found, done), 0, end)
  }
}
