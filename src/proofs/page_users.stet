// Why the first pass over a zone counts and ranks each page's users, and finds its aliases.
part of page_usage

import ./singles { Singles, has_stray, meets_whole_zone }

// A pass over a zone. It goes through the segments by `index`, and each one's pages by `at`.
spec data Pass { singles: Singles, zone: Zone }

spec fn Pass.is_valid(self) -> Bool {
  @singles.capture.is_well_formed()
    and @singles.process_limit == max_tallied_processes
    and @zone.is_of(@singles.capture.blocks)
    and not @zone.segments.is_empty()
}

spec fn Pass.is_over(self, capture: Capture, zone: Zone) -> Bool {
  @is_valid() and identical(@singles.capture, capture) and identical(@zone, zone)
}

spec fn Pass.pid(self, index: Int) -> Int {
  segment = @zone.segments.get(index) else return 0
  segment.pid(@singles.capture.blocks)
}

// Whether the segment lies inside its block.
spec fn Pass.is_whole(self, index: Int) -> Bool {
  @zone.segments.get(index) is some(segment)
    and @singles.capture.blocks.get(segment.block) is some(block)
    and segment.start <= segment.end <= block.slots.size
}

spec fn Pass.slots(self, index: Int) -> [u16] {
  if not @is_whole(index) { return [] }
  segment = @zone.segments[index]
  @singles.capture.blocks[segment.block].slots[segment.start..segment.end]
}

spec fn Pass.pages_before(self, index: Int) -> Int {
  claim result >= 0

  if index <= 0 { 0 } else { @pages_before(index - 1) + @slots(index - 1).size }
}

spec fn Pass.is_stray(self, slot: Int) -> Bool { @singles.is_stray(@zone.first_frame + slot) }

// Whether the process has this slot in a page that comes before this one.
spec fn Pass.has_seen(self, index: Int, at: Int, pid: Int, slot: Int) -> Bool {
  opaque
  @singles.has_met(@zone, index, pid, slot)
    or (pid == @pid(index) and zones.has_slot(@slots(index), 0, at, slot))
}

spec fn Pass.place_of(self, index: Int, at: Int) -> Int {
  opaque
  slot = @slots(index).get(at) else return 0
  if @is_stray(slot) or @has_seen(index, at, @pid(index), slot) { return 0 }
  @singles.users_below(@pid(index), @zone.first_frame + slot) + 1
}

// A slot never has more users than the number of the latest, so they can't overflow their half.
spec fn Pass.is_tally(self, tally: Tally, index: Int, at: Int, slot: Int) -> Bool {
  opaque
  if @is_stray(slot) { return tally == stray_tally }
  latest = tally / 0x1_0000
  users_in(tally) == range_list(1, pid_limit).count(pid => @has_seen(index, at, pid, slot))
    and users_in(tally) <= latest <= max_tallied_processes
    and every later, segment in @zone.segments {
      later < index
        or (latest <= segment.process
          and (latest == segment.process) == @has_seen(index, at, @pid(later), slot))
    }
}

spec fn Pass.are_tallied(self, tallies: [Tally], index: Int, at: Int) -> Bool {
  tallies.size == slot_count and every slot, tally in tallies { @is_tally(tally, index, at, slot) }
}

spec fn Pass.has_users(self, tallies: [Tally]) -> Bool {
  tallies.size == slot_count and every slot, tally in tallies {
    @is_stray(slot) or users_in(tally) == @singles.users_below(pid_limit, @zone.first_frame + slot)
  }
}

spec fn Pass.has_places(self, places: [u16], count: Int) -> Bool {
  every index in 0..count {
    every at in 0..@slots(index).size {
      places.get(@pages_before(index) + at) == @place_of(index, at)
    }
  }
}

spec fn Pass.has_strays(self, strays: [Stray], index: Int, at: Int) -> Bool {
  every pid: Pid {
    every frame: Frame {
      has_stray(@singles.capture, strays, pid, frame)
        == (@singles.is_stray(frame) and @has_seen(index, at, pid, frame - @zone.first_frame))
    }
  }
}

proof fn page_is_seen(pass: Pass, index: Size, at: Size) {
  require at < pass.slots(index).size
  claim every pid: Pid {
    every slot: Int {
      pass.has_seen(index, at + 1, pid, slot)
        == (pass.has_seen(index, at, pid, slot)
          or (pid == pass.pid(index) and slot == pass.slots(index)[at]))
    }
  }
}

proof fn segment_is_seen(pass: Pass, index: Size) {
  require pass.is_whole(index)
  claim every pid: Pid {
    every slot: Int {
      pass.has_seen(index + 1, 0, pid, slot)
        == pass.has_seen(index, pass.slots(index).size, pid, slot)
    }
  }
}

// A pass has seen all of the processes with lower pids than this segment's, and none with higher.
proof fn sees_in_order(pass: Pass, index: Size, at: Size, slot: u16) {
  require pass.is_valid(), index < pass.zone.segments.size

  spec own = pass.pid(index)
  claim every pid: Pid {
    pid == own
      or pass.has_seen(index, at, pid, slot)
        == (pid < own and pass.singles.has(pid, pass.zone.first_frame + slot))
  }
}

proof fn pass_starts(pass: Pass, tallies: [Tally]) {
  require pass.is_valid(), tallies.size == slot_count
  require every slot, tally in tallies {
    tally
      == if pass.singles.coverage.marks(pass.zone, max_tallied_processes, slot) {
        stray_tally
      } else {
        0
      }
  }

  claim pass.are_tallied(tallies, 0, 0)
}

proof fn page_is_tallied(pass: Pass, tallies: [Tally], index: Size, at: Size) {
  require pass.is_valid(), at < pass.slots(index).size, pass.are_tallied(tallies, index, at)

  spec slot = pass.slots(index)[at]
  spec latest = u32(min(pass.zone.segments[index].process, max_tallied_processes) << 16)
  spec is_first = tallies[slot] < latest
  spec tally = with_user(tallies[slot], latest)
  claim pass.are_tallied(
    if is_first { tallies.with_item_at(slot, tally) } else { tallies },
    index,
    at + 1,
  )
  claim pass.place_of(index, at) == if is_first { users_in(tally) } else { 0 }
  claim (tallies[slot] == stray_tally) == pass.is_stray(slot)

  page_is_seen(pass, index, at)
  slot_is_tallied(pass, tallies[slot], index, at)
  prove every other, unchanged in tallies {
    if other != slot { pass.is_tally(unchanged, index, at + 1, other) }
  }
}

proof fn slot_is_tallied(pass: Pass, tally: Tally, index: Size, at: Size) {
  require pass.is_valid(), at < pass.slots(index).size

  spec slot = pass.slots(index)[at]
  spec latest = u32(min(pass.zone.segments[index].process, max_tallied_processes) << 16)

  require pass.is_tally(tally, index, at, slot)

  claim pass.is_tally(
    if tally < latest { with_user(tally, latest) } else { tally },
    index,
    at + 1,
    slot,
  )
  claim pass.place_of(index, at)
    == if tally < latest { users_in(with_user(tally, latest)) } else { 0 }
  claim (tally == stray_tally) == pass.is_stray(slot)

  own = pass.pid(index)
  page_is_seen(pass, index, at)
  unfold pass.is_tally(tally, index, at, slot)
  if not pass.is_stray(slot) {
    prove pass.zone.process_count <= max_tallied_processes
    prove (tally < latest) == not pass.has_seen(index, at, own, slot)
  }

  if tally < latest {
    prove with_user(tally, latest) == latest + users_in(tally) + 1
    sees_in_order(pass, index, at, slot)
    count_differs_at(
      range_list(1, pid_limit),
      own - 1,
      pid => pass.has_seen(index, at, pid, slot),
      pid => pass.has_seen(index, at + 1, pid, slot),
    )
    range_list_join(1, own, pid_limit)
    prove users_in(tally) == pass.singles.users_below(own, pass.zone.first_frame + slot)
  }
}

proof fn places_are_kept(pass: Pass, index: Size, was: [u16], now: [u16]) {
  require pass.has_places(was, index),
    every at in 0..pass.pages_before(index) { now.get(at) == was.get(at) }
  require every at in 0..pass.slots(index).size {
    now.get(pass.pages_before(index) + at) == pass.place_of(index, at)
  }

  claim pass.has_places(now, index + 1)
}

proof fn segment_ends(pass: Pass, index: Size, tallies: [Tally], strays: [Stray]) {
  spec size = pass.slots(index).size

  require pass.is_valid(),
    pass.is_whole(index),
    pass.are_tallied(tallies, index, size),
    pass.has_strays(strays, index, size)

  claim pass.are_tallied(tallies, index + 1, 0), pass.has_strays(strays, index + 1, 0)

  segment_is_seen(pass, index)
}

proof fn pass_ends(pass: Pass, tallies: [Tally], strays: [Stray]) {
  spec count = pass.zone.segments.size

  require pass.is_valid(), pass.are_tallied(tallies, count, 0), pass.has_strays(strays, count, 0)

  claim pass.has_users(tallies)
  claim pass.singles.are_strays(strays, pass.zone.first_frame, pass.zone.first_frame + slot_count)

  prove every slot: u16 {
    every pid: Pid {
      pass.has_seen(count, 0, pid, slot) == pass.singles.has(pid, pass.zone.first_frame + slot)
    }
  }
}
