// Why a block has just the frames that it was made of.
part of zones

spec fn are_rising(cuts: [Cut]) -> Bool {
  every later in 0..cuts.size {
    every earlier in 0..later { cuts[earlier].zone < cuts[later].zone }
  }
}

// The frames of the first few lists.
spec fn joined(lists: [[Frame]], count: Int) -> [Frame] {
  require 0 <= count <= lists.size
  claim every frame: Frame {
    result.has(frame) == any number in 0..count { lists[number].has(frame) }
  }

  if count == 0 { [] } else { joined(lists, count - 1) + lists[count - 1] }
}

spec fn count_in(frames: [Frame], zone: Int) -> Int {
  frames.count(frame => frame / slot_count == zone)
}

proof fn joined_grows(lists: [[Frame]], fewer: Int, more: Int) {
  require 0 <= fewer <= more <= lists.size
  claim every zone in 0..zone_count {
    count_in(joined(lists, fewer), zone) <= count_in(joined(lists, more), zone)
  }

  if fewer < more { joined_grows(lists, fewer, more - 1) }
}

// Where each zone's pages go. A zone that has none has no meaningful start.
spec data Room { starts: [Int; zone_count], sizes: [Int; zone_count] }

spec data Progress { room: Room, done: [Frame] }

spec fn Room.is_apart_up_to(self, limit: Int) -> Bool {
  every later in 0..min(limit, zone_count) {
    every earlier in 0..later {
      @sizes[earlier] == 0
        or @sizes[later] == 0
        or @starts[earlier] + @sizes[earlier] <= @starts[later]
    }
  }
}

spec fn Room.is_cut_up_to(self, cuts: [Cut], limit: Int) -> Bool {
  are_right = every index, cut in cuts {
    cut.zone < min(limit, zone_count)
      and @starts[cut.zone] == start_of(cuts, index)
      and @starts[cut.zone] + @sizes[cut.zone] == cut.end
  }

  are_right and are_rising(cuts) and @is_apart_up_to(limit) and every zone in 0..zone_count {
    if zone < limit and @sizes[zone] != 0 {
      @starts[zone] + @sizes[zone] <= start_of(cuts, cuts.size)
        and any cut in cuts { cut.zone == zone }
    } else {
      @starts[zone] == @sizes[zone]
    }
  }
}

spec fn Room.fits(self, frames: [Frame]) -> Bool {
  @is_apart_up_to(zone_count)
    and every zone in 0..zone_count { count_in(frames, zone) <= @sizes[zone] }
}

// Whether each zone's slots so far are those of its frames.
spec fn Room.holds(self, frames: [Frame], next: [Int; zone_count], slots: [u16]) -> Bool {
  opaque
  (every zone in 0..zone_count { next[zone] == @starts[zone] + count_in(frames, zone) })
    and every frame: Frame {
      zone = frame / slot_count
      has_slot(slots, @starts[zone], next[zone], frame % slot_count) == frames.has(frame)
    }
}

proof fn page_is_placed(
  progress: Progress,
  frames: [Frame],
  index: Size,
  next: [Int; zone_count],
  slots: [u16],
) {
  require index < frames.size, progress.room.fits(progress.done + frames)

  spec room = progress.room
  spec done = progress.done + frames[..index]
  spec zone = frames[index] / slot_count

  require room.holds(done, next, slots), 0 <= next[zone] < slots.size

  spec new_slots = slots.with_item_at(next[zone], u16(frames[index] % slot_count))
  claim every after: [Int; zone_count] {
    if after == next.with_item_at(zone, next[zone] + 1) {
      room.holds(progress.done + frames[..index + 1], after, new_slots)
    }
  }

  prove every other in 0..zone_count {
    count_in(done, other) + Int(other == zone) <= room.sizes[other]
  }
}

proof fn all_are_placed(
  room: Room,
  cuts: [Cut],
  frames: [Frame],
  next: [Int; zone_count],
  slots: [u16],
) {
  require room.is_cut_up_to(cuts, zone_count), room.holds(frames, next, slots)
  require every zone in 0..zone_count { room.sizes[zone] == count_in(frames, zone) }
  claim every frame: Frame {
    frames.has(frame) == any index, cut in cuts {
      cut.zone == frame / slot_count
        and has_slot(slots, start_of(cuts, index), cut.end, frame % slot_count)
    }
  }
}
