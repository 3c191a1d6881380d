// Why a zone's marks say who maps each of its frames.
part of page_release

import ./singles { Singles, has_stray, meets_whole_zone }

pub spec data Job { capture: Capture, coverage: Coverage, group: Set<Pid> }

pub spec fn Job.singles(self) -> Singles {
  Singles { capture: @capture, coverage: @coverage, max_processes }
}

// The mark that a frame should end up with.
pub spec fn Job.mark_of(self, frame: Int) -> Int {
  opaque
  has_group = any pid: Pid { @group.has(pid) and @singles().has(pid, frame) }
  has_survivor = any pid: Pid { not @group.has(pid) and @singles().has(pid, frame) }
  mark_for(has_group, has_survivor, @singles().is_stray(frame))
}

spec fn mark_for(has_group: Bool, has_survivor: Bool, is_stray: Bool) -> Int {
  Int(has_group) * by_group + Int(has_survivor) * by_survivor + Int(is_stray) * stray_mark
}

// What a frame adds to the bytes of a store that are shared, or else to those that are released.
pub spec fn Job.bytes_of(self, frame: Int, store: Store, is_shared: Bool) -> Int {
  is_counted = 0 <= frame < frame_count
    and store_of_frame(Frame(frame)) == store
    and @mark_of(frame) == mark_for(true, is_shared, false)
  if is_counted { min_page_size } else { 0 }
}

// Whether this is the answer for the frames `first..end`.
pub spec fn PageRelease.is_of(self, job: Job, first: Int, end: Int) -> Bool {
  job.singles().are_strays(@strays, first, end) and every store: Store {
    @released.of(store) == range_list(first, end).sum(frame => job.bytes_of(frame, store, false))
      and @shared.of(store) == range_list(first, end).sum(frame => job.bytes_of(frame, store, true))
  }
}

spec fn side_of(group: Set<Pid>, pid: Pid) -> u8 {
  if group.has(pid) { by_group } else { by_survivor }
}

spec fn Job.has_sides(self, sides: [u8]) -> Bool {
  @capture.is_well_formed()
    and every index, block in @capture.blocks { sides.get(index) == side_of(@group, block.pid) }
}

spec fn is_sum(total: PageRelease, first: PageRelease, second: PageRelease) -> Bool {
  total.strays == first.strays + second.strays and every store: Store {
    total.released.of(store) == first.released.of(store) + second.released.of(store)
      and total.shared.of(store) == first.shared.of(store) + second.shared.of(store)
  }
}

proof fn parts_add_up(
  job: Job,
  first: Int,
  middle: Int,
  end: Int,
  low: PageRelease,
  high: PageRelease,
  total: PageRelease,
) {
  require first <= middle <= end, is_sum(total, low, high)
  require low.is_of(job, first, middle), high.is_of(job, middle, end)
  claim total.is_of(job, first, end)

  range_list_join(first, middle, end)
}

proof fn nothing_is_found(job: Job, first: Int, end: Int) {
  require every pid: Pid {
    every frame: Frame { not (first <= frame < end and job.singles().has(pid, frame)) }
  }

  claim PageRelease {}.is_of(job, first, end)

  prove every store: Store {
    every frame in first..end {
      job.bytes_of(frame, store, false) == 0 and job.bytes_of(frame, store, true) == 0
    }
  }
}

proof fn empty_zone_has_nothing(job: Job, zone: Zone) {
  require zone.is_of(job.capture.blocks), zone.segments.is_empty()
  claim PageRelease {}.is_of(job, zone.first_frame, zone.first_frame + slot_count)

  nothing_is_found(job, zone.first_frame, zone.first_frame + slot_count)
}

// A slot's mark after the zone's first few segments.
spec fn mark_after(job: Job, zone: Zone, count: Int, slot: Int) -> Int {
  has_group = any pid: Pid {
    job.group.has(pid) and job.singles().has_met(zone, count, pid, slot)
  }

  has_survivor = any pid: Pid {
    not job.group.has(pid) and job.singles().has_met(zone, count, pid, slot)
  }

  mark_for(has_group, has_survivor, job.singles().is_stray(zone.first_frame + slot))
}

spec fn are_marked(job: Job, zone: Zone, count: Int, marks: [u8; slot_count]) -> Bool {
  every slot: u16 { marks[slot] == mark_after(job, zone, count, slot) }
}

spec fn is_stray_among(slots: [u16], marks: [u8; slot_count], slot: Int) -> Bool {
  any each in slots { each == slot and marks[each] >= stray_mark }
}

proof fn sides_are_bits(mark: u8, has_group: Bool, has_survivor: Bool, is_stray: Bool) {
  require mark == mark_for(has_group, has_survivor, is_stray)
  claim mark | by_group == mark_for(true, has_survivor, is_stray)
  claim mark | by_survivor == mark_for(has_group, true, is_stray)
}

proof fn segment_is_marked(
  job: Job,
  zone: Zone,
  index: Size,
  slots: [u16],
  was: [u8; slot_count],
  now: [u8; slot_count],
  strays: [Stray],
  more: [Stray],
) {
  require index < zone.segments.size, zone.segments[index].block < job.capture.blocks.size

  spec segment = zone.segments[index]
  spec own = job.capture.blocks[segment.block].pid

  require are_marked(job, zone, index, was), job.singles().are_strays_so_far(strays, zone, index)
  require every slot: u16 { slots.has(slot) == segment.has(job.capture.blocks, slot) }
  require every slot: u16 {
    now[slot] == was[slot] | (if slots.has(slot) { side_of(job.group, own) } else { 0 })
  }

  require every pid: Pid {
    every frame: Frame {
      has_stray(job.capture, more, pid, frame)
        == (has_stray(job.capture, strays, pid, frame)
          or (pid == own and is_stray_among(slots, now, frame - zone.first_frame)))
    }
  }

  claim are_marked(job, zone, index + 1, now),
    job.singles().are_strays_so_far(more, zone, index + 1)

  prove every pid: Pid {
    every slot: Int {
      job.singles().has_met(zone, index + 1, pid, slot)
        == (job.singles().has_met(zone, index, pid, slot)
          or (pid == own and segment.has(job.capture.blocks, slot)))
    }
  }

  prove every slot: u16 { now[slot] == mark_after(job, zone, index + 1, slot) } by {
    has_group = any pid: Pid {
      job.group.has(pid) and job.singles().has_met(zone, index, pid, slot)
    }

    has_survivor = any pid: Pid {
      not job.group.has(pid) and job.singles().has_met(zone, index, pid, slot)
    }

    sides_are_bits(
      was[slot],
      has_group,
      has_survivor,
      job.singles().is_stray(zone.first_frame + slot),
    )
  }

  prove every slot: u16 {
    (now[slot] >= stray_mark) == job.singles().is_stray(zone.first_frame + slot)
  }
}

proof fn marks_are_counted(job: Job, first: Frame, marks: [u8], store: Store, is_shared: Bool) {
  require first % slot_count == 0, marks.size <= slot_count
  require every slot, mark in marks { mark == job.mark_of(first + slot) }

  spec pages = if store_of_frame(first) == store {
    marks.count_of(u8(mark_for(true, is_shared, false)))
  } else {
    0
  }

  claim range_list(first, first + marks.size).sum(frame => job.bytes_of(frame, store, is_shared))
    == pages * min_page_size

  if marks.size > 0 {
    marks_are_counted(job, first, marks[..marks.size - 1], store, is_shared)
  }
}

proof fn zone_is_counted(job: Job, zone: Zone, marks: [u8; slot_count], found: PageRelease) {
  require zone.is_of(job.capture.blocks), are_marked(job, zone, zone.segments.size, marks)
  require job.singles().are_strays_so_far(found.strays, zone, zone.segments.size)
  require every store: Store {
    size = if store_of_frame(zone.first_frame) == store { min_page_size } else { 0 }
    found.released.of(store) == marks.count_of(by_group) * size
      and found.shared.of(store) == marks.count_of(by_group | by_survivor) * size
  }

  claim found.is_of(job, zone.first_frame, zone.first_frame + slot_count)

  meets_whole_zone(job.singles(), zone)
  prove every slot: u16 { marks[slot] == job.mark_of(zone.first_frame + slot) }
  marks_are_counted(job, zone.first_frame, marks, :ram, false)
  marks_are_counted(job, zone.first_frame, marks, :ram, true)
  marks_are_counted(job, zone.first_frame, marks, :swap, false)
  marks_are_counted(job, zone.first_frame, marks, :swap, true)
}
