// Why a zone's marks say who maps each of its frames.
part of page_release

import ../capture { stretch_at }
import ./singles { Singles }

pub spec data Job { capture: Capture, coverage: Coverage, group: Set<Pid>, scope: Scope }

pub spec fn Job.closing(self) -> Closing {
  Closing { capture: @capture, group: @group, scope: @scope }
}

pub spec fn Job.singles(self) -> Singles {
  Singles { capture: @capture, coverage: @coverage, process_limit: no_process_limit }
}

pub spec fn is_counted(closing: Closing, stretch: Int) -> Bool {
  opaque
  any region in closing.capture.regions {
    closing.counts_region(region) and region.has_stretch(stretch)
  }
}

// The mark that a frame should end up with.
pub spec fn Job.mark_of(self, frame: Int) -> Int {
  opaque
  has_group = any stretch: Size {
    is_counted(@closing(), stretch) and @capture.stretch_has(stretch, frame)
  }

  has_survivor = any pid: Pid { not @group.has(pid) and @singles().has(pid, frame) }
  mark_for(has_group, has_survivor, @singles().is_stray(frame))
}

spec fn mark_for(has_group: Bool, has_survivor: Bool, is_stray: Bool) -> Int {
  Int(has_group) * by_group + Int(has_survivor) * by_survivor + Int(is_stray) * stray_mark
}

// What a frame adds to the bytes of a store that are shared, or else to those that are released.
pub spec fn Job.bytes_of(self, frame: Int, store: Store, is_shared: Bool) -> Int {
  is_added = 0 <= frame < frame_count
    and store_of_frame(Frame(frame)) == store
    and @mark_of(frame) == mark_for(true, is_shared, false)
  if is_added { min_page_size } else { 0 }
}

pub spec fn has_stray(strays: [Stray], stretch: Int, frame: Int) -> Bool {
  any stray in strays { stray.stretch == stretch and stray.frame == frame }
}

// Whether these are just the strays on the frames `first..end`, each with its own stretch.
pub spec fn Job.are_strays(self, strays: [Stray], first: Int, end: Int) -> Bool {
  every stretch: Size {
    every frame: Frame {
      has_stray(strays, stretch, frame)
        == (first <= frame < end
          and @singles().is_stray(frame)
          and @capture.stretch_has(stretch, frame))
    }
  }
}

pub proof fn strays_are_of_their_processes(job: Job, strays: [Stray]) {
  require job.capture.is_well_formed(), job.are_strays(strays, 0, frame_count)
  claim job.singles().are_strays(strays, 0, frame_count)

  prove every pid: Pid {
    every frame: Frame {
      singles.has_stray(job.capture, strays, pid, frame)
        == (job.singles().is_stray(frame) and job.singles().has(pid, frame))
    }
  } by {
    job.capture.pages_are_in_stretches(pid, frame)
  }
}

// Whether these are the figures for the frames `first..end`.
pub spec fn PageRelease.is_of(self, job: Job, first: Int, end: Int) -> Bool {
  every store: Store {
    @released.of(store) == range_list(first, end).sum(frame => job.bytes_of(frame, store, false))
      and @shared.of(store) == range_list(first, end).sum(frame => job.bytes_of(frame, store, true))
  }
}

// Whether the stretches of the first few regions have the bits of their regions' roles.
spec fn have_their_bits(closing: Closing, count: Int, role_bits: [u8]) -> Bool {
  role_bits.size == closing.capture.stretches.size
    and every number, region in closing.capture.regions {
      every stretch, bit in role_bits {
        if number < count and region.has_stretch(stretch) {
          bit == closing.scope.role_of(region, closing.group).bit
        }
      }
    }
}

spec fn are_role_bits(closing: Closing, role_bits: [u8]) -> Bool {
  (every bit in role_bits { bit <= by_survivor }) and every stretch: Size {
    survives =
      closing.capture.stretches.get(stretch) is some(own) and not closing.group.has(own.pid)
    (role_bits.get(stretch) == by_group) == is_counted(closing, stretch)
      and (role_bits.get(stretch) == by_survivor) == survives
  }
}

proof fn role_bits_are_found(closing: Closing, role_bits: [u8]) {
  require closing.capture.is_well_formed(),
    have_their_bits(closing, closing.capture.regions.size, role_bits)
  claim are_role_bits(closing, role_bits)
}

spec fn Job.has_role_bits(self, role_bits: [u8]) -> Bool {
  @capture.is_well_formed() and are_role_bits(@closing(), role_bits)
}

spec fn is_sum(total: PageRelease, first: PageRelease, second: PageRelease) -> Bool {
  every store: Store {
    total.released.of(store) == first.released.of(store) + second.released.of(store)
      and total.shared.of(store) == first.shared.of(store) + second.shared.of(store)
  }
}

proof fn parts_add_up(
  job: Job,
  first: Int,
  middle: Int,
  end: Int,
  low: PageRelease,
  high: PageRelease,
  total: PageRelease,
) {
  require first <= middle <= end, is_sum(total, low, high)
  require low.is_of(job, first, middle), high.is_of(job, middle, end)
  claim total.is_of(job, first, end)
}

proof fn nothing_is_found(job: Job, first: Int, end: Int) {
  require every stretch: Size {
    every frame: Frame {
      not (first <= frame < end and job.capture.stretch_has(stretch, frame))
    }
  }

  claim PageRelease {}.is_of(job, first, end), job.are_strays([], first, end)
}

proof fn empty_zone_has_nothing(job: Job, zone: Zone) {
  require zone.is_of(job.capture.blocks), zone.segments.is_empty()
  claim PageRelease {}.is_of(job, zone.first_frame, zone.first_frame + slot_count)
  claim job.are_strays([], zone.first_frame, zone.first_frame + slot_count)

  nothing_is_found(job, zone.first_frame, zone.first_frame + slot_count)
}

// Whether the stretch has this slot among the block's pages `start..end`.
spec fn is_among(block: Block<u8>, start: Int, end: Int, stretch: Int, slot: Int) -> Bool {
  any at in start..end {
    block.slots.get(at) == slot and stretch_at(block, at) == stretch
  }
}

// Whether the stretch has this slot in one of the zone's first few segments.
spec fn Job.has_met(self, zone: Zone, count: Int, stretch: Int, slot: Int) -> Bool {
  any index, segment in zone.segments {
    index < count
      and @capture.blocks.get(segment.block) is some(block)
      and is_among(block, segment.start, segment.end, stretch, slot)
  }
}

proof fn meets_whole_zone(job: Job, zone: Zone) {
  require zone.is_of(job.capture.blocks)
  claim every stretch: Size {
    every frame: Frame {
      job.has_met(zone, zone.segments.size, stretch, frame - zone.first_frame)
        == (zone.first_frame <= frame < zone.first_frame + slot_count
          and job.capture.stretch_has(stretch, frame))
    }
  }
}

spec fn Job.are_strays_so_far(self, strays: [Stray], zone: Zone, count: Int) -> Bool {
  every stretch: Size {
    every frame: Frame {
      has_stray(strays, stretch, frame)
        == (@singles().is_stray(frame) and @has_met(zone, count, stretch, frame - zone.first_frame))
    }
  }
}

spec fn Job.has_met_bit(self, zone: Zone, count: Int, role_bits: [u8], bit: u8, slot: Int) -> Bool {
  any stretch: Size {
    role_bits.get(stretch) == bit and @has_met(zone, count, stretch, slot)
  }
}

// A slot's mark after the zone's first few segments.
spec fn mark_after(job: Job, zone: Zone, count: Int, role_bits: [u8], slot: Int) -> Int {
  mark_for(
    job.has_met_bit(zone, count, role_bits, by_group, slot),
    job.has_met_bit(zone, count, role_bits, by_survivor, slot),
    job.singles().is_stray(zone.first_frame + slot),
  )
}

spec fn are_marked(
  job: Job,
  zone: Zone,
  count: Int,
  role_bits: [u8],
  marks: [u8; slot_count],
) -> Bool {
  every slot: u16 { marks[slot] == mark_after(job, zone, count, role_bits, slot) }
}

// Returns the bit if one of the block's pages `start..end` has it and this slot, and otherwise 0.
spec fn bit_among(
  block: Block<u8>,
  start: Int,
  end: Int,
  role_bits: [u8],
  bit: u8,
  slot: Int,
) -> u8 {
  is_found = any at in start..end {
    block.slots.get(at) == slot and role_bits.get(stretch_at(block, at)) == bit
  }

  if is_found { bit } else { 0 }
}

spec fn are_added(
  was: [u8; slot_count],
  now: [u8; slot_count],
  block: Block<u8>,
  start: Int,
  end: Int,
  role_bits: [u8],
) -> Bool {
  every slot: u16 {
    now[slot]
      == was[slot]
        | bit_among(block, start, end, role_bits, by_group, slot)
        | bit_among(block, start, end, role_bits, by_survivor, slot)
  }
}

spec fn gain_strays(
  was: [Stray],
  now: [Stray],
  block: Block<u8>,
  start: Int,
  end: Int,
  first_frame: Int,
  marks: [u8; slot_count],
) -> Bool {
  every stretch: Size {
    every frame: Frame {
      slot = frame - first_frame
      has_stray(now, stretch, frame)
        == (has_stray(was, stretch, frame)
          or (0 <= slot < slot_count
            and marks[slot] >= stray_mark
            and is_among(block, start, end, stretch, slot)))
    }
  }
}

proof fn role_bits_are_separate(mark: u8, has_group: Bool, has_survivor: Bool, is_stray: Bool) {
  require mark == mark_for(has_group, has_survivor, is_stray)
  claim mark | by_group == mark_for(true, has_survivor, is_stray)
  claim mark | by_survivor == mark_for(has_group, true, is_stray)
  claim mark | by_group | by_survivor == mark_for(true, true, is_stray)
}

proof fn segment_is_marked(
  job: Job,
  zone: Zone,
  index: Size,
  role_bits: [u8],
  was: [u8; slot_count],
  now: [u8; slot_count],
  strays: [Stray],
  more: [Stray],
) {
  require index < zone.segments.size, zone.segments[index].block < job.capture.blocks.size

  spec segment = zone.segments[index]
  spec block = job.capture.blocks[segment.block]

  require are_marked(job, zone, index, role_bits, was), job.are_strays_so_far(strays, zone, index)
  require are_added(was, now, block, segment.start, segment.end, role_bits)
  require gain_strays(strays, more, block, segment.start, segment.end, zone.first_frame, now)

  claim are_marked(job, zone, index + 1, role_bits, now),
    job.are_strays_so_far(more, zone, index + 1)

  prove every slot: u16 {
    now[slot] == mark_after(job, zone, index + 1, role_bits, slot)
  } by {
    // The survivors' bit has been met if it had been before, or if this segment has it.
    prove job.has_met_bit(zone, index + 1, role_bits, by_survivor, slot)
      == (job.has_met_bit(zone, index, role_bits, by_survivor, slot)
        or bit_among(block, segment.start, segment.end, role_bits, by_survivor, slot) > 0)

    // So has the group's.
    prove job.has_met_bit(zone, index + 1, role_bits, by_group, slot)
      == (job.has_met_bit(zone, index, role_bits, by_group, slot)
        or bit_among(block, segment.start, segment.end, role_bits, by_group, slot) > 0)
    role_bits_are_separate(
      was[slot],
      job.has_met_bit(zone, index, role_bits, by_group, slot),
      job.has_met_bit(zone, index, role_bits, by_survivor, slot),
      job.singles().is_stray(zone.first_frame + slot),
    )
  }
}

proof fn marks_are_counted(job: Job, first: Frame, marks: [u8], store: Store, is_shared: Bool) {
  require first % slot_count == 0, marks.size <= slot_count
  require every slot, mark in marks { mark == job.mark_of(first + slot) }

  spec pages = if store_of_frame(first) == store {
    marks.count_of(u8(mark_for(true, is_shared, false)))
  } else {
    0
  }

  claim range_list(first, first + marks.size).sum(frame => job.bytes_of(frame, store, is_shared))
    == pages * min_page_size

  if marks.size > 0 {
    marks_are_counted(job, first, marks[..marks.size - 1], store, is_shared)
  }
}

proof fn zone_is_counted(
  job: Job,
  zone: Zone,
  role_bits: [u8],
  marks: [u8; slot_count],
  found: PageRelease,
  strays: [Stray],
) {
  require zone.is_of(job.capture.blocks),
    are_marked(job, zone, zone.segments.size, role_bits, marks)
  require job.has_role_bits(role_bits), job.are_strays_so_far(strays, zone, zone.segments.size)
  require every store: Store {
    size = if store_of_frame(zone.first_frame) == store { min_page_size } else { 0 }
    found.released.of(store) == marks.count_of(by_group) * size
      and found.shared.of(store) == marks.count_of(by_group | by_survivor) * size
  }

  claim found.is_of(job, zone.first_frame, zone.first_frame + slot_count)
  claim job.are_strays(strays, zone.first_frame, zone.first_frame + slot_count)

  meets_whole_zone(job, zone)
  prove every pid: Pid {
    every frame: Frame {
      job.singles().has(pid, frame) == any stretch: Size {
        job.capture.stretches.get(stretch)?.pid == pid and job.capture.stretch_has(stretch, frame)
      }
    }
  } by {
    job.capture.pages_are_in_stretches(pid, frame)
  }

  prove every slot: u16 { marks[slot] == job.mark_of(zone.first_frame + slot) }
  marks_are_counted(job, zone.first_frame, marks, :ram, false)
  marks_are_counted(job, zone.first_frame, marks, :ram, true)
  marks_are_counted(job, zone.first_frame, marks, :swap, false)
  marks_are_counted(job, zone.first_frame, marks, :swap, true)
}

proof fn strays_are_gathered(job: Job, swept: Swept<PageRelease>) {
  require swept.is_whole()
  require every index, band in swept.bands {
    job.are_strays(swept.found[index].1, band.first * slot_count, band.end * slot_count)
  }

  claim job.are_strays(swept.strays, 0, frame_count)

  prove every done in 0..=swept.bands.size {
    end = zones.end_of(swept.bands, done) * slot_count
    job.are_strays(sweeps.strays_of(swept.found, done), 0, end)
  }
}
