// Finds which single pages a group maps, and which of those a survivor maps too.
part proofs/page_release

import ./capture { Capture, Stray, are_sorted, stretch_of }
import ./coverage { Coverage, no_process_limit }
import ./ownership { Closing }
import ./pages { Frame, frame_count, store_of_frame }
import ./scope { Scope, by_group, by_survivor }
import ./sweeps { Swept, usual_band_count }
import ./units { Amount, Pid, Store, min_page_size }
import ./zones { Band, Block, Segment, Zone, slot_count }

// The figures leave out the strays. No other single page is part of a large one, so none is pinned.
pub data PageRelease { released: Amount = Amount {}, shared: Amount = Amount {} }

// A slot's mark has the bits of its pages' roles, and this bit if they're strays.
const stray_mark: u8 = 4

// Also returns the strays, in order of stretch.
pub fn if_closed(
  capture: Capture,
  coverage: Coverage,
  group: Set<Pid>,
  scope: Scope,
) -> (PageRelease, List<Stray>) {
  spec job = Job { capture, coverage, group, scope }
  proved require capture.is_well_formed()
  claim result.0.is_of(job, 0, frame_count)
  claim job.are_strays(result.1, 0, frame_count) and are_sorted(result.1)

  var total = PageRelease {}
  if capture.blocks.is_empty() { return (total, []) }

  role_bits = role_bits_of(capture, group, scope)
  asked: ProofOnly<Closing> = proof_only(job.closing())
  swept = sweeps.by_band(
    capture,
    usual_band_count,
    band => release_of_band(capture, coverage, role_bits, band, asked),
  )
  for index, part in swept.parts {
    invariant total.is_of(job, 0, zones.end_of(swept.bands, index) * slot_count)

    spec (before, band) = (total, swept.bands[index])
    total.add(part)
    proof parts_add_up(job, 0, band.first * slot_count, band.end * slot_count, before, part, total)
  }

  proof strays_are_gathered(job, swept)
  (total, swept.strays)
}

// Returns what each stretch's pages are marked with.
fn role_bits_of(capture: Capture, group: Set<Pid>, scope: Scope) -> List<u8> {
  spec closing = Closing { capture, group, scope }
  proved require capture.is_well_formed()
  claim are_role_bits(closing, result)

  var role_bits = List.filled(capture.stretches.size, u8(0))
  for region in capture.regions {
    role_bits[region.first_stretch..region.end_stretch].fill(scope.role_of(region, group).bit)
  }

  proof role_bits_are_found(closing, role_bits)
  role_bits
}

fn PageRelease.add(edit self, other: PageRelease) {
  claim is_sum(self, old self, other)

  @released = @released.plus(other.released)
  @shared = @shared.plus(other.shared)
}

fn release_of_band(
  capture: Capture,
  coverage: Coverage,
  role_bits: [u8],
  band: Band,
  asked: ProofOnly<Closing>,
) -> (PageRelease, List<Stray>) {
  spec job = Job { capture, coverage, group: asked.group, scope: asked.scope }
  spec first = band.first * slot_count
  proved require job.has_role_bits(role_bits)
  claim result.0.is_of(job, first, band.end * slot_count)
  claim job.are_strays(result.1, first, band.end * slot_count)

  var total = PageRelease {}, strays = List<Stray>()
  for index, zone in band.zones(capture.blocks) {
    invariant total.is_of(job, first, first + index * slot_count)
    invariant job.are_strays(strays, first, first + index * slot_count)

    (part, more) = release_of_zone(capture, coverage, role_bits, zone, asked)
    total.add(part)
    strays.extend(more)
  }

  (total, strays)
}

simd fn release_of_zone(
  capture: Capture,
  coverage: Coverage,
  role_bits: [u8],
  zone: Zone,
  asked: ProofOnly<Closing>,
) -> (PageRelease, List<Stray>) {
  spec job = Job { capture, coverage, group: asked.group, scope: asked.scope }
  proved require job.has_role_bits(role_bits), zone.is_of(capture.blocks)
  claim result.0.is_of(job, zone.first_frame, zone.first_frame + slot_count)
  claim job.are_strays(result.1, zone.first_frame, zone.first_frame + slot_count)

  var found = PageRelease {}, strays = List<Stray>()
  if zone.segments.is_empty() {
    proof empty_zone_has_nothing(job, zone)
    return (found, strays)
  }

  var marks = [u8(0); slot_count]
  coverage.mark(zone, no_process_limit, edit marks, stray_mark)
  for index, segment in zone.segments {
    // The marks and the strays are right for the segments before this one.
    invariant are_marked(job, zone, index, role_bits, marks),
      job.are_strays_so_far(strays, zone, index)

    spec (marks_before, strays_before) = (marks, strays)
    zone.prefetch_after(index, capture.blocks)
    if mark_segment(edit marks, segment, capture.blocks[segment.block], role_bits) {
      add_strays(edit strays, capture, segment, zone.first_frame, marks)
    }

    proof segment_is_marked(job, zone, index, role_bits, marks_before, marks, strays_before, strays)
  }

  (released, shared) = count_marks(marks)
  found.released.add(store_of_frame(zone.first_frame), Int(released) * min_page_size)
  found.shared.add(store_of_frame(zone.first_frame), Int(shared) * min_page_size)
  proof zone_is_counted(job, zone, role_bits, marks, found, strays)
  (found, strays)
}

// Returns whether any of its pages is a stray.
inline fn mark_segment(
  edit marks: [u8; slot_count],
  segment: Segment,
  block: Block<u8>,
  role_bits: [u8],
) -> Bool {
  proved require every bit in role_bits { bit <= by_survivor }
  claim are_added(old marks, marks, block, segment.start, segment.end, role_bits)
  claim result or every at in segment.start..segment.end {
    block.slots.get(at) is some(slot) and marks[slot] < stray_mark
  }

  slots = segment.slots_in(block)
  if block.tags.is_empty() {
    return mark_all(edit marks, slots, role_bits[block.first_account])
  }

  var met: u8 = 0
  for at, slot in slots {
    invariant are_added(old marks, marks, block, segment.start, segment.start + at, role_bits)
    invariant met >= stray_mark or every done in 0..at { marks[slots[done]] < stray_mark }

    met |= marks[slot]
    marks[slot] |= role_bits[stretch_of(block, segment.start + at)]
  }

  met >= stray_mark
}

// Returns whether any of these slots is a stray's.
fn mark_all(edit marks: [u8; slot_count], slots: [u16], bit: u8) -> Bool {
  proved require bit < stray_mark
  claim every slot: u16 {
    marks[slot] == (old marks)[slot] | (if slots.has(slot) { bit } else { 0 })
  }

  claim result or every slot in slots { marks[slot] < stray_mark }

  var met: u8 = 0
  for slot in slots {
    met |= marks[slot]
    marks[slot] |= bit
  }

  met >= stray_mark
}

fn add_strays(
  edit strays: List<Stray>,
  capture: Capture,
  segment: Segment,
  first_frame: Frame,
  marks: [u8; slot_count],
) {
  claim capture.blocks.get(segment.block) is some(own)
    and gain_strays(old strays, strays, own, segment.start, segment.end, first_frame, marks)

  block = capture.blocks[segment.block]
  for at, slot in segment.slots_in(block) {
    if marks[slot] >= stray_mark {
      strays.push(capture.stray(stretch_of(block, segment.start + at), first_frame + slot))
    }
  }
}

// Returns how many slots only the group uses, and how many it shares.
inline fn count_marks(marks: [u8; slot_count]) -> (u32, u32) {
  claim result.0 == marks.count_of(by_group) and result.1 == marks.count_of(by_group | by_survivor)

  var released: u32 = 0, shared: u32 = 0
  for slot, mark in marks {
    invariant released == marks[..slot].count_of(by_group)
    invariant shared == marks[..slot].count_of(by_group | by_survivor)

    released += u32(Int(mark == by_group))
    shared += u32(Int(mark == by_group | by_survivor))
  }

  (released, shared)
}
