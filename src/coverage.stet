// Finds the strays among a zone's pages. strays.stet has all the reasons why a page becomes one.
import ./capture { Capture, Mapping }
import ./ownership { covers }
import ./pages { Frame, is_on_frame, swap_flag }
import ./units { Location, address_of, min_page_bits, store_of }
import ./zones { Block, Zone, pids_in, slot_count }

data Frames { start: u32, end: u32 } where start < end

// The frames that mappings cover. A single page that's on one of these is a stray.
pub type Coverage { ranges: List<Frames> }
  claim are_apart(@ranges)

spec fn are_apart(ranges: [Frames]) -> Bool {
  every later in 0..ranges.size {
    every earlier in 0..later { ranges[earlier].end < ranges[later].start }
  }
}

spec fn is_in_any(ranges: [Frames], frame: Int) -> Bool {
  any range in ranges { range.start <= frame < range.end }
}

// Whether it has each frame that any byte of these mappings is on.
pub spec fn Coverage.has_all(self, mappings: [Mapping]) -> Bool { are_covered(mappings, @ranges) }

spec fn are_covered(mappings: [Mapping], ranges: [Frames]) -> Bool {
  every mapping in mappings {
    every frame: Frame { is_in_any(ranges, frame) or not touches(mapping, frame) }
  }
}

pub spec fn touches(mapping: Mapping, frame: Frame) -> Bool {
  opaque
  any byte: Location { is_on_frame(frame, byte) and covers(mapping, byte) }
}

pub fn Coverage.of(lists: [[Mapping]]) -> Coverage {
  claim every mappings in lists { result.has_all(mappings) }

  var ranges = List<Frames>()
  for number, mappings in lists {
    for index, mapping in mappings {
      invariant every done in 0..number { are_covered(lists[done], ranges) }
      invariant are_covered(mappings[..index], ranges)

      if frames_of(mapping) is some(range) { ranges.push(range) }
    }
  }

  Coverage { ranges: join(ranges) }
}

pub fn Coverage.for_singles_of(capture: Capture) -> Coverage {
  claim capture.blocks.is_empty() or result.has_all(capture.mappings)

  Coverage.of(if capture.blocks.is_empty() { [] } else { [capture.mappings[..]] })
}

// Returns none if the mapping is above all the frames of its store.
inline fn frames_of(mapping: Mapping) -> Frames? {
  claim every frame: Frame {
    if touches(mapping, frame) { result is some(range) and range.start <= frame < range.end }
  }

  first = address_of(mapping.location) >> min_page_bits
  end = min(first + (mapping.size() >> min_page_bits), swap_flag)
  flag = if store_of(mapping.location) is :swap { swap_flag } else { 0 }
  if first < end { Frames { start: u32(flag + first), end: u32(flag + end) } } else { none }
}

fn join(take ranges: List<Frames>) -> List<Frames> {
  claim are_apart(result)
  claim every frame: Frame { is_in_any(result, frame) == is_in_any(ranges, frame) }

  ranges.sort_by_int(range => range.start)
  var merged = List<Frames>()
  for index, range in ranges {
    invariant every frame: Frame {
      is_in_any(merged, frame) == is_in_any(ranges[..index], frame)
    }

    invariant every earlier in merged { index > 0 and earlier.start <= ranges[index - 1].start }

    if edit merged.last() is some(last) and range.start <= last.end {
      last.end = max(last.end, range.end)
    } else {
      merged.push(range)
    }
  }

  merged
}

// The process limit of a table that doesn't number a zone's processes, and so can't have too many.
pub const no_process_limit = Size.largest()

// All of a zone's pages are strays, if it has more processes than its table can tell apart.
pub spec fn Coverage.is_stray<Tag>(
  self,
  blocks: [Block<Tag>],
  process_limit: Int,
  frame: Int,
) -> Bool {
  is_in_any(@ranges, frame) or pids_in(blocks, blocks.size, frame / slot_count).size > process_limit
}

pub spec fn Coverage.marks(self, zone: Zone, process_limit: Int, slot: Int) -> Bool {
  is_in_any(@ranges, zone.first_frame + slot) or zone.process_count > process_limit
}

// Puts `mark` in each slot whose pages are strays.
pub fn Coverage.mark<T: Plain>(self, zone: Zone, process_limit: Size, edit table: [T], mark: T) {
  require table.size == slot_count
  claim every slot, item in old table {
    identical(table[slot], if @marks(zone, process_limit, slot) { mark } else { item })
  }

  if zone.process_count > process_limit {
    table.fill(mark)
    return
  }

  first: Int = zone.first_frame
  for index in @ranges.partition_point(each => each.end <= first)..@ranges.size {
    invariant every slot, item in old table {
      identical(table[slot], if is_in_any(@ranges[..index], first + slot) { mark } else { item })
    }

    range = @ranges[index]
    if range.start >= first + slot_count { break }
    table[max(range.start - first, 0)..min(range.end - first, slot_count)].fill(mark)
  }
}
