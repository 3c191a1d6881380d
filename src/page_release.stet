// Finds which single pages a group maps, and which of those a survivor maps too.
import ./capture { Amount, Capture, Pid, Stray, min_page_size }
import ./counting_sort { sort_by_small_key }
import ./coverage { Coverage }
import ./pages { store_of_frame }
import ./zones { Zone, slot_count }

// The figures leave out the strays. No other single page is part of a large one, so none is pinned.
pub data PageRelease {
  released: Amount = Amount {},
  shared: Amount = Amount {},
  strays: List<Stray> = [],  // in order of stretch
}

// A slot's mark has a bit for each of these.
const by_group: u8 = 1
const by_survivor: u8 = 2
const stray_mark: u8 = 4

pub fn if_closed(capture: Capture, group: Set<Pid>) -> PageRelease {
  var total = PageRelease {}
  if capture.blocks.is_empty() { return total }

  coverage = Coverage.of([capture.mappings[..]])
  sides = capture.blocks.map(block => if group.has(block.pid) { by_group } else { by_survivor })
  parts = zones.sweep(
    capture.blocks,
    _ => PageRelease {},
    (edit found, zone) => found.add_zone(capture, coverage, sides, zone),
  )
  for part in parts {
    total.released = total.released.plus(part.released)
    total.shared = total.shared.plus(part.shared)
    total.strays.extend(part.strays)
  }

  sort_by_small_key(edit total.strays, capture.stretches.size, stray => stray.stretch)
  total
}

// `sides` has the bit that each block's pages are marked with.
simd fn PageRelease.add_zone(
  edit self,
  capture: Capture,
  coverage: Coverage,
  sides: [u8],
  zone: Zone,
) {
  var marks = [u8(0); slot_count]
  coverage.mark(zone, Size.largest(), edit marks, stray_mark)
  zone.visit(capture.blocks, (segment, block, _) => {
    slots = block.slots[segment.start..segment.end]
    if mark_all(edit marks, slots, sides[segment.block]) < stray_mark { return }

    for slot in slots {
      if marks[slot] >= stray_mark {
        @strays.push(capture.stray(block.first_account, zone.first_frame + slot))
      }
    }
  })

  var released: u32 = 0, shared: u32 = 0
  for mark in marks {
    released += u32(Int(mark == by_group))
    shared += u32(Int(mark == by_group | by_survivor))
  }

  @released.add(store_of_frame(zone.first_frame), Int(released) * min_page_size)
  @shared.add(store_of_frame(zone.first_frame), Int(shared) * min_page_size)
}

// Returns all the bits that these slots had already.
fn mark_all(edit marks: [u8; slot_count], slots: [u16], side: u8) -> u8 {
  var met: u8 = 0
  for slot in slots {
    met |= marks[slot]
    marks[slot] |= side
  }

  met
}
