// Finds which single pages a group maps, and which of those a survivor maps too.
import hint
import parallel
import ./capture { Amount, Capture, Pid, Stray, min_page_size }
import ./zones { Band, Coverage, slot_count }

// The figures leave out the strays. No other single page is part of a large one, so none is pinned.
pub data PageRelease {
  released: Amount = Amount {},
  shared: Amount = Amount {},
  strays: List<Stray> = [],  // in order of stretch
}

// A slot's mark has a bit for each of these.
const by_group: u8 = 1
const by_survivor: u8 = 2
const stray_mark: u8 = 4

pub fn if_closed(capture: Capture, group: Set<Pid>) -> PageRelease {
  var total = PageRelease {}
  if capture.blocks.is_empty() { return total }

  coverage = Coverage.of([capture.mappings[..]])
  sides = capture.blocks.map(block => if group.has(block.pid) { by_group } else { by_survivor })
  bands = zones.bands_of(capture.blocks)
  for part in parallel.map(bands, band => mark_band(capture, coverage, sides, band)) {
    total.released = total.released.plus(part.released)
    total.shared = total.shared.plus(part.shared)
    total.strays.extend(part.strays)
  }

  total.strays.sort_by_int(stray => stray.stretch)
  total
}

// `sides` has the bit that each block's pages are marked with.
simd fn mark_band(capture: Capture, coverage: Coverage, sides: [u8], band: Band) -> PageRelease {
  var found = PageRelease {}, marks = [u8(0); slot_count]
  for zone in band.zones(capture.blocks) {
    coverage.mark(zone, zone.process_count, edit marks, stray_mark)
    zone.visit(capture.blocks, (segment, block, _) => {
      side = sides[segment.block]
      for slot in block.slots[segment.start..segment.end] {
        if marks[slot] >= stray_mark {
          hint.cold_path()
          found.strays.push(capture.stray(block.first_account, zone.first_frame + slot))
        }

        marks[slot] |= side
      }
    })

    var released: u32 = 0, shared: u32 = 0
    for edit mark in marks {
      released += u32(Int(mark == by_group))
      shared += u32(Int(mark == by_group | by_survivor))
      mark = 0
    }

    found.released.add(band.store(), Int(released) * min_page_size)
    found.shared.add(band.store(), Int(shared) * min_page_size)
  }

  found
}
