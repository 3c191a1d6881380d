import ./units { Pid, physical_limit }
import ./zones { Band }

// Each process has a page on the zone's first frame.
fn zone_of(first_frame: Frame, process_count: Size) -> Zone {
  blocks = List.filled_by(process_count, index => {
    var block = Block.of([[first_frame][..]], false, (_, _) => u8(0))
    block.pid = Pid(index + 1)
    block
  })

  first = Int(first_frame) / slot_count
  Band { first, end: first + 1 }.zones(blocks)[0]
}

fn covered_slots(mappings: [(Int, Int)], first_frame: Frame) -> List<Int> {
  runs = mappings.map(((page, count)) => Mapping {
    virtual: 0,
    location: page << 12,
    count: u32(count),
    page_bits: 12,
  })

  var table = List.filled(slot_count, false)
  Coverage.of([runs[..]]).mark(zone_of(first_frame, 1), 1, edit table, true)
  List.filled_by(slot_count, slot => slot).filter(slot => table[slot])
}

test "coverage crosses zones, but doesn't run from RAM into swap" {
  mappings = [(slot_count + 5, 3), (slot_count - 1, 3), (slot_count + 6, 1)]
  expect covered_slots(mappings, 0) == [slot_count - 1]
  expect covered_slots(mappings, slot_count) == [0, 1, 5, 6, 7]
  expect covered_slots([(swap_flag - 1, 5), ((physical_limit >> 12) + 9, 1)], swap_flag) == [9]
}

test "every page is a stray in a zone that has too many processes" {
  var table = List.filled(slot_count, false)
  process_count = each(3, 4)
  Coverage.of([]).mark(zone_of(0, process_count), 3, edit table, true)
  expect table.all(is_stray => is_stray == (process_count > 3))
}
