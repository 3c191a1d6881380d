import ./capture { physical_limit }

test "zones give back every page in order" (lists: List<List<Frame>>) {
  var blocks = List<Block<Int>>(), expected = List<(Frame, Int, Int)>()
  for number, frames in lists {
    var block = Block.of([frames[..]], true, (_, index) => index)
    (block.pid, block.first_account) = (Pid(1 + number / 2), number)
    blocks.push(block)
    for index, frame in frames { expected.push((frame, number, index)) }
  }

  workers = sweep(
    blocks,
    store => (store, List<(Frame, Int, Int)>()),
    (edit worker, zone) => {
      if store_of_frame(zone.first_frame) != worker.0 { panic("a worker keeps to one store") }
      pids = Set.of(zone.segments.map(each => blocks[each.block].pid))
      if zone.process_count != pids.size { panic("a zone counts its processes") }
      zone.visit(blocks, (segment, block, _) => {
        for at in segment.start..segment.end {
          worker.1.push((zone.first_frame + block.slots[at], block.first_account, block.tags[at]))
        }
      })
    },
  )

  found = workers.flat_map(worker => worker.1).sorted_by(((frame, _, _)) => frame / slot_count)
  expect found == expected.sorted_by(((frame, _, _)) => frame / slot_count)
}

fn covered_slots(mappings: [(Int, Int)], first_frame: Frame) -> List<Int> {
  runs = mappings.map(((page, count)) => Mapping {
    virtual: 0,
    location: page << 12,
    count: u32(count),
    page_bits: 12,
  })

  var table = List.filled(slot_count, false)
  Coverage.of([runs[..]]).mark(Zone { first_frame }, 1, edit table, true)
  List.filled_by(slot_count, slot => slot).filter(slot => table[slot])
}

test "coverage crosses zones, but doesn't run from RAM into swap" {
  mappings = [(slot_count + 5, 3), (slot_count - 1, 3), (slot_count + 6, 1)]
  expect covered_slots(mappings, 0) == [slot_count - 1]
  expect covered_slots(mappings, slot_count) == [0, 1, 5, 6, 7]
  expect covered_slots([(swap_flag - 1, 5), ((physical_limit >> 12) + 9, 1)], swap_flag) == [9]
}

test "every page is a stray in a zone that has too many processes" {
  var table = List.filled(slot_count, false)
  process_count = u32(each(3, 4))
  Coverage.of([]).mark(Zone { first_frame: 0, process_count }, 3, edit table, true)
  expect table.all(is_stray => is_stray == (process_count > 3))
}
