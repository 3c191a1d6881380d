// These take the packed counters to their limits, which generated captures never reach.
import ./capture { Builder }
import ./pages { Pages }
import ./release { Release }
import ./usage { Usage }
import ./zones { max_block_size }

// Each process has one stretch, of these frames. Reading so many from text would be slow.
fn capture_of(process_count: Size, frames: [Frame]) -> Capture {
  block = Block.of([frames], false, (_, _) => u8(0))
  var builder = Builder()
  for pid in 1..=process_count {
    builder.add_process(Pid(pid), "p")
    builder.add_region(0, 1 << 28, "heap")
    builder.add_stretch(Pages { offsets: List.filled_by(frames.size, index => u16(index)) })
    builder.add_block(block, 1)
  }

  builder.finish()
}

test "a page can have as many users as a tally can count, or more" {
  set_time_limit(120s)
  users = each(65_534, 65_535, 65_537)
  crowded = capture_of(users, [15, 15])
  stray_count = count(crowded, Coverage.for_singles_of(crowded)).strays.size
  expect stray_count == if users == 65_534 { 0 } else { 2 * users }

  var hands = List.filled(users, 0)
  for address in 15 * 4096..16 * 4096 { hands[address % users] += 1 }
  found = usage.survey(crowded)
  expect found.in_use == Amount { ram: 4096 }
  expect found.by_region
    == hands.map(hand => Usage { resident: 4096, proportional: hand, aliased: 4096 })
  expect found.by_process.values() == found.by_region

  all_but_last = Set.of(crowded.pids()[..users - 1])
  expect release.if_closed(crowded, all_but_last) == Release { shared: Amount { ram: 4096 } }
}

test "one account can hold a whole block of private pages, or of aliases" {
  bytes = max_block_size * 4096
  expect usage.survey(capture_of(1, List.filled_by(max_block_size, frame => Frame(frame)))).total
    == Usage { resident: bytes, private: bytes, proportional: bytes }
  expect usage.survey(capture_of(1, List.filled(max_block_size, 7))).total
    == Usage { resident: 4096, private: 4096, proportional: 4096, aliased: bytes - 4096 }
}
