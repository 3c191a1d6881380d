import ./helpers { intervals_of, parse_fast }

// Page n is in swap if its frame is negative, and isn't mapped if that's 0.
fn capture_of(frames: [Int]) -> Capture {
  var text = "process 1 a\nregion 0 20000000 heap\n"
  for page, frame in frames {
    store = if frame < 0 { "swap" } else { "ram" }
    if frame != 0 {
      text.add("{store} 1{page.hex(4)}000 {frame.abs().hex(4)}000 4K\n")
    }
  }

  parse_fast(text + "end", :address)
}

fn paired(old_frames: [Int], new_frames: [Int]) -> Pairing {
  (before, after) = (capture_of(old_frames), capture_of(new_frames))
  var pairing = Pairing {}
  pairing.add(before, after, intervals_of(before, after))
  pairing
}

test "each change is found, wherever it comes among unchanged pages" {
  same = List.filled(each(0, 15, 16, 17, 40), 9)
  pairing = paired(same + [1, 0, 3, 4, -5] + same, same + [0, 2, -3, 6, -7] + same)
  fates = pairing.blocks[0].tags[..2 * same.size + 8].map(fate_of)
  expect pairing.blocks[0].tags.size == fates.size + zones.lanes
  expect fates.count(fate => fate is :kept) == 2 * same.size and pairing.move_count() == 2
  expect fates.filter(fate => fate is not :kept) == [
    :unmapped,
    :mapped,
    :left_store,
    :moved_from,
    :moved_to,
    :entered_store,
    :moved_from,
    :moved_to,
  ]
}

test "a block ends before it has more moves than its tags can number" {
  pairing = paired(List.filled(tag_numbers + 1, 1), List.filled(tag_numbers + 1, 2))
  expect pairing.blocks.map(block => block.slots.size - zones.lanes) == [2 * tag_numbers, 2]
}
