import ./helpers { does_panic }
import ./units { address_of, store_of }

fn with_heap(start: Int, end: Int) -> Builder {
  var builder = Builder()
  builder.add_process(7, "game")
  builder.add_region(start, end, "heap")
  builder
}

test "regions come out in order of pid, with their own mappings" {
  var builder = with_heap(0x1000, 0x9000)
  builder.add_mapping(0x2000, :swap, 0x5000, 12, 2)
  builder.add_process(3, "ads")
  builder.add_region(0, 0x1000, "code")
  builder.add_region(0x1000, 0x2000, "data")
  builder.add_mapping(0x1000, :ram, 0x5000, 12, 1)
  capture = builder.finish()

  expect capture.pids() == [3, 7] and capture.name_of(3) == "ads"
  expect capture.regions.map(region => region.name).join(" ") == "code data heap"
  expect capture.regions.map(region => capture.mappings_of(region).size) == [0, 1, 1]
  swapped = capture.mappings_of(capture.regions[2])[0]
  expect store_of(swapped.location) == :swap and address_of(swapped.location) == 0x5000
  expect swapped.size() == 8192
}

test "a process or a region that doesn't fit is refused" {
  var empty = Builder(), builder = with_heap(0x1000, 0x9000)
  expect empty.add_region(0, 0x1000, "a") fails :no_process
  expect builder.add_process(7, "again") fails :repeated_pid
  expect builder.add_region(0x9000, 0x9000, "a") fails :empty_region
  expect builder.add_region(0x9000, 0x9800, "a") fails :unaligned_region
  expect builder.add_region(0x9800, 0xa000, "a") fails :unaligned_region
  expect builder.add_region(0x8000, 0xa000, "a") fails :region_order
  expect builder.add_region(0x9000, virtual_limit + 0x1000, "a") fails :region_too_high
  expect builder.add_region(0x9000, virtual_limit, "a") succeeds

  builder.add_process(8, "next")
  expect builder.add_mapping(0x9000, :ram, 0, 12, 1) fails :no_region
}

test "a mapping that doesn't fit is refused" {
  var builder = with_heap(0x1000, 0x9000)
  expect builder.add_mapping(0, :ram, 0, 12, 1) fails :outside_region
  expect builder.add_mapping(0x8000, :ram, 0, 12, 2) fails :outside_region
  expect builder.add_mapping(0x1000, :ram, 0, 14, 1) fails :unaligned_mapping
  expect builder.add_mapping(0x4000, :ram, 0x1000, 14, 1) fails :unaligned_mapping
  expect builder.add_mapping(0x4000, :ram, physical_limit - 0x1000, 12, 2) fails :mapping_too_high
  expect builder.add_mapping(0x4000, :ram, 1 << 62, 12, 1) fails :mapping_too_high
  expect builder.add_mapping(0, :ram, 0, 52, 0xffff_ffff) fails :mapping_too_high
  expect builder.add_mapping(0x4000, :swap, physical_limit - 0x4000, 14, 1) succeeds
  expect builder.add_mapping(0x7000, :ram, 0, 12, 1) fails :mapping_order
  expect builder.add_mapping(0x8000, :ram, 0, 12, 1) succeeds
}

test "mappings whose total could overflow are refused" {
  var builder = Builder()
  for pid in 1..=1025 {
    builder.add_process(u32(pid), "hog")
    builder.add_region(0, physical_limit, "everything")
    if pid <= 1024 { builder.add_mapping(0, :ram, 0, 52, 1) }
  }

  expect builder.add_mapping(0, :ram, 0, 12, 1) fails :too_much_mapped
}

test "a block that has lost a page, or has another process's, stops the run" {
  block = Block.of([[Frame(5)][..]], false, (_, _) => u8(0))
  (line_count, is_own) = each((1, true), (2, true), (1, false))
  is_stopped = does_panic(() => {
    var builder = with_heap(0, 0x9000) catch _ { return }
    builder.add_stretch(Pages { offsets: List.filled_by(line_count, index => u16(index)) })
    if not is_own {
      builder.add_process(8, "next") catch _ { return }
    }

    builder.add_block(block, 1)
  })

  expect is_stopped == (line_count == 2 or not is_own)
}
