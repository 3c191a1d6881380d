import ./pages { Frame, store_of_frame }
import ./units { Pid }
import ./zones { slot_count }

test "zones give back every page in order" (lists: List<List<Frame>>) {
  var blocks = List<Block<Int>>(), expected = List<(Frame, Int, Int)>()
  for number, frames in lists {
    var block = Block.of([frames[..]], true, (_, index) => index)
    (block.pid, block.first_account) = (Pid(1 + number / 2), number)
    blocks.push(block)
    for index, frame in frames { expected.push((frame, number, index)) }
  }

  workers = in_any_order(
    blocks,
    store => (store, List<(Frame, Int, Int)>()),
    (edit worker, zone) => {
      if store_of_frame(zone.first_frame) != worker.0 { panic("a worker keeps to one store") }
      pids = Set.of(zone.segments.map(each => blocks[each.block].pid))
      if zone.process_count != pids.size { panic("a zone counts its processes") }
      zone.visit(blocks, (segment, block, _) => {
        for at in segment.start..segment.end {
          worker.1.push((zone.first_frame + block.slots[at], block.first_account, block.tags[at]))
        }
      })
    },
  )

  found = workers.flat_map(worker => worker.1).sorted_by(((frame, _, _)) => frame / slot_count)
  expect found == expected.sorted_by(((frame, _, _)) => frame / slot_count)
}
