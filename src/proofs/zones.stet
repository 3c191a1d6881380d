// Why a zone's segments have all of its pages.
part of zones

spec fn has_cut(cuts: [Cut], count: Int, zone: Int) -> Bool {
  any index, cut in cuts { index < count and cut.zone == zone }
}

// The processes that have pages in the zone, among the first few blocks.
pub spec fn pids_in<Tag>(blocks: [Block<Tag>], count: Int, zone: Int) -> [Pid] {
  block = blocks.get(count - 1) else return []
  earlier = pids_in(blocks, count - 1, zone)
  is_new = has_cut(block.cuts, block.cuts.size, zone) and earlier.last() != block.pid
  if is_new { earlier + [block.pid] } else { earlier }
}

spec fn Segment.is_cut<Tag>(self, block: Block<Tag>, index: Int, zone: Int) -> Bool {
  block.cuts.get(index) is some(cut)
    and cut.zone == zone
    and @start == start_of(block.cuts, index)
    and @end == cut.end
}

// Whether this is the zone with this number, as far as the first few blocks go.
spec fn Zone.is_built<Tag>(self, blocks: [Block<Tag>], count: Int, number: Int) -> Bool {
  opaque
  pids = pids_in(blocks, count, number)
  has_only_cuts = every segment in @segments {
    segment.block < count
      and blocks.get(segment.block) is some(block)
      and any index in 0..block.cuts.size { segment.is_cut(block, index, number) }
  }

  has_every_cut = every done, block in blocks {
    every index, cut in block.cuts {
      done >= count or cut.zone != number or any segment in @segments {
        segment.block == done and segment.is_cut(block, index, number)
      }
    }
  }

  ends_with_last = match @segments.last() {
    some(last) => last.process == @process_count and last.pid(blocks) == @last_pid
    none => @last_pid == 0
  }

  @first_frame == number * slot_count
    and @process_count == pids.size
    and @last_pid == (pids.last() else 0)
    and has_only_cuts
    and has_every_cut
    and ends_with_last
    and (@is_numbered(blocks) or not are_in_order(blocks))
}

proof fn segment_is_added<Tag>(
  blocks: [Block<Tag>],
  count: Size,
  index: Size,
  was: Zone,
  now: Zone,
) {
  require count < blocks.size, index < blocks[count].cuts.size

  spec block = blocks[count]
  spec number = block.cuts[index].zone

  require was.is_built(blocks, count, number), now.first_frame == was.first_frame
  require now.process_count == was.process_count + Int(was.last_pid != block.pid)
  require now.last_pid == block.pid
  require now.segments.last() is some(added)
    and now.segments == was.segments + [added]
    and added.block == count
    and added.process == now.process_count
    and added.is_cut(block, index, number)

  claim now.is_built(blocks, count + 1, number)
}

proof fn zone_is_finished<Tag>(blocks: [Block<Tag>], zone: Zone, number: Size) {
  require zone.is_built(blocks, blocks.size, number)
  claim zone.first_frame == number * slot_count, zone.is_of(blocks) or not are_in_order(blocks)
}
