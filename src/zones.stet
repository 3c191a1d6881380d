// Sorts single pages by zone, so that their users can be counted in a table that stays in the
// cache.
//
// A zone is 256 MB of one store, and a page's slot is its place in its zone. Zones share nothing,
// so each core can take its own (see sweeps.stet).
part proofs/blocks, proofs/zones

import ./pages { Frame, store_of_frame, swap_flag }
import ./shares
import ./units { Pid, Store }

const slot_bits = 16
pub const slot_count = 1 << slot_bits
pub const zone_count = 2 * swap_flag / slot_count

pub const max_block_size = 0xffff

// Pages are divided this many at a time, so a block's lists have as many spare items at the end.
pub const lanes = 16

// How many segments ahead to prefetch. Each is short, and in a different block.
const lookahead = 2

// Where a zone's pages end in a block.
data Cut { zone: u16, end: u16 }

// Some of one process's pages, in order of zone and then of virtual address. A page's tag, added
// to `first_account`, says what it's charged to. There are no tags if they would all be 0.
pub type Block<Tag> {
  pub pid: Pid = 1,
  pub first_account: Size = 0,
  pub account_count: Size = 1,
  pub readonly slots: List<u16>,
  pub readonly tags: List<Tag>,
  cuts: List<Cut>,
}
  claim are_rising(@cuts)

pub fn Block.page_count(self) -> Int { @cuts.last()?.end else 0 }

pub spec fn Block.has(self, frame: Int) -> Bool {
  any index, cut in @cuts {
    cut.zone == frame / slot_count
      and has_slot(@slots, start_of(@cuts, index), cut.end, frame % slot_count)
  }
}

// Whether the page at this index is on this frame.
pub spec fn Block.has_at(self, at: Int, frame: Int) -> Bool {
  0 <= at < @slots.size and @slots[at] == frame % slot_count and any index, cut in @cuts {
    cut.zone == frame / slot_count and start_of(@cuts, index) <= at < cut.end
  }
}

pub spec fn has_slot(slots: [u16], start: Int, end: Int, slot: Int) -> Bool {
  any at in start..end { 0 <= at < slots.size and slots[at] == slot }
}

spec fn start_of(cuts: [Cut], index: Int) -> Int { cuts.get(index - 1)?.end else 0 }

// `tag_of` is given the number of one of the lists, and an index into that.
pub simd fn Block.of<Tag: Plain>(
  lists: [[Frame]],
  has_tags: Bool,
  tag_of: fn(Int, Int) -> Tag,
) -> Block<Tag> {
  // Sorting neither loses a frame nor makes one up.
  claim every frame: Frame {
    result.has(frame) == any frames in lists { frames.has(frame) }
  }

  var next = [0; zone_count]
  for number, frames in lists {
    invariant every zone in 0..zone_count { next[zone] == count_in(joined(lists, number), zone) }

    count_by_zone(frames, edit next)
  }

  spec sizes = next
  (cuts, size) = find_cuts(edit next)
  spec room = Room { starts: next, sizes }

  var slots = List.filled(size + lanes, u16(0))
  var tags = List.filled(if has_tags { size + lanes } else { 0 }, tag_of(0, 0))
  for number, frames in lists {
    invariant room.holds(joined(lists, number), next, slots)

    proof joined_grows(lists, number + 1, lists.size)
    progress: ProofOnly<Progress> = proof_only(Progress { room, done: joined(lists, number) })
    if has_tags {
      place(frames, edit next, edit slots, progress, (index, at) => {
        tags[at] = tag_of(number, index)
      })
    } else {
      place(frames, edit next, edit slots, progress, (_, _) => {})
    }
  }

  proof all_are_placed(room, cuts, joined(lists, lists.size), next, slots)
  Block { slots, tags, cuts }
}

inline fn count_by_zone(frames: [Frame], edit sizes: [Int; zone_count]) {
  claim every zone in 0..zone_count { sizes[zone] == (old sizes)[zone] + count_in(frames, zone) }

  for frame in frames { sizes[frame >> slot_bits] += 1 }
}

// Turns each zone's number of pages into where they start, and also returns the total.
inline fn find_cuts(edit next: [Int; zone_count]) -> (List<Cut>, Int) {
  proved require every size in next { size >= 0 }
  claim Room { starts: next, sizes: old next }.is_cut_up_to(result.0, zone_count)

  var cuts = List<Cut>(), size = 0
  for group in 0..zone_count / 8 {
    invariant size == start_of(cuts, cuts.size)

    first = group * 8
    var used = u64(0)
    for k in 0..8 {
      invariant (used == 0) == every earlier in 0..k { next[first + earlier] == 0 }

      used |= u64.wrap(next[first + k])
    }

    if used == 0 { continue }
    for zone in first..first + 8 {
      invariant Room { starts: next, sizes: old next }.is_cut_up_to(cuts, zone)
      invariant size == start_of(cuts, cuts.size)

      if next[zone] == 0 { continue }
      (next[zone], size) = (size, size + next[zone])
      cuts.push(Cut { zone: u16(zone), end: u16(size) })
    }
  }

  (cuts, size)
}

inline fn place(
  frames: [Frame],
  edit next: [Int; zone_count],
  edit slots: [u16],
  progress: ProofOnly<Progress>,
  placed: fn(Int, Int),
) {
  proved require progress.room.holds(progress.done, next, slots)
  proved require progress.room.fits(progress.done + frames)
  claim progress.room.holds(progress.done + frames, next, slots)

  for index, frame in frames {
    // Each zone's slots so far are those of its frames so far.
    invariant progress.room.holds(progress.done + frames[..index], next, slots)

    at = next[frame >> slot_bits]
    proof if 0 <= at < slots.size { page_is_placed(progress, frames, index, next, slots) }
    slots[at] = u16(frame % slot_count)
    next[frame >> slot_bits] = at + 1
    placed(index, at)
  }
}

// Consecutive zones of one store, which are one job.
pub data Band { first: Size, end: Size, has_pages: Bool = false } where first < end <= zone_count

pub fn Band.store(self) -> Store { store_of_frame(Frame(@first * slot_count)) }

pub spec fn Band.is_in_one_store(self) -> Bool { not @first < zone_count / 2 < @end }

// Whether each band starts where the one before it ends, from zone 0 up to `limit`.
pub spec fn tile(bands: [Band], limit: Int) -> Bool {
  end_of(bands, bands.size) == limit and every index, band in bands {
    band.first == end_of(bands, index) and band.is_in_one_store()
  }
}

pub spec fn end_of(bands: [Band], count: Int) -> Int { bands.get(count - 1)?.end else 0 }

// Divides all the zones into about `count` bands, with about as many pages each.
pub fn bands_of<Tag>(blocks: [Block<Tag>], count: Size) -> List<Band> {
  claim tile(result, zone_count)

  var sizes = List.filled(zone_count, 0)
  for block in blocks {
    var start: u16 = 0
    for cut in block.cuts {
      sizes[cut.zone] += cut.end - start
      start = cut.end
    }
  }

  wanted = max(sizes.sum().ceil_div(count), 1)
  var bands = List<Band>(), before = 0, full_at = 0
  for zone, size in sizes {
    invariant tile(bands, zone)

    if zone % (zone_count / 2) == 0 or (size > 0 and before >= full_at) {
      bands.push(Band { first: zone, end: zone + 1, has_pages: size > 0 })
      full_at = before.round_down(wanted) + wanted
    } else {
      edit band = bands[bands.size - 1]
      band = Band { first: band.first, end: zone + 1, has_pages: band.has_pages or size > 0 }
    }

    before += size
  }

  bands
}

pub fn number_in_store(frame: Frame) -> shares.ZoneNumber { u16(frame % swap_flag / slot_count) }

// A block's pages in one zone. `process` numbers the zone's processes in order of pid, from 1.
pub data Segment { block: u32, process: u32, start: u16, end: u16 }

pub type Zone {
  pub readonly first_frame: Frame,
  pub readonly segments: List<Segment> = [],
  pub readonly page_count: Size = 0,
  pub readonly process_count: u32 = 0,
  last_pid: u32 = 0,
}

// Whether the process has a single page on this frame.
pub spec fn has_page<Tag>(blocks: [Block<Tag>], pid: Int, frame: Int) -> Bool {
  opaque
  any block in blocks { block.pid == pid and block.has(frame) }
}

pub spec fn are_in_order<Tag>(blocks: [Block<Tag>]) -> Bool {
  every later in 0..blocks.size {
    every earlier in 0..later { blocks[earlier].pid <= blocks[later].pid }
  }
}

pub spec fn Segment.pid<Tag>(self, blocks: [Block<Tag>]) -> Int { blocks.get(@block)?.pid else 0 }

pub spec fn Segment.has<Tag>(self, blocks: [Block<Tag>], slot: Int) -> Bool {
  blocks.get(@block) is some(block) and has_slot(block.slots, @start, @end, slot)
}

pub spec fn Segment.has_at<Tag>(self, block: Block<Tag>, at: Int, slot: Int) -> Bool {
  @start <= at < @end and at < block.slots.size and block.slots[at] == slot
}

pub inline fn Segment.slots_in<Tag>(self, block: Block<Tag>) -> [u16] {
  claim @start <= @end <= block.slots.size and result == block.slots[@start..@end]
  claim every slot: u16 {
    result.has(slot) == has_slot(block.slots, @start, @end, slot)
  }

  block.slots[@start..@end]
}

// Whether the segments have all the pages that are in this zone and no others, and number their
// processes in order of pid.
pub spec fn Zone.is_of<Tag>(self, blocks: [Block<Tag>]) -> Bool {
  @first_frame % slot_count == 0
    and @process_count == pids_in(blocks, blocks.size, @first_frame / slot_count).size
    and @is_numbered(blocks)
    and @has_each_page(blocks)
    and every pid: Pid {
      every slot: u16 {
        has_page(blocks, pid, @first_frame + slot)
          == any segment in @segments { segment.pid(blocks) == pid and segment.has(blocks, slot) }
      }
    }
}

pub spec fn Zone.has_each_page<Tag>(self, blocks: [Block<Tag>]) -> Bool {
  opaque
  every number, block in blocks {
    every at: Size {
      every slot: u16 {
        block.has_at(at, @first_frame + slot) == any segment in @segments {
          segment.block == number and segment.has_at(block, at, slot)
        }
      }
    }
  }
}

pub spec fn Zone.is_numbered<Tag>(self, blocks: [Block<Tag>]) -> Bool {
  every index, later in @segments {
    later.block < blocks.size and 1 <= later.process <= @process_count and every at in 0..index {
      earlier = @segments[at]
      earlier.process <= later.process
        and earlier.pid(blocks) <= later.pid(blocks)
        and (earlier.process == later.process) == (earlier.pid(blocks) == later.pid(blocks))
    }
  }
}

pub fn Band.zones<Tag>(self, blocks: [Block<Tag>]) -> List<Zone> {
  claim result.size == @end - @first
  claim every index, zone in result {
    zone.first_frame == (@first + index) * slot_count
      and (zone.is_of(blocks) or not are_in_order(blocks))
  }

  var zones = List.filled_by(@end - @first, index => Zone {
    first_frame: Frame((@first + index) * slot_count),
  })

  for number, block in blocks {
    // Each zone has its segments of the blocks before this one.
    invariant every index, zone in zones { zone.is_built(blocks, number, @first + index) }

    first_cut = block.cuts.partition_point(cut => cut.zone < @first)
    var at = first_cut
    while at < block.cuts.size and block.cuts[at].zone < @end {
      invariant every index, zone in zones {
        zone.is_built(blocks, number + Int(has_cut(block.cuts, at, @first + index)), @first + index)
      }

      cut = block.cuts[at]
      edit zone = zones[cut.zone - @first]
      spec before = zone
      zone.add(u32(number), block.pid, if at == 0 { 0 } else { block.cuts[at - 1].end }, cut.end)
      proof segment_is_added(blocks, number, at, before, zone)
      at += 1
    }
  }

  prove every index, zone in zones {
    zone.first_frame == (@first + index) * slot_count
      and (zone.is_of(blocks) or not are_in_order(blocks))
  } by {
    zone_is_finished(blocks, zone, @first + index)
  }

  zones
}

inline fn Zone.add(edit self, block: u32, pid: Pid, start: u16, end: u16) {
  @process_count += u32(Int(@last_pid != pid))
  @last_pid = pid
  @page_count += end - start
  @segments.push(Segment { block, process: @process_count, start, end })
}

// Visits each segment and its block, with the number of the zone's pages that come before it.
pub inline fn Zone.visit<Tag>(self, blocks: [Block<Tag>], visit: fn(Segment, Block<Tag>, Size)) {
  var pages_before: Size = 0
  for index, segment in @segments {
    @prefetch_after(index, blocks)
    visit(segment, blocks[segment.block], pages_before)
    pages_before += segment.end - segment.start
  }
}

// Starts to load what a pass will need a little after the segment at this index.
pub inline fn Zone.prefetch_after<Tag>(self, index: Size, blocks: [Block<Tag>]) {
  later = @segments.get(index + lookahead) else return
  block = blocks[later.block]
  for line in 0..8 {
    block.slots.prefetch(Int(later.start) + line * 32)
    if not block.tags.is_empty() { block.tags.prefetch(Int(later.start) + line * 32) }
  }
}

// Copies each slot's item of a zone's table, so that vectors can work on them.
pub fn look_up(table: [u32], slots: [u16], edit found: List<u32>) {
  require table.size == slot_count
  claim every index, slot in slots { found.get(index) == table[slot] }

  found.grow_to(slots.size, 0)
  edit items = found[..slots.size]
  for index, slot in slots { items[index] = table[slot] }
}
