// Compares the single pages at each virtual address of two captures, and sorts them into blocks.
//
// Most pages are on the same frame in both, so they're sorted once, and later counted once.
import masks
import parallel
import ./capture { Builder, Capture, Stray }
import ./intervals { Interval, View, line_up, max_interval_pages }
import ./page_growth { max_paired_processes }
import ./pages { Frame, Pages, store_of_frame }
import ./sides { Side, after_side, before_side, side_count }
import ./units { Pid, min_page_size }
import ./zones { Block, max_block_size }

// What became of a page. If its frame changed, the old frame and the new are listed separately.
// The two ends of a move have to come last (see `first_move_tag`), and a tag has room for eight
// fates.
pub table Fate  | sides: [Bool; 2] {
  kept          | [true, true]
  unmapped      | [true, false]
  mapped        | [false, true]
  left_store    | [true, false]
  entered_store | [false, true]
  moved_from    | [true, false]
  moved_to      | [false, true]
}

// A page's fate, and a number within its block. That's its move's if it moved to another frame of
// the same store, and otherwise its interval's.
pub type Tag = u16
pub const tag_numbers = 1 << 13

// One comparison tells whether a tag is a move's, so that vectors can pick those out.
pub const first_move_tag = Tag(Int(Fate.moved_from) * tag_numbers)

claim every fate: Fate {
  (Int(fate) * tag_numbers >= first_move_tag) == (fate is :moved_from | :moved_to)
}

pub fn fate_of(tag: Tag) -> Fate { Fate.all[tag / tag_numbers] }

fn tag_for(fate: Fate, number: Size) -> Tag {
  require number < tag_numbers
  claim fate_of(result) == fate and result % tag_numbers == number

  Tag(Int(fate) * tag_numbers + number)
}

// About how many pages of the two captures make one job.
const job_pages = 100_000

// The blocks' accounts are the intervals. Moves are numbered in order, through all the intervals.
pub data Pairing {
  intervals: List<Interval> = [],
  first_moves: List<Size> = [0],  // one for each interval, and then the end of the last
  blocks: List<Block<Tag>> = [],

  // Each capture's pages that are in no block, and are compared as mappings (see strays.stet).
  unpaired: [List<Stray>; 2] = [[], []],
  page_counts: [Int; 2] = [0, 0],  // how many of each capture's pages are in the blocks
}

pub fn Pairing.move_count(self) -> Size { @first_moves[@first_moves.size - 1] }

// Two captures, whose stretches' pages are now in the pairing. Its blocks are in order of pid.
pub data Paired { before: Capture, after: Capture, pairing: Pairing }

// Pairs each process as soon as both captures have all of it, and then frees its pages.
pub type Pairer {
  pairing: Pairing = Pairing {},
  seen: [Size; 2] = [0, 0],  // how many of each capture's processes were complete last time
  waiting: Set<Pid> = Set(),
  process_count: Size = 0,  // of those with single pages
  pages_dropped: [Int; 2] = [0, 0],
}

pub fn Pairer.new() -> Pairer { Pairer {} }

pub fn Pairer.catch_up(edit self, edit before: Builder, edit after: Builder) {
  var ready = List<Pid>()
  @find_ready(before, before_side, edit ready)
  @find_ready(after, after_side, edit ready)
  @pair_processes(edit before, edit after, ready)
}

// The processes that still wait are in only one of the two.
pub fn Pairer.finish(take self, take before: Builder, take after: Builder) -> Paired {
  @catch_up(edit before, edit after)
  @pair_processes(edit before, edit after, @waiting.keys())
  for side in 0..side_count {
    whole = if side == before_side { before.capture } else { after.capture }
    kept = @pairing.page_counts[side] + @pairing.unpaired[side].size
    if kept != @pages_dropped[side] or not whole.has_sorted_its_pages() {
      panic("the pairing should have each page that was read")
    }
  }

  @pairing.blocks.sort_by_int(block => block.pid)
  Paired { before: before.finish(), after: after.finish(), pairing: @pairing }
}

fn Pairer.find_ready(edit self, builder: Builder, side: Side, edit ready: List<Pid>) {
  for index in @seen[side]..builder.complete.size {
    pid = builder.complete.key_at(index)
    if @waiting.swap_remove(pid) { ready.push(pid) } else { @waiting.add(pid) }
  }

  @seen[side] = builder.complete.size
}

fn Pairer.pair_processes(edit self, edit before: Builder, edit after: Builder, pids: [Pid]) {
  var lined_up = List<Interval>()
  for pid in pids {
    var own = line_up(pid, view_of(before, pid), view_of(after, pid))
    @process_count += Int(not own.is_empty())
    if @process_count > max_paired_processes {
      for edit interval in own { interval.is_unpaired = true }
    }

    lined_up.append(own)
  }

  @pairing.add(before.capture, after.capture, lined_up)
  for pid in pids {
    @pages_dropped[before_side] += before.drop_pages(pid)
    @pages_dropped[after_side] += after.drop_pages(pid)
  }
}

fn view_of(builder: Builder, pid: Pid) -> View {
  whole = builder.capture
  (first, end) = builder.complete.get(pid)
    else return View { capture: whole, name: none, regions: [] }
  View { capture: whole, name: whole.name_of(pid), regions: whole.regions[first..end] }
}

// Each process's intervals are together, in order of address.
fn Pairing.add(edit self, before: Capture, after: Capture, intervals: [Interval]) {
  var jobs = List<[Interval]>()
  for own in intervals.chunks_by(interval => interval.pid) {
    var first = 0, pages = 0
    for index, interval in own {
      pages += most_pages(before, interval, before_side) + most_pages(after, interval, after_side)
      if pages >= job_pages or index == own.size - 1 {
        jobs.push(own[first..index + 1])
        (first, pages) = (index + 1, 0)
      }
    }
  }

  for part in take parallel.map(jobs, job => pair(before, after, job)) { @append(part) }
}

fn most_pages(capture: Capture, interval: Interval, side: Side) -> Int {
  stretch = interval.stretches[side] else return 0
  min(capture.stretches[stretch].pages.size(), interval.end - interval.start) / min_page_size
}

fn Pairing.append(edit self, take part: Pairing) {
  for edit block in part.blocks { block.first_account += @intervals.size }
  @blocks.append(take part.blocks)
  @intervals.extend(part.intervals)
  earlier_moves = @move_count()
  for end in part.first_moves[1..] { @first_moves.push(earlier_moves + end) }
  for side in 0..side_count {
    @unpaired[side].extend(part.unpaired[side])
    @page_counts[side] += part.page_counts[side]
  }
}

fn pair(before: Capture, after: Capture, intervals: [Interval]) -> Pairing {
  var pairing = Pairing {}, batch = Batch()
  for interval in intervals {
    parts = [part_of(before, interval, before_side), part_of(after, interval, after_side)]
    if interval.is_unpaired {
      for side, part in parts {
        stretch = interval.stretches[side] else continue
        for index, frame in part.frames {
          virtual = part.base + Int(part.offsets[index]) * min_page_size
          pairing.unpaired[side].push(Stray { stretch, virtual, frame, is_stand_in: false })
        }
      }

      continue
    }

    if not batch.has_room() { pairing.add_block(replace(edit batch, Batch())) }
    pairing.intervals.push(interval)
    pairing.first_moves.push(
      pairing.move_count() + batch.add(parts[before_side], parts[after_side])
    )
  }

  pairing.add_block(batch)
  pairing
}

fn Pairing.add_block(edit self, batch: Batch) {
  if batch.frames.is_empty() { return }

  var block = Block.of([batch.frames[..]], true, (_, index) => batch.tags[index])
  block.first_account = @intervals.size - batch.interval_count
  block.account_count = batch.interval_count
  block.pid = @intervals[block.first_account].pid
  @blocks.push(block)
  for side in 0..side_count { @page_counts[side] += count_pages(batch.tags, side) }
}

// Returns how many of the tags are of pages in one of the captures.
simd fn count_pages(tags: [Tag], side: Side) -> Int {
  require tags.size <= max_block_size

  fates = u32(Fate.all.sum(fate => Int(fate.sides[side]) << Int(fate)))
  var count: u32 = 0
  for tag in tags { count += (fates >> Int(tag / tag_numbers)) & 1 }
  count
}

// Some of a stretch's pages.
data Part { base: Int = 0, offsets: [u16] = [], frames: [Frame] = [] }

inline fn Part.prefetch(self, at: Size) {
  @offsets.prefetch(at + 256)
  @frames.prefetch(at + 256)
}

fn part_of(capture: Capture, interval: Interval, side: Side) -> Part {
  from capture

  whole = capture.stretches[interval.stretches[side] else return Part {}].pages
  (first, end) = (count_below(whole, interval.start), count_below(whole, interval.end))
  Part { base: whole.base, offsets: whole.offsets[first..end], frames: whole.frames[first..end] }
}

fn count_below(whole: Pages, virtual: Int) -> Size {
  if virtual <= whole.virtual(0) { return 0 }
  if virtual >= whole.end() { return whole.offsets.size }
  whole.offsets.partition_point(offset => offset < (virtual - whole.base) / min_page_size)
}

// The pages for one block, in order of address.
type Batch {
  frames: List<Frame> = [],
  tags: List<Tag> = [],
  interval_count: Size = 0,
  move_count: Size = 0,
}

fn Batch.new() -> Batch {
  var batch = Batch {}
  batch.frames.reserve(max_block_size)
  batch.tags.reserve(max_block_size)
  batch
}

// Whether any interval would fit.
fn Batch.has_room(self) -> Bool {
  @frames.size + 2 * max_interval_pages <= max_block_size
    and @move_count + max_interval_pages <= tag_numbers
    and @interval_count < tag_numbers
}

const lanes = 16

// Adds an interval's pages, and returns how many of them moved. Stretches that overlap have the
// same base, so their offsets can be compared.
simd fn Batch.add(edit self, was: Part, now: Part) -> Size {
  require was.offsets.size == was.frames.size, now.offsets.size == now.frames.size

  var size = @frames.size, moves = @move_count, old_at: Size = 0, new_at: Size = 0
  @frames.grow_by(was.frames.size + now.frames.size, 0)
  @tags.grow_by(was.frames.size + now.frames.size, tag_for(:kept, @interval_count))
  edit frames = @frames[..]
  edit tags = @tags[..frames.size]
  number = @interval_count
  while old_at < was.frames.size and new_at < now.frames.size {
    if old_at + lanes < was.frames.size and new_at + lanes < now.frames.size {
      was.prefetch(old_at)
      now.prefetch(new_at)
      same = count_same(was, old_at, now, new_at)
      frames[size..size + lanes].copy_from(was.frames[old_at..old_at + lanes])
      if same == lanes {
        (size, old_at, new_at) = (size + lanes, old_at + lanes, new_at + lanes)
        continue
      }

      (size, old_at, new_at) = (size + same, old_at + same, new_at + same)
    }

    (old_frame, new_frame) = (was.frames[old_at], now.frames[new_at])
    if was.offsets[old_at] < now.offsets[new_at] {
      (frames[size], tags[size]) = (old_frame, tag_for(:unmapped, number))
      (size, old_at) = (size + 1, old_at + 1)
    } else if was.offsets[old_at] > now.offsets[new_at] {
      (frames[size], tags[size]) = (new_frame, tag_for(:mapped, number))
      (size, new_at) = (size + 1, new_at + 1)
    } else if old_frame == new_frame {
      frames[size] = old_frame
      (size, old_at, new_at) = (size + 1, old_at + 1, new_at + 1)
    } else {
      is_move = store_of_frame(old_frame) == store_of_frame(new_frame)
      (frames[size], frames[size + 1]) = (old_frame, new_frame)
      (tags[size], tags[size + 1]) = if is_move {
        (tag_for(:moved_from, moves), tag_for(:moved_to, moves))
      } else {
        (tag_for(:left_store, number), tag_for(:entered_store, number))
      }

      moves += Int(is_move)
      (size, old_at, new_at) = (size + 2, old_at + 1, new_at + 1)
    }
  }

  @frames.truncate(size)
  @tags.truncate(size)
  @add_all(was.frames[old_at..], tag_for(:unmapped, number))
  @add_all(now.frames[new_at..], tag_for(:mapped, number))
  @interval_count += 1
  moves - replace(edit @move_count, moves)
}

fn Batch.add_all(edit self, frames: [Frame], tag: Tag) {
  @frames.extend(frames)
  @tags.grow_by(frames.size, tag)
}

// Returns how many of the next few pages haven't changed.
inline fn count_same(was: Part, old_at: Size, now: Part, new_at: Size) -> Size {
  offsets = masks.bitmask_x16(k => was.offsets[old_at + k] != now.offsets[new_at + k])
  frames = masks.bitmask_x16(k => was.frames[old_at + k] != now.frames[new_at + k])
  (offsets | frames).trailing_zeros()
}
