// Puts a capture together, and refuses a line that doesn't fit with those before it.
//
// This is a part of capture, so that no other module needs the right to change a Capture's fields.
part of capture

import ./units { Store, are_aligned, virtual_limit }

// With this limit on all the mappings together, every total fits in an Int.
const max_mapped_bytes = 1 << 62

pub table Conflict  | message: Str {
  repeated_pid      | "an earlier process has the same pid"
  no_process        | "a region has to come after its process"
  no_region         | "a mapping has to come after its region"
  empty_region      | "a region has to end after it starts"
  unaligned_region  | "a region has to start and end at multiples of 4K"
  region_too_high   | "a virtual address can't be above 2^57"
  region_order      | "a region has to be above the one before it, without overlapping"
  unaligned_mapping | "both addresses have to be multiples of the page size"
  outside_region    | "the pages aren't all inside their region"
  mapping_order     | "a mapping has to be above the one before it, without overlapping"
  mapping_too_high  | "a physical address or a swap offset has to be below 2^52"
  too_much_mapped   | "the mappings add up to more than 2^62 bytes"
}

// Takes a capture's lines in the order of a walk through each process's page table.
pub type Builder {
  pub readonly capture: Capture = Capture { names: Map(), regions: [], mappings: [] },

  // Where each complete process's regions start and end. They aren't in order of pid yet.
  pub readonly complete: Map<Pid, (Size, Size)> = Map(),
  first_region: Size = 0,
  pid: Pid? = none,        // the process that's being added
  region: Region? = none,  // its latest region, which isn't in the capture yet
  mapped_up_to: Virtual = 0,
  mapped_bytes: Int = 0,
}
  claim are_laid_out(
    with_open(@capture.regions, @region),
    @capture.stretches,
    @capture.mappings.size,
  )
  claim have_own_accounts(@capture.blocks, @capture.stretches)
  claim if @region is some(open) {
    open.pid == @pid
      and open.end_mapping == @capture.mappings.size
      and open.end_stretch == @capture.stretches.size
  }

pub fn Builder.new() -> Builder { Builder {} }

pub fn Builder.add_process(edit self, pid: Pid, name: Str) {
  if @capture.names.has(pid) { fail Conflict.repeated_pid }

  @end_process()
  @capture.names[pid] = name
  @pid = pid
}

pub fn Builder.add_region(edit self, start: Int, end: Int, name: Str) {
  require start >= 0

  pid = @pid else fail Conflict.no_process
  if end <= start { fail Conflict.empty_region }
  if end > virtual_limit { fail Conflict.region_too_high }
  if not are_aligned(start, end, min_page_bits) { fail Conflict.unaligned_region }
  if @region is some(previous) and start < previous.end { fail Conflict.region_order }

  @close_region()
  (first_mapping, first_stretch) = (@capture.mappings.size, @capture.stretches.size)
  @region = Region {
    pid,
    name,
    start,
    end,
    first_mapping,
    end_mapping: first_mapping,
    first_stretch,
    end_stretch: first_stretch,
  }

  @mapped_up_to = start
}

pub fn Builder.add_mapping(
  edit self,
  virtual: Int,
  store: Store,
  address: Int,
  page_bits: PageBits,
  count: PageCount,
) {
  require virtual >= 0, address >= 0

  edit region = @region else fail Conflict.no_region
  if not are_aligned(virtual, address, page_bits) { fail Conflict.unaligned_mapping }
  if count > (physical_limit - address) >> page_bits { fail Conflict.mapping_too_high }
  size = Int(count) << page_bits
  if not region.start <= virtual <= region.end - size { fail Conflict.outside_region }
  if virtual < @mapped_up_to { fail Conflict.mapping_order }
  if size > max_mapped_bytes - @mapped_bytes { fail Conflict.too_much_mapped }

  @capture.mappings.push(Mapping { virtual, location: store.base + address, count, page_bits })
  region.end_mapping += 1
  @mapped_up_to = virtual + size
  @mapped_bytes += size
}

// Whether `add_mapping` would accept each of the pages in turn.
pub fn Builder.has_room_for(self, found: Pages) -> Bool {
  region = @region else return false
  @mapped_up_to <= found.virtual(0)
    and found.end() <= region.end
    and found.size() <= max_mapped_bytes - @mapped_bytes
}

pub fn Builder.add_stretch(edit self, take found: Pages) {
  edit region = @region else panic("there should be room for the pages")
  region.end_stretch += 1
  @mapped_up_to = found.end()
  @mapped_bytes += found.size()
  mappings_before = @capture.mappings.size
  @capture.stretches.push(Stretch {
    pid: region.pid,
    start: found.virtual(0),
    end: found.end(),
    mappings_before,
    pages: found,
  })
}

// The block takes the place of the pages of the latest few stretches.
pub fn Builder.add_block(edit self, take block: Block<u8>, stretch_count: Size) {
  require stretch_count > 0

  block.pid = @pid else panic("a block comes after its stretches")
  block.first_account = @capture.stretches.size - stretch_count
  block.account_count = stretch_count
  if @capture.stretches[block.first_account..].any(stretch => stretch.pid != block.pid) {
    panic("a block should have only one process's pages")
  }

  line_count = @free_pages(block.first_account, @capture.stretches.size)
  if block.page_count() != line_count { panic("a block should have a page for each of its lines") }
  @capture.blocks.push(block)
}

// Frees the pages of a complete process's stretches, and returns how many there were.
pub fn Builder.drop_pages(edit self, pid: Pid) -> Int {
  (first, end) = @complete.get(pid) else return 0
  var count = 0
  for number in first..end {
    count += @free_pages(
      @capture.regions[number].first_stretch,
      @capture.regions[number].end_stretch,
    )
  }

  count
}

// Returns how many there were.
fn Builder.free_pages(edit self, first_stretch: Size, end_stretch: Size) -> Int {
  claim are_alike(old @capture.stretches, @capture.stretches)

  var count = 0
  for index in first_stretch..end_stretch {
    count += @capture.stretches[index].pages.offsets.size
    @capture.stretches[index].pages = Pages {}
  }

  count
}

pub fn Builder.end_process(edit self) {
  @close_region()
  if @pid.take() is some(pid) { @complete[pid] = (@first_region, @capture.regions.size) }
  @first_region = @capture.regions.size
}

pub fn Builder.finish(take self) -> Capture {
  claim result.is_well_formed()

  @end_process()
  var whole = take @capture
  whole.regions.sort_by_int(region => region.pid)
  whole.blocks.sort_by_int(block => block.pid)
  whole
}

fn Builder.close_region(edit self) {
  if @region.take() is some(region) { @capture.regions.push(region) }
}
