// The page tables of all the processes at one moment.
part builder, strays, proofs/capture, proofs/strays

import ./pages { Pages }
import ./units {
  Location, PageBits, PageCount, Pid, Virtual, min_page_bits, min_page_size, physical_limit,
}
import ./zones { Block }

// A run of pages of one size, which are consecutive in virtual memory and in their store. There can
// be millions of these, at 24 bytes each. One is aligned to its page size, and is all in one store.
pub data Mapping {
  virtual: Virtual,
  location: Location,
  count: PageCount,
  page_bits: PageBits,
  is_stand_in: Bool = false,  // see Stray
}
  where (location >> page_bits) << page_bits == location
    and location % physical_limit + (count << page_bits) <= physical_limit
    and location < 2 * physical_limit

pub fn Mapping.size(self) -> Size {
  claim result == @count << @page_bits
  claim result > 0 and result % min_page_size == 0

  Int(@count) << @page_bits
}

pub fn Mapping.end(self) -> Location {
  claim result == @location + (@count << @page_bits)
  claim @location % min_page_size == 0 and result % min_page_size == 0

  @location + @size()
}

// Single pages on consecutive lines, which are kept in a few bytes each, and not as mappings.
pub data Stretch {
  pid: Pid,
  start: Virtual,
  end: Virtual,
  mappings_before: Size,  // where its lines come among the capture's mappings
  pages: Pages,           // empty once they've been put in a block
}

// Returns the stretch that a block's page is charged to.
pub inline fn stretch_of(block: Block<u8>, at: Size) -> Size {
  claim block.first_account <= result < block.first_account + block.account_count
  claim result == stretch_at(block, at)

  tag = block.tags.get(at) else 0
  if tag >= block.account_count { panic("a tag should be one of its block's stretches") }
  block.first_account + tag
}

// A tag that's too large stops any run that reads it, so it can stand for any of the stretches.
pub spec fn stretch_at(block: Block<u8>, at: Int) -> Int {
  tag = block.tags.get(at) else 0
  block.first_account + if tag < block.account_count { tag } else { 0 }
}

// A named range of a process's addresses. Its mappings are `first_mapping..end_mapping`, and its
// stretches likewise.
pub data Region {
  pid: Pid,
  name: Text,
  start: Virtual,
  end: Virtual,
  first_mapping: Size,
  end_mapping: Size,
  first_stretch: Size = 0,
  end_stretch: Size = 0,
} where first_mapping <= end_mapping and first_stretch <= end_stretch

// The regions are in order of pid and then of address, and a region's mappings are in order of
// address. None of a process's regions or mappings overlap.
pub type Capture {
  names: Map<Pid, Text>,
  pub readonly regions: List<Region>,
  pub readonly mappings: List<Mapping>,
  pub readonly stretches: List<Stretch> = [],
  pub readonly blocks: List<Block<u8>> = [],  // in order of pid, with stretches as their accounts
}

// What the counting relies on.
pub spec fn Capture.is_well_formed(self) -> Bool {
  are_in_order(@regions)
    and zones.are_in_order(@blocks)
    and are_laid_out(@regions, @stretches, @mappings.size)
    and have_own_accounts(@blocks, @stretches)
}

pub spec fn are_in_order(regions: [Region]) -> Bool {
  every later in 0..regions.size {
    every earlier in 0..later { regions[earlier].pid <= regions[later].pid }
  }
}

pub fn Capture.pids(self) -> List<Pid> { @names.keys().sorted() }

// Only blocks and mappings are counted, so a page that was left in its stretch would be lost.
pub fn Capture.has_sorted_its_pages(self) -> Bool {
  @stretches.all(stretch => stretch.pages.offsets.is_empty())
}

// Whether it was read in enough detail to tell which region each single page is in.
pub fn Capture.has_tagged_its_pages(self) -> Bool {
  @blocks.all(block => block.account_count == 1 or not block.tags.is_empty())
}

pub fn Capture.has_pid(self, pid: Pid) -> Bool { @names.has(pid) }

pub fn Capture.has_process(self, pid: Pid, name: Str) -> Bool {
  @names.get(pid) is some(found) and found == name
}

pub fn Capture.name_of(self, pid: Pid) -> Str {
  @names.get(pid) else panic("the pid should come from this capture")
}

pub fn Capture.mappings_of(self, region: Region) -> [Mapping] {
  @mappings[region.first_mapping..region.end_mapping]
}

// Whether this is one of the process's mappings.
pub spec fn Capture.has_mapping(self, pid: Int, mapping: Mapping) -> Bool {
  any region in @regions {
    region.pid == pid and is_among(mapping, @mappings, region.first_mapping, region.end_mapping)
  }
}

pub spec fn Capture.region_has(self, region: Region, mapping: Mapping) -> Bool {
  is_among(mapping, @mappings, region.first_mapping, region.end_mapping)
}

// Whether a block has a page of this stretch on this frame.
pub spec fn Capture.stretch_has(self, stretch: Int, frame: Int) -> Bool {
  opaque
  any block in @blocks {
    any at: Size { block.has_at(at, frame) and stretch_at(block, at) == stretch }
  }
}

spec fn is_among(mapping: Mapping, mappings: [Mapping], first: Int, end: Int) -> Bool {
  any index in first..end { mappings.get(index) == mapping }
}
