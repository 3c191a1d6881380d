// What the figures mean, one byte at a time. The claims of `usage` and `release` are in these
// words. None of this is ever run.
import ./capture { Capture, Mapping, Region }
import ./pages { Frame, is_on_frame }
import ./scope { Scope }
import ./units { Location, PageBits, Pid, Store, physical_limit }
import ./zones { has_page }

// How many of a store's bytes pass a test. A byte is given by its location.
pub spec fn bytes_where(store: Store, passes: fn(Int) -> Bool) -> Int {
  range_list(store.base, store.base + physical_limit).count(passes)
}

pub spec fn covers(mapping: Mapping, byte: Int) -> Bool {
  mapping.location <= byte < mapping.location + (mapping.count << mapping.page_bits)
}

// Whether the process maps the byte as a part of a page of this size.
pub spec fn maps_in_page(capture: Capture, pid: Int, byte: Int, page_bits: Int) -> Bool {
  opaque
  is_in_mapping = any mapping: Mapping {
    capture.has_mapping(pid, mapping) and covers(mapping, byte) and mapping.page_bits == page_bits
  }

  is_in_block = any frame: Frame {
    has_page(capture.blocks, pid, frame) and is_on_frame(frame, byte)
  }

  is_in_mapping or (is_in_block and page_bits == 12)
}

// Whether the process maps the byte, at any number of addresses.
pub spec fn maps(capture: Capture, pid: Int, byte: Int) -> Bool {
  opaque
  any page_bits in 12..=52 { maps_in_page(capture, pid, byte, page_bits) }
}

// Whether the region maps the byte, even if that's as an alias.
pub spec fn region_maps(capture: Capture, region: Region, byte: Int) -> Bool {
  is_in_mapping = any mapping: Mapping {
    capture.region_has(region, mapping) and covers(mapping, byte)
  }

  is_in_block = any stretch: Size {
    any frame: Frame {
      region.has_stretch(stretch)
        and capture.stretch_has(stretch, frame)
        and is_on_frame(frame, byte)
    }
  }

  is_in_mapping or is_in_block
}

pub spec fn is_in_use(capture: Capture, byte: Int) -> Bool {
  any pid: Pid { maps(capture, pid, byte) }
}

pub const pid_limit = 1 << 32

// How many processes map the byte.
pub spec fn users_of(capture: Capture, byte: Int) -> Int {
  range_list(1, pid_limit).count(pid => maps(capture, pid, byte))
}

// How many of those have a lower pid than this.
pub spec fn rank_of(capture: Capture, pid: Int, byte: Int) -> Int {
  range_list(1, pid).count(lower => maps(capture, lower, byte))
}

pub table Figure | store: Store {
  resident       | :ram
  private        | :ram
  proportional   | :ram
  swapped        | :swap
  swap_share     | :swap
}

// Whether the byte counts toward one of the process's figures.
pub spec fn counts_in(capture: Capture, pid: Int, figure: Figure, byte: Int) -> Bool {
  opaque
  users = users_of(capture, byte)
  maps(capture, pid, byte) and match figure {
    :resident | :swapped => true
    :private => users == 1
    :proportional | :swap_share =>
      users > 0 and byte % physical_limit % users == rank_of(capture, pid, byte)
  }
}

// What the figure should be. It counts bytes and not mappings, so an alias adds nothing to it.
pub spec fn figure_of(capture: Capture, pid: Int, figure: Figure) -> Int {
  bytes_where(figure.store, byte => counts_in(capture, pid, figure, byte))
}

// A group of a capture's processes that are to be closed. The others are the survivors. The scope
// says which bytes are counted, and has no part in their outcomes.
pub spec data Closing { capture: Capture, group: Set<Pid>, scope: Scope = :everything }

pub spec fn Closing.group_maps(self, byte: Int) -> Bool {
  any pid: Pid { @group.has(pid) and maps(@capture, pid, byte) }
}

pub spec fn Closing.survivor_maps(self, byte: Int) -> Bool {
  any pid: Pid { not @group.has(pid) and maps(@capture, pid, byte) }
}

pub spec fn Closing.group_has_page(self, byte: Int, page_bits: Int) -> Bool {
  any pid: Pid {
    @group.has(pid) and maps_in_page(@capture, pid, byte, page_bits)
  }
}

// Whether a survivor maps any part of the page of this size that the byte is in.
pub spec fn Closing.is_held(self, byte: Int, page_bits: PageBits) -> Bool {
  any other: Location {
    other >> page_bits == byte >> page_bits and @survivor_maps(other)
  }
}

pub type Outcome = unaffected | released | shared | pinned

pub spec fn Closing.outcome_of(self, byte: Int) -> Outcome {
  opaque
  if not @group_maps(byte) { return :unaffected }
  if @survivor_maps(byte) { return :shared }
  is_pinned = any bits: PageBits { @group_has_page(byte, bits) and @is_held(byte, bits) }
  if is_pinned { :pinned } else { :released }
}

pub spec fn Closing.bytes(self, store: Store, outcome: Outcome) -> Int {
  bytes_where(store, byte => @outcome_of(byte) == outcome)
}

pub spec fn Closing.counts_region(self, region: Region) -> Bool {
  @group.has(region.pid) and if @scope is :only(names) { names.has(region.name) } else { true }
}

pub spec fn Closing.counts(self, byte: Int) -> Bool {
  opaque
  any region in @capture.regions {
    @counts_region(region) and region_maps(@capture, region, byte)
  }
}

pub spec fn Closing.counted_as(self, byte: Int) -> Outcome {
  opaque
  if @counts(byte) { @outcome_of(byte) } else { :unaffected }
}

pub spec fn Closing.counted_bytes(self, store: Store, outcome: Outcome) -> Int {
  bytes_where(store, byte => @counted_as(byte) == outcome)
}
