// The page tables of all the processes at one moment, and the rules that they have to follow.

// These are the limits of 64-bit hardware with five levels of page tables.
pub const min_page_bits = 12
pub const virtual_limit = 1 << 57
pub const physical_limit = 1 << 52

// With this limit on all the mappings together, every total fits in an Int.
const max_mapped_bytes = 1 << 62

pub type Pid = u32 where it >= 1
pub type PageBits = u8 where min_page_bits <= it <= 52
pub type PageCount = u32 where it >= 1
pub type Virtual = Int where 0 <= it <= virtual_limit

// A place in RAM or in swap. Swap is numbered after all of RAM, so that one pass counts both.
pub type Location = Int where 0 <= it <= 2 * physical_limit

pub table Store | base: Location {
  ram           | 0
  swap          | physical_limit
}

pub fn store_of(location: Location) -> Store {
  if location < physical_limit { :ram } else { :swap }
}

// Returns the physical address, or the offset in swap.
pub fn address_of(location: Location) -> Size { location % physical_limit }

// A number of bytes in each store, or a change in them.
pub data Amount { ram: Int = 0, swap: Int = 0 }

pub fn Amount.add(edit self, store: Store, bytes: Int) {
  match store {
    :ram => @ram += bytes
    :swap => @swap += bytes
  }
}

pub fn Amount.plus(self, other: Amount) -> Amount {
  Amount { ram: @ram + other.ram, swap: @swap + other.swap }
}

// A run of pages of one size, which are consecutive in virtual memory and in their store. There are
// millions of these, at 24 bytes each.
pub data Mapping { virtual: Virtual, location: Location, count: PageCount, page_bits: PageBits }

pub fn Mapping.size(self) -> Size { Int(@count) << @page_bits }
pub fn Mapping.end(self) -> Location { @location + @size() }

// A named range of a process's addresses. Its mappings are `first_mapping..end_mapping`.
pub data Region {
  pid: Pid,
  name: Text,
  start: Virtual,
  end: Virtual,
  first_mapping: Size,
  end_mapping: Size,
}

// The regions are in order of pid and then of address, and a region's mappings are in order of
// address. None of a process's regions or mappings overlap.
pub type Capture {
  names: Map<Pid, Text>,
  pub readonly regions: List<Region>,
  pub readonly mappings: List<Mapping>,
}

pub fn Capture.pids(self) -> List<Pid> { @names.keys().sorted() }

pub fn Capture.has_process(self, pid: Pid, name: Str) -> Bool {
  @names.get(pid) is some(found) and found == name
}

pub fn Capture.name_of(self, pid: Pid) -> Str {
  @names.get(pid) else panic("the pid should come from this capture")
}

pub fn Capture.mappings_of(self, region: Region) -> [Mapping] {
  @mappings[region.first_mapping..region.end_mapping]
}

pub table Conflict  | message: Str {
  repeated_pid      | "an earlier process has the same pid"
  no_process        | "a region has to come after its process"
  no_region         | "a mapping has to come after its region"
  empty_region      | "a region has to end after it starts"
  unaligned_region  | "a region has to start and end at multiples of 4K"
  region_too_high   | "a virtual address can't be above 2^57"
  region_order      | "a region has to be above the one before it, without overlapping"
  unaligned_mapping | "both addresses have to be multiples of the page size"
  outside_region    | "the pages aren't all inside their region"
  mapping_order     | "a mapping has to be above the one before it, without overlapping"
  mapping_too_high  | "a physical address or a swap offset has to be below 2^52"
  too_much_mapped   | "the mappings add up to more than 2^62 bytes"
}

// Puts a capture together, in the order of a walk through each process's page table.
pub type Builder {
  capture: Capture = Capture { names: Map(), regions: [], mappings: [] },
  pid: Pid? = none,        // the process that's being added
  region: Region? = none,  // its latest region, which isn't in the capture yet
  mapped_up_to: Virtual = 0,
  mapped_bytes: Int = 0,
}

pub fn Builder.new() -> Builder { Builder {} }

pub fn Builder.add_process(edit self, pid: Pid, name: Str) {
  if @capture.names.has(pid) { fail Conflict.repeated_pid }

  @close_region()
  @capture.names[pid] = name
  @pid = pid
}

pub fn Builder.add_region(edit self, start: Int, end: Int, name: Str) {
  require start >= 0

  pid = @pid else fail Conflict.no_process
  if end <= start { fail Conflict.empty_region }
  if end > virtual_limit { fail Conflict.region_too_high }
  if not are_aligned(start, end, min_page_bits) { fail Conflict.unaligned_region }
  if @region is some(previous) and start < previous.end { fail Conflict.region_order }

  @close_region()
  first_mapping = @capture.mappings.size
  @region = Region { pid, name, start, end, first_mapping, end_mapping: first_mapping }
  @mapped_up_to = start
}

pub fn Builder.add_mapping(
  edit self,
  virtual: Int,
  store: Store,
  address: Int,
  page_bits: PageBits,
  count: PageCount,
) {
  require virtual >= 0, address >= 0

  edit region = @region else fail Conflict.no_region
  if not are_aligned(virtual, address, page_bits) { fail Conflict.unaligned_mapping }
  if count > (physical_limit - address) >> page_bits { fail Conflict.mapping_too_high }
  size = Int(count) << page_bits
  if not region.start <= virtual <= region.end - size { fail Conflict.outside_region }
  if virtual < @mapped_up_to { fail Conflict.mapping_order }
  if size > max_mapped_bytes - @mapped_bytes { fail Conflict.too_much_mapped }

  @capture.mappings.push(Mapping { virtual, location: store.base + address, count, page_bits })
  region.end_mapping += 1
  @mapped_up_to = virtual + size
  @mapped_bytes += size
}

pub fn Builder.finish(take self) -> Capture {
  @close_region()
  @capture.regions.sort_by_int(region => region.pid)
  @capture
}

fn Builder.close_region(edit self) {
  if @region.take() is some(region) { @capture.regions.push(region) }
}

fn are_aligned(first: Int, second: Int, page_bits: PageBits) -> Bool {
  (first | second) & ((1 << page_bits) - 1) == 0
}
