// Addresses, page sizes and amounts of memory.

// These are the limits of 64-bit hardware with five levels of page tables.
pub const min_page_bits = 12
pub const min_page_size = 1 << min_page_bits
pub const virtual_limit = 1 << 57
pub const physical_limit = 1 << 52

pub type Pid = u32 where it >= 1
pub type PageBits = u8 where min_page_bits <= it <= 52
pub type PageCount = u32 where it >= 1
pub type Virtual = Int where 0 <= it <= virtual_limit

// A place in RAM or in swap. Swap is numbered after all of RAM, so that one pass counts both.
pub type Location = Int where 0 <= it <= 2 * physical_limit

pub table Store | base: Location {
  ram           | 0
  swap          | physical_limit
}

pub fn store_of(location: Location) -> Store {
  if location < physical_limit { :ram } else { :swap }
}

// Returns the physical address, or the offset in swap.
pub fn address_of(location: Location) -> Size { location % physical_limit }

pub fn are_aligned(first: Int, second: Int, page_bits: PageBits) -> Bool {
  (first | second) & ((1 << page_bits) - 1) == 0
}

// A number of bytes in each store, or a change in them.
pub data Amount { ram: Int = 0, swap: Int = 0 }

pub spec fn Amount.of(self, store: Store) -> Int {
  if store is :ram { @ram } else { @swap }
}

pub fn Amount.add(edit self, store: Store, bytes: Int) {
  match store {
    :ram => @ram += bytes
    :swap => @swap += bytes
  }
}

pub fn Amount.plus(self, other: Amount) -> Amount {
  Amount { ram: @ram + other.ram, swap: @swap + other.swap }
}
