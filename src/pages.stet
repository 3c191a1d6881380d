// A compact form for the commonest mappings, which are of a single 4K page.
import ./units { Location, Store, Virtual, min_page_bits, min_page_size }

// The number of a 4K page in the first terabyte of a store, plus `swap_flag` if that's swap.
pub type Frame = u32 where it < frame_count
pub const swap_flag = 1 << 28
pub const frame_count = 2 * swap_flag

pub fn has_frame(address: Int) -> Bool { address >> min_page_bits < swap_flag }

pub fn store_of_frame(frame: Frame) -> Store {
  if frame < swap_flag { :ram } else { :swap }
}

pub fn address_of_frame(frame: Frame) -> Size { Int(frame % swap_flag) << min_page_bits }

pub fn location_of(frame: Frame) -> Location {
  // The claims about ownership use this too, so it's pinned to numbers of its own.
  claim result == frame % (1 << 28) * 4096 + frame / (1 << 28) * (1 << 52)

  store_of_frame(frame).base + address_of_frame(frame)
}

pub spec fn is_on_frame(frame: Frame, byte: Int) -> Bool {
  location_of(frame) <= byte < location_of(frame) + min_page_size
}

// The mappings on consecutive lines, in order of address. Each is `offsets[n]` pages above `base`.
// The frames are left out if they go straight into a block.
pub data Pages { base: Virtual = 0, offsets: List<u16> = [], frames: List<Frame> = [] }

pub const offset_count = 1 << 16

// These give the base and the offset of a page at this address.
pub fn base_of(virtual: Virtual) -> Virtual { virtual.round_down(offset_count * min_page_size) }
pub fn offset_of(virtual: Virtual) -> Size { virtual / min_page_size % offset_count }

pub fn Pages.virtual(self, index: Size) -> Int { @base + (Int(@offsets[index]) << min_page_bits) }
pub fn Pages.end(self) -> Int { @virtual(@offsets.size - 1) + min_page_size }
pub fn Pages.size(self) -> Int { @offsets.size * min_page_size }
