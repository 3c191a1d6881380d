// Reads the lines that fit a layout, eight at a time.
//
// The last bytes of each line are copied to a row, and each row then gets a lane of the vectors.
// The work is done in short stages, which overlap better in the processor than one long one does.
import masks
import ./layout { Layout, PairShift, max_frame_digits, max_page_digits, max_words }
import ./pages { Frame, swap_flag }

const lanes = 8
const block_size = 64
const rows_at_once = 192
const max_rows = rows_at_once + block_size

// A line is only read if the text has this many bytes on each side of it.
pub const margin = block_size

// A row has one part of this many words, or two if the lines are long.
const part_words = 4
const part_size = part_words * 8
const max_parts = max_words / part_words

type Rows = [[u64; max_rows * part_words]; max_parts]

// What each stage leaves for the next.
type Stages {
  rows: Rows = [[0; max_rows * part_words]; max_parts],
  words: [[u64; max_rows]; max_words] = [[0; max_rows]; max_words],
  shifts: [u64; max_rows] = [0; max_rows],
  page_digits: [u8; max_rows * max_page_digits] = [0; max_rows * max_page_digits],
}

// The lists are scratch space, and are longer than what has been read into them.
pub type Decoder {
  stages: Stages = Stages {},
  pub readonly offsets: List<u16> = [],
  pub readonly frames: List<Frame> = [],
}

pub fn Decoder.new(expected_pages: Size) -> Decoder {
  var decoder = Decoder {}
  decoder.offsets.reserve(expected_pages)
  decoder.frames.reserve(expected_pages)
  decoder
}

// Reads the lines in `text[start..end]` for as long as they fit the layout and their addresses go
// up, and stores their pages from index `first` on. Returns how many, and where the next line
// begins.
pub fn Decoder.read(
  edit self,
  layout: Layout,
  text: [u8],
  start: Size,
  end: Size,
  first: Size,
) -> (Size, Size) {
  limit = min(end, text.size - margin)
  var at = start, count = first
  while margin <= at < limit {
    @offsets.grow_to(count + max_rows, 0)
    @frames.grow_to(count + max_rows, 0)
    (window, decoded) = if layout.max_size() <= part_size {
      @read_window<1>(layout, text, at, limit, count)
    } else {
      @read_window<max_parts>(layout, text, at, limit, count)
    }

    previous = max(count - 1, first)
    accepted = previous + count_rising(@offsets[previous..count + decoded]) - count
    count += accepted
    if accepted < window.row_count or accepted == 0 {
      at = skip_lines(text, at, accepted)
      break
    }

    at = 1 + (text[..window.end].find_last('\n') else panic("each row ends at an LF"))
  }

  (count - first, at)
}

// The text up to `end`, which has the ends of this many lines.
data Window { end: Size, row_count: Size }

// Also returns how many of the window's first lines fit, whose pages it stores from `first` on.
fn Decoder.read_window<parts>(
  edit self,
  layout: Layout,
  text: [u8],
  start: Size,
  end: Size,
  first: Size,
) -> (Window, Size) {
  window = copy_rows<parts>(text, start, end, edit @stages.rows)
  count = window.row_count
  (window, @stages.decode<parts>(layout, count, edit @offsets[first..], edit @frames[first..]))
}

simd fn copy_rows<parts>(text: [u8], start: Size, end: Size, edit rows: Rows) -> Window {
  require margin <= start, end + margin <= text.size

  var at = start, count: Size = 0, ends: u64 = 0
  while at < end and count < rows_at_once {
    around = text[at - block_size..at + block_size]
    ends = line_ends(around[block_size..])

    // A block has two or three lines, and copying one too many is cheaper than a branch.
    var left = ends
    for row in 0..3 { copy_row<parts>(around, edit left, edit rows, count + row) }
    if left != 0 {
      for row in 3..ends.count_ones() { copy_row<parts>(around, edit left, edit rows, count + row) }
    }

    count += ends.count_ones()
    at += block_size
  }

  if at <= end { return Window { end: at, row_count: count } }
  Window { end, row_count: count - (ends >> (end + block_size - at)).count_ones() }
}

// Copies the bytes before the first of the ends, and removes that.
inline fn copy_row<parts>(around: [u8], edit ends: u64, edit rows: Rows, row: Size) {
  for part in 0..parts {
    bytes = around[block_size - (part + 1) * part_size + masks.first_set_bit(ends)..]
    var words = [u64(0); part_words]
    for word in 0..part_words { words[word] = bytes.load_le64(word * 8) }
    for word in 0..part_words { rows[part][row * part_words + word] = words[word] }
  }

  ends = masks.clear_first_set_bit(ends)
}

inline fn line_ends(text: [u8]) -> u64 {
  block = text[..block_size]
  masks.bitmask_x64(at => block[at] == '\n')
}

// Returns how many of the first rows fit the layout, and gives the offset and frame of each.
simd fn Stages.decode<parts>(
  edit self,
  layout: Layout,
  count: Size,
  edit offsets: [u16],
  edit frames: [Frame],
) -> Size {
  require count <= max_rows, offsets.size >= max_rows, frames.size >= max_rows

  groups = count.ceil_div(lanes)
  for group in 0..groups { @transpose<parts>(group * lanes) }
  for group in 0..groups { @decode_frames(layout, group * lanes, edit frames) }
  for group in 0..groups { @decode_heads<parts>(layout, group * lanes, edit frames) }
  for group in 0..count.ceil_div(16) {
    misfits = @decode_offsets(group * 16, edit offsets)
    if misfits != 0 { return min(group * 16 + misfits.trailing_zeros(), count) }
  }

  count
}

// Puts each row's words in the order and the form of a pattern's.
inline fn Stages.transpose<parts>(edit self, first: Size) {
  for part in 0..parts {
    var flat = [u64(0); lanes * part_words], column = [u64(0); lanes]
    for at in 0..lanes * part_words { flat[at] = @rows[part][first * part_words + at] }
    for word in 0..part_words {
      for k in 0..lanes {
        column[k] = flat[k * part_words + part_words - 1 - word].swap_bytes()
      }

      for k in 0..lanes { @words[part * part_words + word][first + k] = column[k] }
    }
  }
}

// A frame's digits end at the tail, and go back as far as the first byte that isn't one. Its shift
// is how many bits they reach into the second word, and is 64 or more if the line doesn't fit.
inline fn Stages.decode_frames(edit self, layout: Layout, first: Size, edit frames: [Frame]) {
  var bytes = [u8(0); lanes * 8], frame = [u64(0); lanes], shift = [u64(0); lanes]
  for k in 0..lanes {
    frame[k] = shift_pair(@words[1][first + k], @words[0][first + k], layout.frame_shift)
  }

  for k in 0..lanes { bytes.store_le64(k * 8, frame[k]) }
  for at in 0..lanes * 8 { bytes[at] = digit_value(bytes[at]) }
  for k in 0..lanes { frame[k] = bytes.load_le64(k * 8) }
  for k in 0..lanes {
    stops = (frame[k] & not_digits) | (u64(not_digit) << (max_frame_digits * 8))
    digits = ((stops -% 1) & ~stops) >> 7
    frame[k] = join_digits(frame[k] & digits)
    shift[k] = u64(digits.count_ones()) +% u64.wrap(layout.frame_shift - 64)
    if layout.tail.differences(0, @words[0][first + k]) != 0 { shift[k] = 64 }
  }

  for k in 0..lanes { frames[first + k] = u32.wrap(frame[k]) % swap_flag }
  for k in 0..lanes { @shifts[first + k] = shift[k] }
}

// Finds each line's store and its page's digits. A line that doesn't fit gets no digits.
inline fn Stages.decode_heads<parts>(edit self, layout: Layout, first: Size, edit frames: [Frame]) {
  var head = [[u64(0); lanes]; max_words], not_ram = [u64(0); lanes], not_swap = [u64(0); lanes]
  for word in 0..parts * part_words - 1 {
    for k in 0..lanes {
      shift = Int(@shifts[first + k] & 63)
      above = if word + 2 < parts * part_words { @words[word + 2][first + k] } else { 0 }
      head[word][k] = (@words[word + 1][first + k] >> shift) | ((above <<% 1) <<% (shift ^ 63))
      not_ram[k] |= layout.ram_head.differences(word, head[word][k])
      not_swap[k] |= layout.swap_head.differences(word, head[word][k])
    }
  }

  var digits = [u64(0); lanes], store = [u64(0); lanes]
  for k in 0..lanes {
    written = shift_pair(head[1][k], head[0][k], layout.page_shift) & layout.page_mask
    fits = min(not_ram[k], not_swap[k]) | (@shifts[first + k] & ~u64(63)) == 0
    digits[k] = if fits { written | (leading_zeros & ~layout.page_mask) } else { 0 }
    store[k] = if not_swap[k] == 0 { u64(swap_flag) } else { 0 }
  }

  for k in 0..lanes {
    @page_digits.store_le32((first + k) * max_page_digits, u32.wrap(digits[k]))
  }

  for k in 0..lanes { frames[first + k] |= u32.wrap(store[k]) & swap_flag }
}

// Decodes sixteen pages' digits, and returns a bit for each line that doesn't fit.
inline fn Stages.decode_offsets(self, first: Size, edit offsets: [u16]) -> u16 {
  var bytes = [u8(0); 64], digits = [u32(0); 16]
  for at in 0..64 {
    bytes[at] = digit_value(@page_digits[first * max_page_digits + at])
  }

  for k in 0..16 { digits[k] = bytes.load_le32(k * max_page_digits) }
  for k in 0..16 {
    pairs = (digits[k] | (digits[k] >> 4)) & 0x00ff_00ff
    offsets[first + k] = u16.wrap(pairs | (pairs >> 8))
  }

  masks.bitmask_x16(k => digits[k] & u32.wrap(not_digits) != 0)
}

// Shifts a pair of words right by at least a bit, and returns the lower.
inline fn shift_pair(high: u64, low: u64, shift: PairShift) -> u64 {
  keeps_low = if shift < 64 { u64.max_value() } else { 0 }
  lowest = (low & keeps_low) | (high & ~keeps_low)
  (lowest >> (shift & 63)) | ((high <<% (-shift & 63)) & keeps_low)
}

const not_digit: u8 = 0x80
const not_digits: u64 = 0x8080_8080_8080_8080
const leading_zeros: u64 = 0x3030_3030

// The value of each byte from '0' on, as a hexadecimal digit.
const digit_table = make_digit_table()

fn make_digit_table() -> [u8; 64] {
  var values = [not_digit; 64]
  for offset in 0..64 {
    if u8('0' + offset).to_digit(16) is some(value) { values[offset] = u8(value) }
  }

  values
}

// A byte that's outside the table gets its last entry, which is `not_digit`.
inline fn digit_value(byte: u8) -> u8 { digit_table[min(byte -% '0', 63)] }

// Takes a digit's value from each byte. The number is in the low 32 bits.
inline fn join_digits(digits: u64) -> u64 {
  pairs = (digits | (digits >> 4)) & 0x00ff_00ff_00ff_00ff
  fours = (pairs | (pairs >> 8)) & 0x0000_ffff_0000_ffff
  fours | (fours >> 16)
}

// Returns how many of the first offsets are each above the one before.
simd fn count_rising(offsets: [u16]) -> Size {
  for at in 1..offsets.size {
    if offsets[at] <= offsets[at - 1] { return at }
  }

  offsets.size
}

simd fn skip_lines(text: [u8], start: Size, count: Size) -> Size {
  if count == 0 { return start }

  var at = start, left = count
  while line_ends(text[at..]).count_ones() < left {
    left -= line_ends(text[at..]).count_ones()
    at += block_size
  }

  var ends = line_ends(text[at..])
  for _ in 1..left { ends = masks.clear_first_set_bit(ends) }
  at + masks.first_set_bit(ends) + 1
}
