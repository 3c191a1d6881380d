// Describes how a capture writes a line that maps one 4K page.
//
// A program wrote the capture, so such a line is nearly always like the one before it, apart from
// its keyword and a few digits. A layout is learned from a line that the parser has accepted, and
// fits just the lines that have the same bytes everywhere else:
//
//     LF swap 0x700 1f2a 000 0x 3b2c1 000 4K
//     '----------head---------' frame  tail
//                   page
//
// So a line that fits is valid, and every other line is left to the parser.

// An address is a page's number, and then three zeros.
const page_zeros = 3
pub const max_frame_digits = 7
pub const max_page_digits = 4

// The longest line that has a layout fits in this many words, with the LF before it.
pub const max_words = 8

const blanks = ascii_set(" \t")

// Text as one big-endian number, with its lowest word first. Bytes outside the masks may differ.
pub type Pattern {
  words: [u64; max_words] = [0; max_words],
  masks: [u64; max_words] = [0; max_words],
  pub readonly size: Size = 0,
}

fn Pattern.prepend(edit self, text: [u8]) {
  for byte in reverse text {
    @words[@size / 8] |= u64(byte) << (@size % 8 * 8)
    @masks[@size / 8] |= u64(0xff) << (@size % 8 * 8)
    @size += 1
  }
}

// Returns 0 if `text` matches this word of the pattern.
pub inline fn Pattern.differences(self, word: Size, text: u64) -> u64 {
  (text ^ @words[word]) & @masks[word]
}

// A position in a pair of words.
pub type PairShift = Int where 0 <= it < 128

pub data Layout {
  ram_head: Pattern,
  swap_head: Pattern,
  tail: Pattern,
  frame_shift: PairShift,  // how many bits of the line come after the frame's digits
  page_shift: PairShift,   // how many bits of the head come after the page's digits
  page_mask: u64,
}

// `line` is a valid mapping of one 4K page, without its LF, and its frame's number fits in
// `max_frame_digits`. `is_aligned` says whether "ram" is padded to be as long as "swap".
pub fn Layout.learn(line: [u8], edit is_aligned: Bool) -> Layout? {
  indent = line[..line.skip(0, blanks)]
  is_swap = line[indent.size] == 's'
  if not is_swap { is_aligned = line[indent.size..].starts_with("ram  ") }
  keyword_end = indent.size + (if is_swap or is_aligned { "swap".size } else { "ram".size })

  (page_start, page_end) = try find_digits(line, keyword_end, max_page_digits)
  (frame_start, frame_end) = try find_digits(line, page_end + page_zeros, max_frame_digits)

  // The tail has to fit in a word, and the page's digits in the last two words of the head.
  if line.size - frame_end > 8 or frame_start - page_start > 16 { return none }
  if line.size > (max_words - 1) * 8 { return none }

  var middle = Pattern {}, tail = Pattern {}
  tail.prepend(line[frame_end..])
  middle.prepend(line[page_end..frame_start])
  middle.size += page_end - page_start
  middle.prepend(line[keyword_end..page_start])
  Layout {
    ram_head: head_of(indent, if is_aligned { "ram " } else { "ram" }, middle),
    swap_head: head_of(indent, "swap", middle),
    tail,
    frame_shift: tail.size * 8,
    page_shift: (frame_start - page_end) * 8,
    page_mask: (u64(1) << ((page_end - page_start) * 8)) - 1,
  }
}

// Returns the size of the longest line that fits, with the LF before it.
pub fn Layout.max_size(self) -> Int { @swap_head.size + max_frame_digits + @tail.size }

// Finds the last few digits of the page's number, in the next address from `at` on.
fn find_digits(line: [u8], at: Size, max_digits: Size) -> (Size, Size)? {
  var start = line.skip(at, blanks)
  if line[start..].starts_with("0x") { start += 2 }
  end = start + line[start..].find_in_or_end(blanks) - page_zeros
  if end > start { (max(start, end - max_digits), end) } else { none }
}

fn head_of(indent: [u8], keyword: [u8], take middle: Pattern) -> Pattern {
  middle.prepend(keyword)
  middle.prepend(indent)
  middle.prepend("\n")
  middle
}
