// Finds the statements in a capture's text, with the decoder where it can and else with the parser.
import ./decoder { Decoder }
import ./layout { Layout }
import ./pages { Frame, Pages, address_of_frame, base_of, has_frame, store_of_frame }
import ./parser { Passage, Statement, parse_line }
import ./units { Virtual, are_aligned, min_page_bits }
import ./zones { Block, max_block_size }

// None of these changes an answer. Tests make them small.
pub data Tuning {
  chunk_size: Size = 256 * 1024,  // stays in a core's own cache while it's scanned
  chunks_per_job: Size = 6,       // has about as many pages as a block can
  min_pages: Size = 8,            // fewer lines than this are cheaper as a mapping each
}

// What a command has to know about each single page, apart from its frame.
pub type Detail = process | region | address

// A block's tags are bytes.
const max_stretches = 256

// The decoder reads no line that's shorter than this.
const min_line_size = "ram 1000 10000 4K\n".size

// Makes one passage of consecutive chunks.
pub type Scanner {
  detail: Detail,
  min_pages: Size,
  passage: Passage = Passage {},
  decoder: Decoder = Decoder(max_block_size),
  is_aligned: Bool = false,

  // Where each stretch that isn't in a block yet ends, in the decoder's lists.
  unsorted: List<Size> = [],
}

pub fn Scanner.new(detail: Detail, tuning: Tuning) -> Scanner {
  Scanner { detail, min_pages: tuning.min_pages }
}

// The chunk is the whole lines in `text[start..end]`. Its pages have to fit in a block.
pub fn Scanner.add_chunk(edit self, text: [u8], start: Size, end: Size) {
  var at = start, next_try = 0, misses = 0
  while at < end {
    (line, rest) = text[at..end].cut('\n')
    statement = parse_line(if rest is none { line } else { line.strip_suffix("\r") else line })
    if @passage.line_count >= next_try and single_page(statement) is some(virtual) {
      if Layout.learn(line, edit @is_aligned) is some(layout) {
        @make_room(end - at)
        (count, after) = @decoder.read(layout, text, at, end, @unsorted_pages())
        if count >= @min_pages {
          @check_ends(text[at..after], base_of(virtual), count)
          @add_pages(base_of(virtual), count)
          (at, misses) = (after, 0)
          continue
        }
      }

      // A try costs as much as several lines, so they get rarer for as long as they fail.
      misses += 1
      next_try = @passage.line_count + misses * misses / 16
    }

    if statement is some(:process(_, _) | :end) { @add_block() }
    @passage.add(statement)
    at += line.size + 1
  }
}

pub fn Scanner.finish(edit self) -> Passage {
  @add_block()
  replace(edit @passage, Passage {})
}

// Returns its virtual address, if the statement maps one page that a stretch could hold.
fn single_page(statement: Statement?) -> Virtual? {
  some(:mapping(virtual, _, address, page_bits, count)) = statement else return none

  // The builder never sees a decoded line's last three digits, so it couldn't refuse this one.
  if not are_aligned(virtual, address, min_page_bits) { return none }
  if page_bits == min_page_bits and count == 1 and has_frame(address) {
    Virtual.of(virtual)
  } else {
    none
  }
}

// The decoder isn't proved, so the parser reads the first and the last of its lines again.
fn Scanner.check_ends(self, lines: [u8], base: Virtual, count: Size) {
  (earlier, last) = lines[..lines.size - 1].cut_last('\n')
  @check_line(lines.cut('\n').0, base, @unsorted_pages())
  @check_line(last else earlier, base, @unsorted_pages() + count - 1)
}

fn Scanner.check_line(self, line: [u8], base: Virtual, index: Size) {
  frame = @decoder.frames[index]
  virtual = base + (Int(@decoder.offsets[index]) << min_page_bits)
  decoded: Statement =
    :mapping(virtual, store_of_frame(frame), address_of_frame(frame), min_page_bits, 1)
  if parse_line(line.strip_suffix("\r") else line) != decoded {
    panic("the decoder should read a line as the parser does")
  }
}

// Adds the pages that were just decoded.
fn Scanner.add_pages(edit self, base: Virtual, count: Size) {
  (first, end) = (@unsorted_pages(), @unsorted_pages() + count)
  var found = Pages { base, offsets: @decoder.offsets[first..end] }
  if @detail is :address { found.frames = @decoder.frames[first..end] } else { @unsorted.push(end) }
  @passage.add(:pages(found))
}

fn Scanner.unsorted_pages(self) -> Size { @unsorted.last() else 0 }

// Ends the block, unless it has room for any stretch that this much text could have.
fn Scanner.make_room(edit self, text_size: Size) {
  most_pages = @unsorted_pages() + text_size / min_line_size
  if @unsorted.size == max_stretches or most_pages > max_block_size { @add_block() }
}

fn Scanner.add_block(edit self) {
  if @unsorted.is_empty() { return }

  var lists = List<[Frame]>(), first = 0
  for end in @unsorted.take() {
    lists.push(@decoder.frames[first..end])
    first = end
  }

  block = Block.of(lists, @detail is :region and lists.size > 1, (stretch, _) => u8(stretch))
  @passage.add(:block(block, lists.size))
}
