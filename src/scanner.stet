// Finds the statements in a capture's text, with the decoder where it can and else with the parser.
import ./capture { Virtual, min_page_bits }
import ./decoder { Decoder }
import ./layout { Layout }
import ./pages { Pages, base_of, has_frame }
import ./parser { Passage, Statement, parse_line }
import ./zones { Block, max_block_size }

// None of these changes an answer. Tests make them small.
pub data Tuning {
  chunk_size: Size = 256 * 1024,  // stays in a core's own cache while it's scanned
  chunks_per_job: Size = 6,       // has about as many pages as a block can
  min_pages: Size = 8,            // fewer lines than this are cheaper as a mapping each
}

// What a command has to know about each single page, apart from its frame.
pub type Detail = process | region | address

// A block's tags are bytes.
const max_stretches = 256

// Makes one passage of consecutive chunks.
pub type Scanner {
  detail: Detail,
  min_pages: Size,
  passage: Passage = Passage {},
  decoder: Decoder = Decoder(),
  is_aligned: Bool = false,

  // The indexes of the statements whose pages aren't in a block yet, and how many pages that is.
  unsorted: List<Size> = [],
  unsorted_pages: Size = 0,
}

pub fn Scanner.new(detail: Detail, tuning: Tuning) -> Scanner {
  Scanner { detail, min_pages: tuning.min_pages }
}

// The chunk is the whole lines in `text[start..end]`. Its pages have to fit in a block.
pub fn Scanner.add_chunk(edit self, text: [u8], start: Size, end: Size) {
  var at = start, next_try = 0, misses = 0
  while at < end {
    (line, rest) = text[at..end].cut('\n')
    statement = parse_line(if rest is none { line } else { line.strip_suffix("\r") else line })
    if @passage.line_count >= next_try and single_page(statement) is some(virtual) {
      if Layout.learn(line, edit @is_aligned) is some(layout) {
        (found, after) = @decoder.read(layout, base_of(virtual), text, at, end)
        if found.frames.size >= @min_pages {
          @add_pages(found)
          (at, misses) = (after, 0)
          continue
        }
      }

      // A try costs as much as several lines, so they get rarer for as long as they fail.
      misses += 1
      next_try = @passage.line_count + misses * misses / 16
    }

    if statement is some(:process(_, _) | :end) { @add_block() }
    @passage.add(statement)
    at += line.size + 1
  }
}

pub fn Scanner.finish(edit self) -> Passage {
  @add_block()
  replace(edit @passage, Passage {})
}

// Returns its virtual address, if the statement maps one page that a stretch could hold.
fn single_page(statement: Statement?) -> Virtual? {
  some(:mapping(virtual, _, address, page_bits, count)) = statement else return none
  if page_bits == min_page_bits and count == 1 and has_frame(address) {
    Virtual.of(virtual)
  } else {
    none
  }
}

fn Scanner.add_pages(edit self, take found: Pages) {
  if @detail is not :address {
    is_full =
      @unsorted.size == max_stretches or @unsorted_pages + found.frames.size > max_block_size
    if is_full { @add_block() }
    @unsorted.push(@passage.statements.size)
    @unsorted_pages += found.frames.size
  }

  @passage.add(:pages(found))
}

fn Scanner.add_block(edit self) {
  if @unsorted.is_empty() { return }

  lists = @unsorted.map(index => {
    :pages(found) = @passage.statements[index].1 else panic("only pages are left unsorted")
    found.frames[..]
  })

  block = Block.of(lists, @detail is :region and lists.size > 1, (stretch, _) => u8(stretch))
  @passage.add(:block(block, @unsorted.size))
  (@unsorted, @unsorted_pages) = ([], 0)
}
