// Finds the statements in a chunk of a capture's text.
import ./capture { min_page_bits, virtual_limit }
import ./decoder { Decoder }
import ./layout { Layout }
import ./pages { base_of, has_frame }
import ./parser { Passage, parse_line }
import ./zones { Block }

// The chunk is the whole lines in `text[start..end]`.
pub data Chunk { text: List<u8>, start: Size, end: Size }

// Neither of these changes an answer. Tests make them small. A chunk's pages have to fit in a
// block.
pub data Tuning {
  chunk_size: Size = 512 * 1024,  // stays in a core's own cache while it's scanned
  min_pages: Size = 8,            // fewer lines than this are cheaper as a mapping each
}

// What a command has to know about each single page, apart from its frame.
pub type Detail = process | region | address

// A block's tags are bytes.
const max_stretches = 256

pub fn scan(chunk: Chunk, detail: Detail, tuning: Tuning) -> Passage {
  var unsorted = List<Size>()
  var passage = Passage {}, at = chunk.start
  var decoder = Decoder(), is_aligned = false, next_try = 0, misses = 0
  while at < chunk.end {
    (line, rest) = chunk.text[at..chunk.end].cut('\n')
    statement = parse_line(if rest is none { line } else { line.strip_suffix("\r") else line })
    if passage.line_count >= next_try
        and statement is some(:mapping(virtual, _, address, capture.min_page_bits, 1))
        and virtual < virtual_limit
        and has_frame(address) {
      if Layout.learn(line, edit is_aligned) is some(layout) {
        (found, end) = decoder.read(layout, base_of(virtual), chunk.text, at, chunk.end)
        if found.frames.size >= tuning.min_pages {
          if detail is not :address { unsorted.push(passage.statements.size) }
          passage.add(:pages(found))
          if unsorted.size == max_stretches { add_block(edit passage, unsorted.take(), detail) }
          (at, misses) = (end, 0)
          continue
        }
      }

      // A try costs as much as several lines, so they get rarer for as long as they fail.
      misses += 1
      next_try = passage.line_count + misses * misses / 16
    }

    if statement is some(:process(_, _) | :end) { add_block(edit passage, unsorted.take(), detail) }
    passage.add(statement)
    at += line.size + 1
  }

  add_block(edit passage, unsorted, detail)
  passage
}

// Sorts the pages of the statements at these indexes.
fn add_block(edit passage: Passage, indexes: [Size], detail: Detail) {
  if indexes.is_empty() { return }

  lists = indexes.map(index => {
    :pages(found) = passage.statements[index].1 else panic("only pages are left unsorted")
    found.frames[..]
  })

  block = Block.of(lists, detail is :region and lists.size > 1, (stretch, _) => u8(stretch))
  passage.add(:block(block, indexes.size))
}
