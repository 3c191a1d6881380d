// Finds the statements in a chunk of a capture's text.
import ./capture { min_page_bits, virtual_limit }
import ./decoder { Decoder }
import ./layout { Layout }
import ./pages { base_of, has_frame }
import ./parser { Passage, parse_line }

// The chunk is the whole lines in `text[start..end]`.
pub data Chunk { text: List<u8>, start: Size, end: Size }

// None of these changes an answer. Tests make them small.
pub data Tuning {
  chunk_size: Size = 512 * 1024,  // stays in a core's own cache while it's scanned
  min_pages: Size = 8,            // fewer lines than this are cheaper as a mapping each
}

pub fn scan(chunk: Chunk, tuning: Tuning) -> Passage {
  var passage = Passage {}, at = chunk.start
  var decoder = Decoder(), is_aligned = false, next_try = 0, misses = 0
  while at < chunk.end {
    (line, rest) = chunk.text[at..chunk.end].cut('\n')
    statement = parse_line(if rest is none { line } else { line.strip_suffix("\r") else line })
    if passage.line_count >= next_try
        and statement is some(:mapping(virtual, _, address, capture.min_page_bits, 1))
        and virtual < virtual_limit
        and has_frame(address) {
      if Layout.learn(line, edit is_aligned) is some(layout) {
        (found, end) = decoder.read(layout, base_of(virtual), chunk.text, at, chunk.end)
        if found.frames.size >= tuning.min_pages {
          passage.add(:pages(found))
          (at, misses) = (end, 0)
          continue
        }
      }

      // A try costs as much as several lines, so they get rarer for as long as they fail.
      misses += 1
      next_try = passage.line_count + misses * misses / 16
    }

    passage.add(statement)
    at += line.size + 1
  }

  passage
}
