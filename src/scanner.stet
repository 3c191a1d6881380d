// Finds the statements in a chunk of a capture's text.
import ./parser { Passage }

// The chunk is the whole lines in `text[start..end]`.
pub data Chunk { text: List<u8>, start: Size, end: Size }

pub fn scan(chunk: Chunk) -> Passage {
  var passage = Passage {}, at = chunk.start
  while at < chunk.end {
    (line, rest) = chunk.text[at..chunk.end].cut('\n')
    passage.add_line(if rest is none { line } else { line.strip_suffix("\r") else line })
    at += line.size + 1
  }

  passage
}
