// Reads a capture on all cores, a chunk at a time, so that its text is never all in memory.
import cores
import io
import ./capture { Builder }
import ./decoder { margin }
import ./parser { Parser }
import ./scanner { Chunk, Detail, Tuning, scan }

// How much of a file to read on each side of a chunk, which is usually enough to end its last line.
const overlap = 4 * margin

const byte_order_mark = "\u{feff}"

pub fn load(path: Path?, detail: Detail, tuning: Tuning = Tuning {}) -> Builder {
  parser = match take open(path) {
    :file(file, size) => read_file(file, size, detail, tuning)
    :stream(reader) => read_stream(reader, detail, tuning)
  }

  parser.check_ended()
  parser.builder
}

// Only a file can be read out of order.
type Source = file(io.File, size: Size) | stream(io.Reader)

fn open(path: Path?) -> Source {
  file = match path {
    some(named) => io.open(named)
    none => io.open_stdin() else return :stream(io.stdin())
  }

  // The files in /proc and /sys have more or less in them than their sizes say, but those are
  // small.
  stat = file.stat()
  if stat.kind is :file and stat.size > 1 << 16 {
    :file(file, stat.size)
  } else {
    :stream(file.into_reader())
  }
}

fn read_file(file: io.File, size: Size, detail: Detail, tuning: Tuning) -> Parser {
  chunk_size = tuning.chunk_size
  cores.fold(
    List.filled_by(size.ceil_div(chunk_size), number => number * chunk_size),
    :in_order,
    Parser(),
    start => scan(read_chunk(file, size, start, min(start + chunk_size, size)), detail, tuning),
    (edit parser, take passage) => parser.add(passage),
  )
}

// Returns the lines of the file that begin in `start..end`.
fn read_chunk(file: io.File, file_size: Size, start: Size, end: Size) -> Chunk {
  offset = max(start - overlap, 0)
  var extra = overlap
  loop {
    limit = min(end + extra, file_size)
    text = file.read_exact(offset, limit - offset) else fail file.error(:busy)
    first = if start == 0 { first_line_start(text) } else { next_line_start(text, start - offset) }
    if first >= end - offset and start > 0 { return Chunk { text: [], start: 0, end: 0 } }

    last = next_line_start(text, end - offset)
    if last < text.size or limit == file_size { return Chunk { text, start: first, end: last } }
    extra *= 2
  }
}

fn first_line_start(text: [u8]) -> Size {
  if text.starts_with(byte_order_mark) { byte_order_mark.size } else { 0 }
}

// Returns the first place from `at` on where a line begins, or else the end of the text.
fn next_line_start(text: [u8], at: Size) -> Size {
  at + (text[at - 1..].find('\n') else return text.size)
}

fn read_stream(take reader: io.Reader, detail: Detail, tuning: Tuning) -> Parser {
  (parser, _) = cores.fold_stream(
    reader,
    (edit source) => next_chunk(edit source, tuning.chunk_size),
    :in_order,
    Parser(),
    (take chunk) => scan(chunk, detail, tuning),
    (edit so_far, take passage) => so_far.add(passage),
  )

  parser
}

// Takes `chunk_size` bytes and the rest of the line that they end in, and gives them margins.
fn next_chunk(edit reader: io.Reader, chunk_size: Size) -> Chunk? {
  if reader.fill(1) == 0 { return none }

  is_first = reader.position() == 0
  var text = List.filled(margin, u8('\n'))
  text.reserve(min(chunk_size, reader.position()) + overlap)
  while reader.fill(1) > 0 {
    ready = reader.buffered()
    size = next_line_start(ready, (margin + chunk_size - text.size).clamp(1, ready.size))
    text.extend(ready[..size])
    reader.skip(size)
    if text.size >= margin + chunk_size and text.ends_with("\n") { break }
  }

  start = margin + (if is_first { first_line_start(text[margin..]) } else { 0 })
  text.grow_by(margin, '\n')
  Chunk { start, end: text.size - margin, text }
}
