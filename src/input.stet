// Reads a capture on all cores, a chunk at a time, so that its text is never all in memory.
import cores
import io
import ./capture { Capture }
import ./decoder { margin }
import ./pairing { Paired, Pairer }
import ./parser { BadCapture, Parser }
import ./scanner { Chunk, Detail, Tuning, scan }

// How much of a file to read on each side of a chunk, which is usually enough to end its last line.
const overlap = 4 * margin

const byte_order_mark = "\u{feff}"

// How many chunks of each of two captures to read before pairing the processes that are complete.
const chunks_per_turn = 64

// What went wrong, and the name that the command line has for the capture.
pub type LoadError = bad_capture(name: Text, BadCapture) | unreadable(io.Error)

// A path of none stands for standard input.
pub data Named { name: Text, path: Path? }

pub fn load(named: Named, detail: Detail, tuning: Tuning = Tuning {}) -> Capture {
  var input = Input(named, detail, tuning)
  input.read_rest()
  input.parser.builder.finish()
}

// Reads two files in turns, so that only a few processes are ever waiting to be paired. It still
// fails as if it had read all of the first before opening the second.
pub fn load_pair(before: Named, after: Named, tuning: Tuning = Tuning {}) -> Paired {
  var earlier = Input(before, :address, tuning), pairer = Pairer()

  // One program may be writing both, so never wait for the second until the first has been read.
  if earlier.source is :stream(_) { earlier.read_rest() }
  var later = Input(after, :address, tuning) catch e { fail earlier.first_failure(e) }
  if later.source is :stream(_) { earlier.read_rest() }

  while earlier.source is not :finished or later.source is not :finished {
    earlier.read(chunks_per_turn)
    later.read(chunks_per_turn) catch e { fail earlier.first_failure(e) }
    pairer.catch_up(edit earlier.parser.builder, edit later.parser.builder)
  }

  pairer.finish(earlier.parser.builder, later.parser.builder)
}

// A capture that's being read.
type Input { name: Text, source: Source, detail: Detail, tuning: Tuning, parser: Parser }

fn Input.new(named: Named, detail: Detail, tuning: Tuning) -> Input {
  source = open(named.path) catch e { fail LoadError.unreadable(e) }
  Input { name: named.name, source, detail, tuning, parser: Parser() }
}

fn Input.read_rest(edit self) { @read(Size.largest()) }

// Returns a later capture's failure, unless this one has a failure of its own.
fn Input.first_failure(edit self, take later: LoadError) -> LoadError {
  @read_rest() catch e { return e }
  later
}

// Reads some more of a file, or all of a stream.
fn Input.read(edit self, max_chunks: Size) {
  parser = replace(edit @parser, Parser())
  {
    @parser = match replace(edit @source, :finished) {
      :file(file, size, start) => {
        starts = List.filled_by(
          min((size - start).ceil_div(@tuning.chunk_size), max_chunks),
          number => start + number * @tuning.chunk_size,
        )

        end = start + starts.size * @tuning.chunk_size
        further = read_file(parser, file, size, starts, @detail, @tuning)
        if end < size { @source = :file(file, size, end) }
        further
      }
      :stream(reader) => read_stream(parser, reader, @detail, @tuning)
      :finished => parser
    }

    if @source is :finished { @parser.check_ended() }
  } catch e {
    fail match e {
      BadCapture(bad) => LoadError.bad_capture(@name, bad)
      io.Error(error) => LoadError.unreadable(error)
    }
  }
}

// Only a file can be read out of order.
type Source = file(io.File, size: Size, position: Size) | stream(io.Reader) | finished

fn open(path: Path?) -> Source {
  file = match path {
    some(named) => io.open(named)
    none => io.open_stdin() else return :stream(io.stdin())
  }

  // The files in /proc and /sys have more or less in them than their sizes say, but those are
  // small.
  stat = file.stat()
  if stat.kind is :file and stat.size > 1 << 16 {
    :file(file, stat.size, 0)
  } else {
    :stream(file.into_reader())
  }
}

fn read_file(
  take parser: Parser,
  file: io.File,
  size: Size,
  starts: [Int],
  detail: Detail,
  tuning: Tuning,
) -> Parser {
  cores.fold(
    starts,
    :in_order,
    parser,
    start => scan(
      read_chunk(file, size, start, min(start + tuning.chunk_size, size)),
      detail,
      tuning,
    ),
    (edit so_far, take passage) => so_far.add(passage),
  )
}

// Returns the lines of the file that begin in `start..end`.
fn read_chunk(file: io.File, file_size: Size, start: Size, end: Size) -> Chunk {
  offset = max(start - overlap, 0)
  var extra = overlap
  loop {
    limit = min(end + extra, file_size)
    text = file.read_exact(offset, limit - offset) else fail file.error(:busy)
    first = if start == 0 { first_line_start(text) } else { next_line_start(text, start - offset) }
    if first >= end - offset and start > 0 { return Chunk { text: [], start: 0, end: 0 } }

    last = next_line_start(text, end - offset)
    if last < text.size or limit == file_size { return Chunk { text, start: first, end: last } }
    extra *= 2
  }
}

fn first_line_start(text: [u8]) -> Size {
  if text.starts_with(byte_order_mark) { byte_order_mark.size } else { 0 }
}

// Returns the first place from `at` on where a line begins, or else the end of the text.
fn next_line_start(text: [u8], at: Size) -> Size {
  at + (text[at - 1..].find('\n') else return text.size)
}

fn read_stream(
  take parser: Parser,
  take reader: io.Reader,
  detail: Detail,
  tuning: Tuning,
) -> Parser {
  // A small capture is read in less time than the other cores take to start.
  first = next_chunk(edit reader, tuning.chunk_size) else return parser
  parser.add(scan(first, detail, tuning))
  if reader.fill(1) == 0 { return parser }

  (further, _) = cores.fold_stream(
    reader,
    (edit source) => next_chunk(edit source, tuning.chunk_size),
    :in_order,
    parser,
    (take chunk) => scan(chunk, detail, tuning),
    (edit so_far, take passage) => so_far.add(passage),
  )

  further
}

// Takes `chunk_size` bytes and the rest of the line that they end in, and gives them margins.
fn next_chunk(edit reader: io.Reader, chunk_size: Size) -> Chunk? {
  if reader.fill(1) == 0 { return none }

  is_first = reader.position() == 0
  var text = List.filled(margin, u8('\n'))
  text.reserve(min(chunk_size, reader.position()) + overlap)
  while reader.fill(1) > 0 {
    ready = reader.buffered()
    size = next_line_start(ready, (margin + chunk_size - text.size).clamp(1, ready.size))
    text.extend(ready[..size])
    reader.skip(size)
    if text.size >= margin + chunk_size and text.ends_with("\n") { break }
  }

  start = margin + (if is_first { first_line_start(text[margin..]) } else { 0 })
  text.grow_by(margin, '\n')
  Chunk { start, end: text.size - margin, text }
}
