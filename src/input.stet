// Reads a capture on all cores, a chunk at a time, so that its text is never all in memory.
import cores
import io
import ./capture { Capture }
import ./decoder { margin }
import ./pairing { Paired, Pairer }
import ./parser { BadCapture, Parser, Passage }
import ./scanner { Detail, Scanner, Tuning }

// How much of a file to read on each side of a chunk, which is usually enough to end its last line.
const overlap = 4 * margin

const byte_order_mark = "\u{feff}"

// How many jobs of each of two captures to read before pairing the processes that are complete.
const jobs_per_turn = 24

// What went wrong, and the name that the command line has for the capture.
pub type LoadError = bad_capture(name: Text, BadCapture) | unreadable(io.Error)

// A path of none stands for standard input.
pub data Named { name: Text, path: Path? }

pub fn load(named: Named, detail: Detail, tuning: Tuning = Tuning {}) -> Capture {
  claim if succeeds { result.is_well_formed() }

  var input = Input(named, detail, tuning)
  input.read_rest()
  input.parser.builder.finish()
}

// Reads two files in turns, so that only a few processes are ever waiting to be paired. It still
// fails as if it had read all of the first before opening the second.
pub fn load_pair(before: Named, after: Named, tuning: Tuning = Tuning {}) -> Paired {
  var earlier = Input(before, :address, tuning), pairer = Pairer()

  // One program may be writing both, so never wait for the second until the first has been read.
  if earlier.source is :stream(_) { earlier.read_rest() }
  var later = Input(after, :address, tuning) catch e { fail earlier.first_failure(e) }
  if later.source is :stream(_) { earlier.read_rest() }

  while earlier.source is not :finished or later.source is not :finished {
    earlier.read(jobs_per_turn)
    later.read(jobs_per_turn) catch e { fail earlier.first_failure(e) }
    pairer.catch_up(edit earlier.parser.builder, edit later.parser.builder)
  }

  pairer.finish(earlier.parser.builder, later.parser.builder)
}

// A capture that's being read.
type Input { name: Text, source: Source, detail: Detail, tuning: Tuning, parser: Parser }

fn Input.new(named: Named, detail: Detail, tuning: Tuning) -> Input {
  source = open(named.path) catch e { fail LoadError.unreadable(e) }
  Input { name: named.name, source, detail, tuning, parser: Parser() }
}

fn Input.read_rest(edit self) { @read(Size.largest()) }

// Returns a later capture's failure, unless this one has a failure of its own.
fn Input.first_failure(edit self, take later: LoadError) -> LoadError {
  @read_rest() catch e { return e }
  later
}

// Reads some more of a large file, or all of anything else.
fn Input.read(edit self, max_jobs: Size) {
  {
    match replace(edit @source, :finished) {
      :file(file, opened, start) => {
        end = unless_changed(file, opened, () => @read_file(file, opened.size, start, max_jobs))
        if end < opened.size { @source = :file(file, opened, end) }
      }
      :small_file(file, opened) => unless_changed(file, opened, () => @read_stream(file.reader()))
      :stream(reader) => @read_stream(reader)
      :finished => {}
    }

    if @source is :finished { @parser.check_ended() }
  } catch e {
    fail match e {
      BadCapture(bad) => LoadError.bad_capture(@name, bad)
      io.Error(error) => LoadError.unreadable(error)
    }
  }
}

// Only a file can be read out of order.
type Source =
  | file(io.File, opened: io.Stat, position: Size)
  | small_file(io.File, opened: io.Stat)
  | stream(io.Reader)
  | finished

fn open(path: Path?) -> Source {
  file = match path {
    some(named) => io.open(named)
    none => io.open_stdin() else return :stream(io.stdin())
  }

  stat = file.stat()
  if stat.kind is not :file { return :stream(file.into_reader()) }

  // The files in /proc and /sys have more or less in them than their sizes say, but those are
  // small.
  if stat.size > 1 << 16 { :file(file, stat, 0) } else { :small_file(file, stat) }
}

// Parts of two versions of a file can make a valid capture that never existed, or seem to have a
// mistake that neither has. So a change since it was opened outranks whatever `work` found.
fn unless_changed<T: Plain, E>(
  file: io.File,
  opened: io.Stat,
  work: fn() -> T fails E | io.Error,
) -> T {
  found = work() catch e {
    check_unchanged(file, opened)
    fail e
  }

  check_unchanged(file, opened)
  found
}

fn check_unchanged(file: io.File, opened: io.Stat) {
  now = file.stat()
  if now.size != opened.size or now.modified != opened.modified { fail file.error(:changed) }
}

// Returns how far it got.
fn Input.read_file(edit self, file: io.File, size: Size, position: Size, max_jobs: Size) -> Size {
  (detail, tuning) = (@detail, @tuning)
  job_size = tuning.chunk_size * tuning.chunks_per_job
  job_count = min((size - position).ceil_div(job_size), max_jobs)
  @parser = cores.fold(
    List.filled_by(job_count, number => position + number * job_size),
    :in_order,
    replace(edit @parser, Parser()),
    first => {
      var scanner = Scanner(detail, tuning), buffer = List<u8>()
      for start in first..min(first + job_size, size) by tuning.chunk_size {
        (from, to) =
          read_chunk(file, size, start, min(start + tuning.chunk_size, size), edit buffer)
        scanner.add_chunk(buffer, from, to)
      }

      scanner.finish()
    },
    (edit parser, take passage) => parser.add(passage),
  )

  position + job_count * job_size
}

// Reads the lines of the file that begin in `start..end`, and returns where they are in `text`.
fn read_chunk(
  file: io.File,
  file_size: Size,
  start: Size,
  end: Size,
  edit text: List<u8>,
) -> (Size, Size) {
  offset = max(start - overlap, 0)
  var extra = overlap
  loop {
    limit = min(end + extra, file_size)
    text.grow_to(limit - offset, 0)
    text.truncate(limit - offset)
    if file.read_at(offset, edit text) < text.size { fail file.error(:changed) }

    first = if start == 0 { first_line_start(text) } else { next_line_start(text, start - offset) }
    if first >= end - offset and start > 0 { return (0, 0) }

    last = next_line_start(text, end - offset)
    if last < text.size or limit == file_size { return (first, last) }
    extra *= 2
  }
}

fn first_line_start(text: [u8]) -> Size {
  if text.starts_with(byte_order_mark) { byte_order_mark.size } else { 0 }
}

// Returns the first place from `at` on where a line begins, or else the end of the text.
fn next_line_start(text: [u8], at: Size) -> Size {
  at + (text[at - 1..].find('\n') else return text.size)
}

fn Input.read_stream(edit self, take reader: io.Reader) {
  (detail, tuning) = (@detail, @tuning)

  // A small capture is read in less time than the other cores take to start.
  if next_job(edit reader, tuning) is some(job) { @parser.add(scan(job, detail, tuning)) }
  if reader.fill(1) == 0 { return }

  (@parser, _) = cores.fold_stream(
    reader,
    (edit source) => next_job(edit source, tuning),
    :in_order,
    replace(edit @parser, Parser()),
    (take job) => scan(job, detail, tuning),
    (edit parser, take passage) => parser.add(passage),
  )
}

// The whole lines in `text[start..end]`.
data Chunk { text: List<u8>, start: Size, end: Size }

fn scan(job: [Chunk], detail: Detail, tuning: Tuning) -> Passage {
  var scanner = Scanner(detail, tuning)
  for chunk in job { scanner.add_chunk(chunk.text, chunk.start, chunk.end) }
  scanner.finish()
}

fn next_job(edit reader: io.Reader, tuning: Tuning) -> List<Chunk>? {
  var job = List<Chunk>()
  while job.size < tuning.chunks_per_job and reader.fill(1) > 0 {
    job.push(next_chunk(edit reader, tuning.chunk_size))
  }

  if job.is_empty() { none } else { job }
}

// Takes `chunk_size` bytes and the rest of the line that they end in, and gives them margins.
fn next_chunk(edit reader: io.Reader, chunk_size: Size) -> Chunk {
  is_first = reader.position() == 0
  var text = List.filled(margin, u8('\n'))
  text.reserve(min(chunk_size, reader.position()) + overlap)
  while reader.fill(1) > 0 {
    ready = reader.buffered()
    size = next_line_start(ready, (margin + chunk_size - text.size).clamp(1, ready.size))
    text.extend(ready[..size])
    reader.skip(size)
    if text.size >= margin + chunk_size and text.ends_with("\n") { break }
  }

  start = margin + (if is_first { first_line_start(text[margin..]) } else { 0 })
  text.grow_by(margin, '\n')
  Chunk { start, end: text.size - margin, text }
}
