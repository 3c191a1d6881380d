import sim
import system { FakeDisk }
import ./crowd { crowd }
import ./growth
import ./helpers { contents, pair, parse }
import ./model { machine_of, random_entries }
import ./usage

with Fs, Disk, FileInfo, FileControl = FakeDisk.new()

type ChunkSize = Int where 1 <= it <= 700

fn input_of(text: [u8], is_stream: Bool, chunk_size: Size) -> Input {
  io.save("capture", text)
  file = io.open("capture")
  Input {
    name: "capture",
    source: if is_stream { :stream(file.into_reader()) } else { :file(file, text.size, 0) },
    detail: :address,
    tuning: Tuning { chunk_size, chunks_per_job: 2, min_pages: 1 },
    parser: Parser(),
  }
}

fn read_in_chunks(text: [u8], is_stream: Bool, chunk_size: Size) -> Capture {
  var input = input_of(text, is_stream, chunk_size)
  input.read_rest() catch :bad_capture(_, bad) { fail bad }
  input.parser.builder.finish()
}

test "a capture is the same wherever it's cut" (seed: u32, is_stream: Bool, size: ChunkSize) {
  text = machine_of(random_entries(seed)).text
  expect contents(read_in_chunks(text, is_stream, size)) == contents(parse(text))
}

test "chunks can finish in any order" {
  text = machine_of(random_entries(1)).text
  simulate(only: [], () => {
    expect contents(read_in_chunks(text, sim.one_of([false, true]), 100)) == contents(parse(text))
  })
}

test "a line can be longer than many chunks, and come after a byte order mark" {
  text = "process 1 {"x".repeat(1500)}\r\n\r\nend"
  expect read_in_chunks("\u{feff}{text}", each(false, true), each(2, 300)) == parse(text)
}

test "the first mistake is reported, with its line" (is_stream: Bool, size: ChunkSize) {
  expect read_in_chunks(
    "\n# a\nprocess 1 a\n\nprocess 1 b\nrom\n",
    is_stream,
    size,
  ) fails BadCapture { line_number: 5, problem: :conflict(:repeated_pid) }
  expect read_in_chunks("\n\nend\r", is_stream, size) fails BadCapture {
    line_number: 3,
    problem: :syntax(:unknown_line),
  }

  expect read_in_chunks("\n\n", is_stream, size) fails BadCapture {
    line_number: 3,
    problem: :syntax(:cut_short),
  }
}

test "a file that shrinks while it's read is refused" {
  var input = input_of("end\n\n", false, 100)
  io.open_to_write("capture").resize(4)
  expect input.read_rest() fails :unreadable(io.Error { reason: :busy, .. })
}

// Pads the text with a comment, so that it's too large to be read as a stream.
fn saved(name: Str, text: Str) -> Named {
  io.save("./{name}", "{text}#{" ".repeat(1 << 16)}")
  Named { name, path: "./{name}" }
}

test "the figures are the same in many chunks and turns" (seed: u32, variant: u32, size: u8) {
  (before, after) = (crowd(seed), crowd(seed, variant))
  tuning = Tuning {
    chunk_size: 100 + Int(size),
    chunks_per_job: 1 + size % 2,
    min_pages: 1 + size % 3,
  }

  expect usage.survey(load(saved("a", before), :region, tuning)) == usage.survey(parse(before))
  expect growth.explain(load_pair(saved("a", before), saved("b", after), tuning))
    == growth.explain(pair(before, after))
}

test "a mistake late in the first capture comes before anything that's wrong with the second" {
  first = saved("a", "#{" ".repeat(40_000)}\nrom\n")
  second = if each(false, true) { saved("b", "rom\n") } else { Named { name: "c", path: "c" } }
  expect load_pair(first, second, Tuning { chunk_size: 100 }) fails :bad_capture("a", BadCapture {
    line_number: 2,
    ..,
  })
}
