import random
import sim
import system { FakeDisk }
import ./crowd { crowd }
import ./growth
import ./helpers { contents, pair, parse }
import ./model { machine_of, random_entries }
import ./pages { Frame, frame_count }
import ./styles { Style }
import ./usage

with Fs, Disk, FileInfo, FileControl = FakeDisk.new()

type ChunkSize = Int where 1 <= it <= 700

fn input_of(text: [u8], is_stream: Bool, chunk_size: Size) -> Input {
  io.save("capture", text)
  file = io.open("capture")
  Input {
    name: "capture",
    source: if is_stream { :stream(file.into_reader()) } else { :file(file, file.stat(), 0) },
    detail: :address,
    tuning: Tuning { chunk_size, chunks_per_job: 2, min_pages: 1 },
    parser: Parser(),
  }
}

fn read_in_chunks(text: [u8], is_stream: Bool, chunk_size: Size) -> Capture {
  var input = input_of(text, is_stream, chunk_size)
  input.read_rest() catch :bad_capture(_, bad) { fail bad }
  input.parser.builder.finish()
}

test "a capture is the same wherever it's cut" (seed: u32, is_stream: Bool, size: ChunkSize) {
  text = machine_of(random_entries(seed)).text
  expect contents(read_in_chunks(text, is_stream, size)) == contents(parse(text))
}

// Runs of single pages, whose addresses have all sorts of lengths and cross multiples of 256 MB.
fn runs_in(styles: [Style], edit rng: random.Rng) -> List<Text> {
  var lines: List<Text> = ["process 1 a\n", "region 0 200000000000000 all\n"], page = 0
  for style in styles {
    page = max(page, (1 << rng.below(45)) - rng.below(20))
    for _ in 0..rng.below(30) {
      lines.push(
        style.line(page << 12, Frame(rng.below(frame_count) >> rng.below(1 + rng.below(29))))
      )
      page += 1 + rng.below(2)
    }
  }

  lines + ["end\n"]
}

type Damage =
  | nothing
  | changed_byte
  | lost_byte
  | extra_byte
  | repeated_line
  | swapped_lines
  | cut_short

test "runs in any style are read or refused as the parser would, however they're damaged" (
  styles: [Style; 3],
  damage: Damage,
  seed: u32,
  is_stream: Bool,
  size: ChunkSize,
) {
  var rng = random.new(seed), lines = runs_in(styles, edit rng)
  line = rng.below(lines.size - 1)
  if damage is :repeated_line { lines.insert(line, lines[line]) }
  if damage is :swapped_lines { lines.swap(line, line + 1) }

  var text = lines.join("").into_bytes()
  (at, byte) = (rng.below(text.size), " \t\r\n019afgxKM#"[rng.below(14)])
  match damage {
    :changed_byte => text[at] = byte
    :lost_byte => _ = text.remove(at)
    :extra_byte => text.insert(at, byte)
    :cut_short => text.truncate(at)
    :nothing | :repeated_line | :swapped_lines => {}
  }

  expected = parse(text) catch mistake {
    expect damage is not :nothing
    expect read_in_chunks(text, is_stream, 60 + 4 * size) fails BadCapture {
      line_number: mistake.line_number,
      problem: mistake.problem,
    }

    return
  }

  expect contents(read_in_chunks(text, is_stream, 60 + 4 * size)) == contents(expected)
}

test "chunks can finish in any order" {
  text = machine_of(random_entries(1)).text
  simulate(only: [], () => {
    expect contents(read_in_chunks(text, sim.one_of([false, true]), 100)) == contents(parse(text))
  })
}

test "a line can be longer than many chunks, and come after a byte order mark" {
  text = "process 1 {"x".repeat(1500)}\r\n\r\nend"
  expect read_in_chunks("\u{feff}{text}", each(false, true), each(2, 300)) == parse(text)
}

test "the first mistake is reported, with its line" (is_stream: Bool, size: ChunkSize) {
  expect read_in_chunks(
    "\n# a\nprocess 1 a\n\nprocess 1 b\nrom\n",
    is_stream,
    size,
  ) fails BadCapture { line_number: 5, problem: :conflict(:repeated_pid) }
  expect read_in_chunks("\n\nend\r", is_stream, size) fails BadCapture {
    line_number: 3,
    problem: :syntax(:unknown_line),
  }

  expect read_in_chunks("\n\n", is_stream, size) fails BadCapture {
    line_number: 3,
    problem: :syntax(:cut_short),
  }
}

test "a file that shrinks while it's read is refused" {
  var input = input_of("end\n\n", false, 100)
  io.open_to_write("capture").resize(4)
  expect input.read_rest() fails :unreadable(io.Error { reason: :changed, .. })
}

test "a file that's replaced by another of the same name is read as it was" {
  var input = input_of("process 1 a\nend\n", false, 100)
  io.save("capture", "end\n")
  input.read_rest()
  expect input.parser.builder.finish().pids() == [1]
}

// Pads the text with a comment, so that it's large enough to be read in chunks.
fn saved(name: Str, text: Str) -> Named {
  io.save("./{name}", "{text}#{" ".repeat(1 << 16)}")
  Named { name, path: "./{name}" }
}

test "the figures are the same in many chunks and turns" (seed: u32, variant: u32, size: u8) {
  (before, after) = (crowd(seed), crowd(seed, variant))
  tuning = Tuning {
    chunk_size: 100 + Int(size),
    chunks_per_job: 1 + size % 2,
    min_pages: 1 + size % 3,
  }

  expect usage.survey(load(saved("a", before), :region, tuning)) == usage.survey(parse(before))
  expect growth.explain(load_pair(saved("a", before), saved("b", after), tuning))
    == growth.explain(pair(before, after))
}

test "a mistake late in the first capture comes before anything that's wrong with the second" {
  first = saved("a", "#{" ".repeat(40_000)}\nrom\n")
  second = if each(false, true) { saved("b", "rom\n") } else { Named { name: "c", path: "c" } }
  expect load_pair(first, second, Tuning { chunk_size: 100 }) fails :bad_capture("a", BadCapture {
    line_number: 2,
    ..,
  })
}
