import ./capture { Mapping }
import ./helpers { parse }
import ./units { physical_limit }

const sample = """
  # Every kind of line.
  process 7 web view
    region 0x200000 800000 [anon: js heap]
      ram 200000 0x40000000 2M

      ram\t400000  1A000 4K 3
      swap 404000 8000 16K 2
  end
  """

test "every kind of line is read" {
  capture = parse(sample)
  expect capture.name_of(7) == "web view"
  [region] = capture.regions else panic("there should be one region")
  expect (region.name, region.start, region.end) == ("[anon: js heap]", 0x200000, 0x800000)
  expect capture.mappings == [
    Mapping { virtual: 0x200000, location: 0x40000000, count: 1, page_bits: 21 },
    Mapping { virtual: 0x400000, location: 0x1a000, count: 3, page_bits: 12 },
    Mapping { virtual: 0x404000, location: physical_limit + 0x8000, count: 2, page_bits: 14 },
  ]
}

// Returns what's wrong with a line, as the third of a capture.
fn problem_with(line: Str) -> Problem? {
  _ = parse("process 1 a\nregion 0 100000 b\n{line}\nend") catch e {
    expect e.line_number == 3
    return e.problem
  }

  none
}

test problem_with {
  "ram 0 0 4K 256"            => none
  "rom 0 0 4K"                => :syntax(:unknown_line)
  "process 0 idle"            => :syntax(:bad_pid)
  "process 4294967296 a"      => :syntax(:bad_pid)
  "process 2"                 => :syntax(:bad_name)
  "process 2 a\u{1b}[2J"      => :bad_character('\u{1b}')
  "region 100000 200000"      => :syntax(:bad_name)
  "ram 0"                     => :syntax(:bad_address)
  "ram 0x 0 4K"               => :syntax(:bad_address)
  "ram -1000 0 4K"            => :syntax(:bad_address)
  "ram 0 8000000000000000 4K" => :syntax(:bad_address)
  "ram 0 0"                   => :syntax(:bad_page_size)
  "ram 0 0 4096"              => :syntax(:bad_page_size)
  "ram 0 0 0K"                => :syntax(:bad_page_size)
  "ram 0 0 2K"                => :syntax(:bad_page_size)
  "ram 0 0 12K"               => :syntax(:bad_page_size)
  "ram 0 0 8388608G"          => :syntax(:bad_page_size)
  "ram 0 0 4K 0"              => :syntax(:bad_count)
  "ram 0 0 4K 4294967296"     => :syntax(:bad_count)
  "ram 0 0 4K 1 1"            => :syntax(:extra_words)
  "end now"                   => :syntax(:extra_words)
  "ram 0 0 4K 257"            => :conflict(:outside_region)
  "ram 7ffffffffffff000 0 4K" => :conflict(:outside_region)
  "ram 0 7ffffffffffff000 4K" => :conflict(:mapping_too_high)
  "process 1 b"               => :conflict(:repeated_pid)
}

// Returns the name as it's read, or else the error.
fn read_name(name: [u8]) -> Text {
  capture = parse(concat(["process 1 ", name, "\nend"])) catch e { return "{e}" }
  capture.name_of(1)
}

const name_error = "line 1: expected a name in UTF-8, with no control characters"

test "each character of a name is kept, left out as a mark, or given in the error" {
  for code in 0..=0x10_ffff {
    c = Char.of(u32(code)) else continue
    expected = match c {
      '\n' => continue
      '\u{200e}' | '\u{200f}' | '\u{61c}' => "ab"
      _ if c.is_unsafe_to_print() => "{name_error}, but it has U+{code.hex(4).upper_ascii()}"
      else => "a{c}b"
    }

    expect read_name("a{c}b") == expected
  }
}

test "a name that's missing or isn't UTF-8 has no character in its error" {
  expect read_name("") == name_error and read_name("\u{200e} \u{200f}\t\u{61c}") == name_error
  expect read_name(concat(["\u{202e}", [0xff]])) == name_error

  // These bytes would be an é if the mark were left out first.
  expect read_name(concat([[0xc3], "\u{200f}", [0xa9]])) == name_error
}

test "only comments and blank lines may follow the end" {
  expect parse("end\n\n# done\n").pids().is_empty()
  expect parse("end\nprocess 1 a") fails BadCapture { line_number: 2, problem: :syntax(:after_end) }
}

test "a capture that's cut short anywhere is refused" {
  for size in 0..sample.size { expect parse(sample[..size]) fails BadCapture { .. } }
}

test "a damaged capture is read or refused, with no panic" (changes: List<(u8, u8)>) {
  var text = copy sample.bytes
  for (position, byte) in changes {
    text[Int(position) % text.size] = byte
    _ = parse(text) catch e {
      expect 1 <= e.line_number <= text.lines().size + 1
      continue
    }
  }
}
