import ./capture { Capture }
import ./helpers { contents, does_panic, parse, parse_fast, scan, with_margins }
import ./parser { BadCapture }

fn lines_of(offsets: [Int]) -> Text {
  offsets
    .map(offset => "ram {(0xfff0 + offset).hex(1)}000 {(900 - offset).hex(1)}000 4K\n")
    .join("")
}

fn mistake_in(load: fn() -> Capture fails BadCapture) -> BadCapture? {
  _ = load() catch e { return e }
  none
}

test "ordinary lines are decoded, and a few on their own aren't" {
  text = lines_of(List.filled_by(500, offset => offset)) + "\n" + lines_of([600, 601])
  passage = scan(text, :address, Tuning {})
  sizes =
    passage.statements.map(((_, each)) => if each is :pages(found) { found.frames.size } else { 0 })
  expect sizes == [16, 484, 0, 0] and passage.line_count == 503
}

type Offset = Int where 0 <= it < 40

test "a mistake among decoded lines is found on its own line" (
  start: Offset,
  end: Offset,
  at: Offset,
  moved_to: Offset,
) {
  var offsets = List.filled_by(40, offset => offset + 2)
  offsets[at] = moved_to
  region = "region {(0xfff0 + start / 8).hex(1)}000 {(0xfff0 + end).hex(1)}000 heap"
  text = "process 1 a\n{region}\n{lines_of(offsets)}end\n"
  expect mistake_in(() => parse(text)) is not none
  expect mistake_in(() => parse_fast(text, :region)) == mistake_in(() => parse(text))
}

test "a run of lines whose addresses are all unaligned is refused" {
  (virtual_end, physical_end) = each(("800", "000"), ("000", "123"))
  var text = "process 1 a\nregion 0 100000 heap\n"
  for page in 16..40 {
    text.add("ram {page.hex(1)}{virtual_end} {page.hex(1)}{physical_end} 4K\n")
  }

  expect mistake_in(() => parse_fast(text + "end\n", each(Detail.all)))
    == BadCapture { line_number: 3, problem: :conflict(:unaligned_mapping) }
}

// The decoder trusts whatever a line has in common with the first, so this changes them all alike.
test "lines that all have the same byte changed are read or refused as the parser would" {
  (head, tail) = each(("ram 7010", "000 5a000 4K"), (" swap 0x701", "000 0x0005a000 4K 1"))
  at = each(0..head.size + 1 + tail.size)
  for byte in concat([" \t\r0128afgxKM#", [u8(0), 0xff]]) {
    var text = concat(["process 1 a\nregion 0 100000000000 heap\n"])
    for page in 0..3 {
      var line = concat(["{head}{page}{tail}\n"])
      line[at] = byte
      text.append(line)
    }

    text.extend("end\n")
    mistake = mistake_in(() => parse(text))
    expect mistake_in(() => parse_fast(text, :address)) == mistake
    if mistake is none {
      expect contents(parse_fast(text, :address)) == contents(parse(text))
    }
  }
}

test "a first or last line that was decoded wrongly stops the run" {
  lines = lines_of([1, 2, 3])
  var scanner = Scanner(:address, Tuning { min_pages: 1 })
  (text, start, end) = with_margins(lines)
  scanner.add_chunk(text, start, end)

  expect not does_panic(() => scanner.check_ends(lines, 0, 3))
  expect does_panic(() => scanner.check_ends(lines_of([0, 2, 3]), 0, 3))
  expect does_panic(() => scanner.check_ends(lines_of([1, 2, 3, 4]), 0, 3))
}

test "decoded lines can bring the mappings up to their limit, but not past it" {
  var text = ""
  for pid in 1..=1024 {
    text.add("process {pid} hog\nregion 0 10000000000000 all\n")
    if pid < 1024 { text.add("ram 0 0 4194304G\n") }
  }

  // This leaves room for two pages.
  text.add("ram 0 0 1G 4194303\nram fffffc0000000 0 4K 262142\n")
  text.add("process 1025 last\nregion 0 10000000 heap\n")
  expect mistake_in(() => parse_fast("{text}{lines_of([1, 2])}end\n", :process)) is none
  expect mistake_in(() => parse_fast("{text}{lines_of([1, 2, 3])}end\n", :process))
    == BadCapture { line_number: text.lines().size + 3, problem: :conflict(:too_much_mapped) }
}
