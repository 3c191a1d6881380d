import ./capture { Capture }
import ./helpers { parse, parse_fast, scan }
import ./parser { BadCapture }

fn lines_of(offsets: [Int]) -> Text {
  offsets
    .map(offset => "ram {(0xfff0 + offset).hex(1)}000 {(900 - offset).hex(1)}000 4K\n")
    .join("")
}

test "ordinary lines are decoded, and a few on their own aren't" {
  text = lines_of(List.filled_by(500, offset => offset)) + "\n" + lines_of([600, 601])
  passage = scan(text, :address, Tuning {})
  sizes =
    passage.statements.map(((_, each)) => if each is :pages(found) { found.frames.size } else { 0 })
  expect sizes == [16, 484, 0, 0] and passage.line_count == 503
}

type Offset = Int where 0 <= it < 40

test "a mistake among decoded lines is found on its own line" (
  start: Offset,
  end: Offset,
  at: Offset,
  moved_to: Offset,
) {
  var offsets = List.filled_by(40, offset => offset + 2)
  offsets[at] = moved_to
  region = "region {(0xfff0 + start / 8).hex(1)}000 {(0xfff0 + end).hex(1)}000 heap"
  text = "process 1 a\n{region}\n{lines_of(offsets)}end\n"
  expect mistake_in(() => parse(text)) is not none
  expect mistake_in(() => parse_fast(text, :region)) == mistake_in(() => parse(text))
}

fn mistake_in(load: fn() -> Capture fails BadCapture) -> BadCapture? {
  _ = load() catch e { return e }
  none
}
