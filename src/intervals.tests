import random
import ./growth { explain }
import ./helpers { intervals_of, pair, pair_fast, parse_fast }

// Each capture is a process's lines, with semicolons between them. Addresses are shown in pages.
fn lined_up(before: Str, after: Str) -> Text {
  captures =
    [before, after].map(lines => parse_fast("process 1 a;{lines};end".replace(";", "\n"), :address))
  intervals_of(captures[0], captures[1])
    .map(each => {
      sides = each.stretches.map(stretch => if stretch is some(number) { "{number}" } else { "-" })
      "{each.start >> 12}..{each.end >> 12} {sides.join(if each.is_unpaired { "!" } else { "/" })}"
    })
    .join(", ")
}

const heap = "region 0 10000000 heap"
const low = "ram 1000 50000 4K;ram 4000 60000 4K"
const high = "ram 3000 50000 4K;ram 8000 60000 4K"

test lined_up {
  "{heap};{low}", "{heap};{high}"                        => "1..3 0/-, 3..5 0/0, 5..9 -/0"
  "{heap};{low}", "region 0 9000 stack;{low}"            => "1..5 0/-, 1..5 -/0"
  "{heap};ram 4000 0 8K", "{heap};{high}"                => "3..4 -/0, 4..6 -!0, 6..9 -/0"
  "{heap};ram 1000000 50000 4K;ram 2000000 50000 4K", "" => "4096..8193 0/-"
}

// One process, with this many single pages, each `stride` pages above the one before.
fn spaced(count: Size, stride: Size) -> Text {
  lines = List.filled_by(count, index => {
    "ram {(0x1_0000 + index * stride).hex(1)}000 {(0x50 + index % 977).hex(1)}000 4K\n"
  })

  "process 1 a\nregion 0 1000000000000 heap\n{lines.join("")}end"
}

test "eight pages that are far apart take one interval" {
  capture = parse_fast(spaced(8, 8192), :address)
  expect intervals_of(capture, capture).size == 1
}

test "a stretch is cut once it has more pages than an interval can" {
  extra = each(0, 1)
  capture = parse_fast(spaced(max_interval_pages + extra, 2), :address)
  expect intervals_of(capture, capture).size == [1, 3][extra]
}

fn any_scale(edit rng: random.Rng) -> Size { 1 + rng.below(1 << rng.below(15)) }

// There's a limit on each side: too many intervals waste memory, and one with too many pages could
// overflow its block.
test "the pages decide how many intervals there are, however they're spaced" (seed: u32) {
  var rng = random.new(seed)
  texts = List.filled_by(2, _ => spaced(any_scale(edit rng), any_scale(edit rng)))
  captures = texts.map(text => parse_fast(text, :address))
  stretches = captures.flat_map(each => each.stretches)
  intervals = intervals_of(captures[0], captures[1])
  expect intervals.size <= stretches.sum(each => 2 + each.pages.offsets.size / 256)

  for interval in intervals {
    for side, whole in captures {
      pages = whole.stretches[interval.stretches[side] else continue].pages
      (first, end) = ((interval.start - pages.base) >> 12, (interval.end - pages.base) >> 12)
      expect pages.offsets.count(offset => first <= offset < end) <= max_interval_pages
    }
  }

  expect explain(pair_fast(texts[0], texts[1])) == explain(pair(texts[0], texts[1]))
}
