// Generates captures that are mostly single pages, for comparing the fast code with the plain.

import random

// Frames are drawn from just above these: the start of a store, the edge of a zone, and the edge of
// what a Frame can hold.
const clusters = [0, 0x1_fff0, 0x73_4560, 0xfff_fff0]

// Captures with the same seed differ in about a quarter of their lines, if their variants do.
pub fn crowd(seed: u32, variant: u32 = 0) -> Text {
  var common = random.new(seed), own = random.new((Int(variant) << 16) + seed + 1), text = ""
  runs_in_100 = [0, 1, 15][seed % 3]
  for pid in [5, 2, 7, 1, 3] {
    var lines = "process {pid} {if own.below(12) == 0 { "other" } else { "same" }}\n"
    for region in 0..3 {
      // The second region crosses a multiple of 256 MB.
      start = 0x7_ffc0 + region * 40
      name = if own.below(12) == 0 { "moved" } else { "r{region % 2}" }
      lines.add("region {start.hex(1)}000 {(start + 40).hex(1)}000 {name}\n")

      var free = start
      for page in start..start + 40 {
        usual = wish(edit common, runs_in_100)
        (store, frame, pages, count) = if own.below(7) == 0 {
          wish(edit own, runs_in_100)
        } else {
          usual
        }

        if count == 0 or page < free or page % pages != 0 or page + pages * count > start + 40 {
          continue
        }

        size = if count == 1 { "{pages * 4}K" } else { "{pages * 4}K {count}" }
        lines.add("{store} {page.hex(1)}000 {frame.round_down(pages).hex(1)}000 {size}\n")
        free = page + pages * count
      }
    }

    if own.below(10) > 0 { text.add(lines) }
  }

  text + "end\n"
}

// Returns a store, a frame, the 4K pages in a page, and a count of pages, which may be 0.
fn wish(edit rng: random.Rng, runs_in_100: Int) -> (Text, Int, Int, Int) {
  store = if rng.below(5) == 0 { "swap" } else { "ram" }
  frame = clusters[rng.below(clusters.size)] + rng.below(1 + rng.below(120))
  if rng.below(100) < runs_in_100 { return (store, frame, 1 << rng.below(3), 1 + rng.below(3)) }
  (store, frame, 1, min(rng.below(5), 1))
}
