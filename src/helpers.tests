// Helpers that the tests of several modules share.
import sim
import tasks
import ./capture { Capture, Mapping, Region, Stray }
import ./decoder { margin }
import ./intervals { Interval, View, line_up }
import ./pairing { Paired, Pairer, Pairing }
import ./parser { Parser, Passage, parse_line }
import ./release
import ./scanner { Detail, Scanner, Tuning }
import ./units { Pid }

pub fn finish(take parser: Parser) -> Capture {
  parser.check_ended()
  parser.builder.finish()
}

// This is the plain way to read a capture: a line at a time, with a mapping for each.
pub fn parse(text: [u8]) -> Capture {
  var passage = Passage {}, parser = Parser()
  for line in text.lines() { passage.add(parse_line(line)) }
  parser.add(passage)
  finish(parser)
}

// Returns a text with the margins that the decoder needs, and where the lines start and end in it.
pub fn with_margins(lines: [u8]) -> (List<u8>, Size, Size) {
  (concat(["\n".repeat(margin), lines, "\n".repeat(margin)]), margin, margin + lines.size)
}

pub fn scan(lines: [u8], detail: Detail, tuning: Tuning) -> Passage {
  var scanner = Scanner(detail, tuning)
  (text, start, end) = with_margins(lines)
  scanner.add_chunk(text, start, end)
  scanner.finish()
}

// Reads a capture as the command does, but decodes even a single page if it can.
fn read_fast(text: [u8], detail: Detail) -> Parser {
  var parser = Parser()
  parser.add(scan(text, detail, Tuning { min_pages: 1 }))
  parser
}

pub fn parse_fast(text: [u8], detail: Detail) -> Capture { finish(read_fast(text, detail)) }

pub fn pair(before: [u8], after: [u8]) -> Paired {
  Paired { before: parse(before), after: parse(after), pairing: Pairing {} }
}

pub fn pair_fast(before: [u8], after: [u8]) -> Paired {
  Pairer().finish(read_fast(before, :address).builder, read_fast(after, :address).builder)
}

// Each capture has just one process.
pub fn intervals_of(before: Capture, after: Capture) -> List<Interval> {
  line_up(
    1,
    View { capture: before, name: "a", regions: before.regions },
    View { capture: after, name: "a", regions: after.regions },
  )
}

// Asks `close`.
pub fn ram_released_by(capture: Capture, group: [Pid]) -> Int {
  release.if_closed(capture, Set.of(group)).released.ram
}

// Returns all that a capture says, with a mapping for each page of its stretches.
pub fn contents(take whole: Capture) -> (List<Text>, List<Region>, List<Mapping>) {
  var singles = List<Stray>()
  for stretch, each in whole.stretches {
    for index, frame in each.pages.frames {
      singles.push(Stray { stretch, virtual: each.pages.virtual(index), frame, is_stand_in: false })
    }
  }

  whole.keep_strays(singles)
  regions = whole.regions.map(region => Region { ..region, first_stretch: 0, end_stretch: 0 })
  (whole.pids().map(pid => "{pid} {whole.name_of(pid)}"), regions, whole.mappings)
}

pub fn does_panic(work: fn()) -> Bool {
  sim.allow_panics(2)
  tasks.isolated(() => work()) catch _ { return true }
  false
}
