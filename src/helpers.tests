import ./capture { Capture }
import ./parser { Parser, Passage }

// This is the plain way to read a capture: a line at a time, with a mapping for each.
pub fn parse(text: [u8]) -> Capture {
  var passage = Passage {}, parser = Parser()
  for line in text.lines() { passage.add_line(line) }
  parser.add(passage)
  parser.finish()
}
