import ./capture { Capture }
import ./parser { Parser }

pub fn parse(text: [u8]) -> Capture {
  var parser = Parser()
  for line in text.lines() { parser.add_line(line) }
  parser.finish()
}
