import ./helpers { with_margins }
import ./pages { Pages, address_of_frame, store_of_frame }
import ./parser { Passage, Statement, parse_line }
import ./styles { Style }

const base = 0x70_1000_0000

// Reads lines with the layout of the first, and also returns those that are left.
fn decode(lines: [u8]) -> (Pages, List<u8>) {
  var decoder = Decoder(0), is_aligned = false
  layout = Layout.learn(lines.cut('\n').0, edit is_aligned) else panic("it should have a layout")
  (text, start, end) = with_margins(lines)
  (count, stop) = decoder.read(layout, text, start, end, 0)
  found = Pages { base, offsets: decoder.offsets[..count], frames: decoder.frames[..count] }
  (found, text[stop..end])
}

test "lines in each common style are decoded" (style: Style, seed: u32) {
  var written = Pages { base }, text = ""
  for index in 0..Int(seed % 450) + 1 {
    scrambled = (seed +% u32(index)) *% 0x9e37_79b9
    frame = (scrambled >> (4 + index % 24)) | 16 | (if index % 7 == 3 { swap_flag } else { 0 })
    written.offsets.push(u16(index * 145))
    written.frames.push(frame)
    text.add(style.line(written.virtual(index), frame))
  }

  expect decode(text) == (written, [])
  expect decode(text + "end\n" + text).0 == written
}

test "decoding stops at an address that doesn't go up" {
  var text = ""
  for index in 0..230 {
    line = "ram 7010{index.hex(3)}000 7b000 4K\n"
    text.add(line)
    if index < 20 or index > 185 { expect decode(text + line).1 == line.bytes }
  }
}

test "a line with any one byte changed is left, or read as the parser reads it" {
  (first, second) = each(
    ("ram 7010000000 5000000 4K\n", "swap 701a2f3000 9c0f3000 4K\n"),
    ("  ram  0x7010000000 0x000005000000 4K\r\n", "  ram  0x701a2f3000 0x00009c0f3000 4K\r\n"),
  )

  at = each(0..second.size - 1)
  for byte in concat([" \t\n\r/09:@AFG`afgoxKM#", [u8(0), 0x10, 0xb0, 0xe1, 0xff]]) {
    var text = concat([first, second]), passage = Passage {}
    text[first.size + at] = byte
    for line in text.lines() { passage.add(parse_line(line)) }
    (found, _) = decode(text)
    for index, frame in found.frames {
      statement: Statement =
        :mapping(found.virtual(index), store_of_frame(frame), address_of_frame(frame), 12, 1)
      expect passage.statements[index] == (index, statement)
    }
  }
}
