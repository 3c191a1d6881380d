// The ways in which a capture might write a line that maps one 4K page.
import ./pages { Frame, address_of_frame, store_of_frame }

type Padding = Int where 0 <= it <= 16

pub data Style {
  indent: u8,
  is_aligned: Bool,
  has_tabs: Bool,
  has_prefix: Bool,
  is_upper: Bool,
  padding: Padding,
  ending: u8,
}

fn Style.address(self, address: Int) -> Text {
  digits = address.hex(@padding)
  (if @has_prefix { "0x" } else { "" }) + (if @is_upper { digits.upper_ascii() } else { digits })
}

pub fn Style.line(self, virtual: Int, frame: Frame) -> Text {
  words: List<Text> = [
    " ".repeat(@indent % 5) + store_of_frame(frame).name.pad_end(if @is_aligned { 4 } else { 0 }),
    @address(virtual),
    @address(address_of_frame(frame)),
    ["4K\n", "4K\r\n", "4K 1\n"][@ending % 3],
  ]

  words.join(if @has_tabs and not @is_aligned { "\t" } else { " " })
}
