import unicode { Align }

// No capture can map more bytes than this.
type Figure = Int where -(1 << 62) <= it <= 1 << 62

fn Table.plain_text(self) -> Text {
  var rows: List<List<Text>> = [@headings]
  for row in 0..@row_count() {
    rows.push(@labels_of(row).map(label => "{label}") + @figures_of(row).map(each => @shown(each)))
  }

  var alignments = List.filled(@label_columns, Align.left)
  alignments.grow_to(@headings.size, :right)
  unicode.format_table(rows, alignments)
}

// Leaves out the characters that a capture's names can't have, and cuts the rest to 60 columns.
fn short_name(text: Str) -> Text {
  unicode.truncate(unicode.split_where(text, c => c.is_unsafe_to_print()).join(""), 60)
}

test "a table with no long label is laid out as the library would" (
  drawn: List<(Text, Figure, i16)>,
  shows_plus: Bool,
) {
  rows = drawn.map(((text, first, second)) => (short_name(text), first, second))
  var table = Table(["", "NAME", "A", "BYTES"], 2, shows_plus)
  var ascii_table = copy table
  for (label, first, second) in rows {
    table.add([label[..], ""], [first, Int(second)])
    ascii_table.add(["a long label".first_bytes(label.size), "b"], [first, Int(second)])
  }

  expect table.text() == table.plain_text()
  expect ascii_table.text() == ascii_table.plain_text()
}

// A label is one of these, and then enough letters to be about as wide as the limit, or far from
// it.
table Start | text: Str                    | width: Int {
  nothing   | ""                           | 0
  accented  | "é"                          | 1
  combined  | "e\u{301}"                   | 1
  chinese   | "游戏"                       | 4
  joined    | "\u{1f469}\u{200d}\u{1f4bb}" | 2
}

table Length | letters: Int {
  empty      | 0
  short      | 5
  near_limit | 56
  long       | 200
}

data Label { start: Start, length: Length, extra: u8 }

// Returns the label and its width in a terminal.
fn Label.cell(self, is_ascii: Bool) -> (Text, Int) {
  (start, letters) = (if is_ascii { Start.nothing } else { @start }, @length.letters + @extra % 7)
  (start.text + "x".repeat(letters), start.width + letters)
}

test "a cell that's over 60 columns wide is whole, and moves only the rest of its own row" (
  drawn: List<(Label, Label)>,
  is_ascii: Bool,
) {
  rows = drawn.map(((first, second)) => [first.cell(is_ascii), second.cell(is_ascii)])
  var table = Table(["", "", "RAM"], 2)
  for row in rows { table.add([row[0].0[..], row[1].0[..]], [7]) }

  widths = [0, 1].map(at => rows.map(row => row[at].1).filter(width => width <= 60).max() else 0)
  var expected = "{" ".repeat(widths[0])}  {" ".repeat(widths[1])}  RAM\n"
  for row in rows {
    for at, (label, width) in row {
      expected.add(
        if width > 60 { "{label}  " } else { "{label}{" ".repeat(widths[at] - width)}  " }
      )
    }

    expected.add("  7\n")
  }

  expect table.text() == expected
}
