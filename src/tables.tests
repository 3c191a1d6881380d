// No capture can map more bytes than this.
type Figure = Int where -(1 << 62) <= it <= 1 << 62

test "a table is laid out as the library would" (
  rows: List<(Text, Figure, i16)>,
  shows_plus: Bool,
) {
  var table = Table(["", "NAME", "A", "BYTES"], 2, shows_plus)
  var ascii_table = copy table
  for (label, first, second) in rows {
    table.add([label[..], ""], [first, Int(second)])
    ascii_table.add(["a long label".first_bytes(label.size), "b"], [first, Int(second)])
  }

  expect table.text() == table.plain_text()
  expect ascii_table.text() == ascii_table.plain_text()
}
