// Lays out a table of labels and figures, without making a text for each cell.
import unicode

const gap = 2

// A label that's wider than this doesn't widen its column, so only its own row is out of line.
const max_width = 60

// Each row has its labels, and then at least one figure.
pub type Table {
  headings: List<Text>,
  label_columns: Size,
  shows_plus: Bool,
  labels: List<Str> = [],
  figures: List<Int> = [],
}

pub fn Table.new(
  take headings: List<Text>,
  label_columns: Size,
  shows_plus: Bool = false,
) -> Table {
  Table { headings, label_columns, shows_plus }
}

pub fn Table.add(edit self, labels: [Str], figures: [Int]) {
  from labels
  require labels.size == @label_columns, labels.size + figures.size == @headings.size

  @labels.extend(labels)
  @figures.extend(figures)
}

// Labels are aligned left, and figures right.
pub fn Table.text(self) -> Text {
  widths = List.filled_by(@headings.size, column => @column_width(column))
  var sheet = List<u8>()
  sheet.reserve((@row_count() + 1) * widths.sum(width => width + gap))
  for column, heading in @headings {
    cell = if column < @label_columns { heading } else { heading.pad_start(widths[column]) }
    add_label(edit sheet, cell, widths[column])
  }

  end_line(edit sheet)
  for row in 0..@row_count() {
    for column, label in @labels_of(row) { add_label(edit sheet, label, widths[column]) }

    for column, figure in @figures_of(row) {
      end = sheet.size + widths[@label_columns + column]
      sheet.grow_to(end + gap, ' ')
      @write_figure(edit sheet[..end], figure)
    }

    end_line(edit sheet)
  }

  sheet.into_text() else panic("the table has only whole labels and ASCII")
}

fn add_label(edit sheet: List<u8>, label: Str, width: Int) {
  sheet.extend(label)
  sheet.grow_by(max(width - width_of(label), 0) + gap, ' ')
}

// Every cell is written with a gap after it, which the last of a line doesn't keep.
fn end_line(edit sheet: List<u8>) {
  sheet.truncate(sheet.size - gap)
  sheet.push('\n')
}

// No label has a control character, since a capture's names can't.
fn width_of(label: Str) -> Int {
  if label.is_ascii() { label.size } else { unicode.display_width(label) }
}

fn Table.figure_columns(self) -> Int { @headings.size - @label_columns }
fn Table.row_count(self) -> Int { @figures.size / @figure_columns() }
fn Table.labels_of(self, row: Size) -> [Str] { @labels.chunk(row, @label_columns) }
fn Table.figures_of(self, row: Size) -> [Int] { @figures.chunk(row, @figure_columns()) }

fn Table.shown(self, figure: Int) -> Text {
  if @shows_plus and figure > 0 { "+{figure.with_commas()}" } else { figure.with_commas() }
}

// Writes what `shown` returns at the end of the cell.
fn Table.write_figure(self, edit cell: [u8], figure: Int) {
  var left = figure.abs(), at = cell.size
  while left >= 1000 {
    at -= 4
    cell.store_le32(at, thousands[left % 1000])
    left /= 1000
  }

  loop {
    at -= 1
    cell[at] = '0' + u8(left % 10)
    left /= 10
    if left == 0 { break }
  }

  if figure < 0 { cell[at - 1] = '-' }
  if figure > 0 and @shows_plus { cell[at - 1] = '+' }
}

const thousands = List.filled_by(1000, number => ",{number.zero_pad(3)}".bytes.load_le32(0))

// A column's widest figure is its lowest or its highest.
fn Table.column_width(self, column: Size) -> Int {
  var width = @headings[column].size, lowest = 0, highest = 0
  for row in 0..@row_count() {
    if column < @label_columns {
      label_width = width_of(@labels_of(row)[column])
      if label_width <= max_width { width = max(width, label_width) }
    } else {
      figure = @figures_of(row)[column - @label_columns]
      (lowest, highest) = (min(lowest, figure), max(highest, figure))
    }
  }

  if column < @label_columns { return width }
  max(width, max(@shown(lowest).size, @shown(highest).size))
}
