// Lays out a table of labels and figures, without making a text for each cell.
import unicode { Align }

const gap = 2

// Each row has its labels, and then at least one figure.
pub type Table {
  headings: List<Text>,
  label_columns: Size,
  shows_plus: Bool,
  labels: List<Str> = [],
  figures: List<Int> = [],
}

pub fn Table.new(
  take headings: List<Text>,
  label_columns: Size,
  shows_plus: Bool = false,
) -> Table {
  Table { headings, label_columns, shows_plus }
}

pub fn Table.add(edit self, labels: [Str], figures: [Int]) {
  from labels
  require labels.size == @label_columns, labels.size + figures.size == @headings.size

  @labels.extend(labels)
  @figures.extend(figures)
}

// Labels are aligned left, and figures right.
pub fn Table.text(self) -> Text {
  if not @labels.all(label => label.bytes.all(byte => byte is ' '..='~')) { return @plain_text() }

  // Every byte is one column wide, so each cell has a known place in a sheet of spaces.
  ends = @column_ends()
  line_size = ends[ends.size - 1] + 1
  var sheet = List.filled((@row_count() + 1) * line_size, u8(' '))
  for column, heading in @headings {
    start = if column < @label_columns {
      start_of(ends, column)
    } else {
      ends[column] - heading.size
    }

    sheet[start..start + heading.size].copy_from(heading)
  }

  for row in 0..@row_count() {
    edit line = sheet.chunk(row + 1, line_size)
    for column, label in @labels_of(row) {
      line[start_of(ends, column)..][..label.size].copy_from(label)
    }

    for column, figure in @figures_of(row) {
      @write_figure(edit line[..ends[@label_columns + column]], figure)
    }
  }

  for end in line_size..=sheet.size by line_size { sheet[end - 1] = '\n' }
  sheet.into_text() else panic("the table is all ASCII")
}

fn Table.plain_text(self) -> Text {
  var rows: List<List<Text>> = [@headings]
  for row in 0..@row_count() {
    rows.push(@labels_of(row).map(label => "{label}") + @figures_of(row).map(each => @shown(each)))
  }

  var alignments = List.filled(@label_columns, Align.left)
  alignments.grow_to(@headings.size, :right)
  unicode.format_table(rows, alignments)
}

fn Table.figure_columns(self) -> Int { @headings.size - @label_columns }
fn Table.row_count(self) -> Int { @figures.size / @figure_columns() }
fn Table.labels_of(self, row: Size) -> [Str] { @labels.chunk(row, @label_columns) }
fn Table.figures_of(self, row: Size) -> [Int] { @figures.chunk(row, @figure_columns()) }

fn Table.shown(self, figure: Int) -> Text {
  if @shows_plus and figure > 0 { "+{figure.with_commas()}" } else { figure.with_commas() }
}

// Writes what `shown` returns at the end of the cell.
fn Table.write_figure(self, edit cell: [u8], figure: Int) {
  var left = figure.abs(), at = cell.size
  while left >= 1000 {
    at -= 4
    cell.store_le32(at, thousands[left % 1000])
    left /= 1000
  }

  loop {
    at -= 1
    cell[at] = '0' + u8(left % 10)
    left /= 10
    if left == 0 { break }
  }

  if figure < 0 { cell[at - 1] = '-' }
  if figure > 0 and @shows_plus { cell[at - 1] = '+' }
}

const thousands = List.filled_by(1000, number => ",{number.zero_pad(3)}".bytes.load_le32(0))

// A column's widest figure is its lowest or its highest.
fn Table.column_ends(self) -> List<Int> {
  var ends = List<Int>()
  for column, heading in @headings {
    var width = heading.size, lowest = 0, highest = 0
    for row in 0..@row_count() {
      if column < @label_columns {
        width = max(width, @labels_of(row)[column].size)
      } else {
        figure = @figures_of(row)[column - @label_columns]
        (lowest, highest) = (min(lowest, figure), max(highest, figure))
      }
    }

    if column >= @label_columns {
      width = max(width, max(@shown(lowest).size, @shown(highest).size))
    }

    ends.push(start_of(ends, column) + width)
  }

  ends
}

fn start_of(ends: [Int], column: Size) -> Int {
  if column == 0 { 0 } else { ends[column - 1] + gap }
}
