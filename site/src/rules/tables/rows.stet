// Reads a table's rows in a given layout, and writes new texts into their cells.
import csv
import ./layouts { Layout }
import ./line_ends
import ./quoted_cells { cut_plain_rows, is_tall, quote_if_tall, unquote_if_tall }

pub type Unreadable =
  | lone_cr(line: Int)
  | bad_quotes(line: Int)
  | too_few_cells(line: Int)
  | too_many_cells(line: Int)

// `number` counts rows as the layout's writer does, and `line` counts lines as a person does.
pub data Row { number: Size, line: Int, cells: List<Text> }

// A new text for the row that has this `number`.
pub data Change { number: Size, text: Str }

// Leaves out comments and the headings of sections. Fails with an `Unreadable`.
pub fn read(text: Str, layout: Layout) -> List<Row> {
  if line_ends.first_lone_cr(text, layout) is some(line) { fail Unreadable.lone_cr(line) }
  var rows = if layout is :quoted(separator) {
    read_quoted(text, separator)
  } else {
    read_plain(text, layout)
  }

  rows.retain(row => row.cells.size > 1 or not layouts.is_skipped(row.cells[0]))
  rows
}

fn read_quoted(text: Str, separator: csv.Separator) -> List<Row> {
  var reader = csv.reader(text, separator), rows = List<Row>()
  loop {
    has_row = reader.next() catch problem { fail Unreadable.bad_quotes(problem.line) }
    if not has_row { return rows }
    rows.push(Row { number: reader.row_number, line: reader.line, cells: copy reader.row })
  }
}

fn read_plain(text: Str, layout: Layout) -> List<Row> {
  var rows = List<Row>(), line = 1
  for number, written in cut_plain_rows(text, layout) {
    rows.push(Row { number, line, cells: plain_cells(without_end(written), layout) })
    line += written.count("\n")
  }

  rows
}

fn without_end(row: Str) -> Str { row.trim_suffix("\n").trim_suffix("\r") }

// No cell of `plain_tabs` has a tab in it, even in quotes, so each tab ends one.
fn plain_cells(row: Str, layout: Layout) -> List<Text> {
  if layout == :plain_tabs { return row.split('\t').list().map(unquote_if_tall) }
  (id, some(value)) = row.cut('=') else return ["{row}"]
  ["{id}", "{value.trim_start()}"]
}

// Returns the table with these changes in one column, and every other byte as it was. `read` has to
// have found each of those cells.
pub fn write(text: Str, layout: Layout, column: Size, changes: [Change]) -> Text {
  if layout is :quoted(separator) { return write_quoted(text, separator, column, changes) }
  var rows = cut_plain_rows(text, layout).map(row => "{row}")
  for change in changes {
    row = rows[change.number]
    (start, end) = cell_bounds(without_end(row), layout, column)
    cell: Text = if is_tall(row[start..end]) { quote_if_tall(change.text) } else { change.text }
    rows[change.number] = "{row[..start]}{cell}{row[end..]}"
  }

  rows.join("")
}

// Returns where a cell is written in its row, with any quotes. It cuts where `plain_cells` does.
fn cell_bounds(row: Str, layout: Layout, column: Size) -> (Int, Int) {
  separator: u8 = if layout == :key_value { '=' } else { '\t' }
  var rest = row
  for _ in 0..column {
    rest = rest.cut(separator).1 else panic("this cell has been read")
  }

  if layout == :key_value { return (row.size - rest.trim_start().size, row.size) }
  start = row.size - rest.size
  (start, start + (rest.find('\t') else rest.size))
}

// The game reads this file, so a cell isn't guarded against a spreadsheet's formulas.
fn write_quoted(text: Str, separator: csv.Separator, column: Size, changes: [Change]) -> Text {
  cells = changes.map(change => csv.Change.set(change.number, column, change.text))
  csv.with_changes(text, csv.Writer.for_programs(separator), cells) catch _ {
    panic("this text has been read once")
  }
}
