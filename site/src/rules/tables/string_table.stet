// Reads a pasted string table, and writes it back with new text and nothing else changed.
import unicode
import ../porting { Line }
import ./headers { is_header, unnamed_column }
import ./layouts { Layout }
import ./rows { Change, Row, Unreadable }

// The identifiers are in the first column. `rows` has the row of each of the `lines`.
pub type StringTable {
  text: Text,
  header: Row?,
  has_ported_header: Bool = false,
  rows: List<Row>,
  pub readonly layout: Layout,
  pub readonly column_names: List<Text>,
  pub readonly text_column: Size,
  pub readonly lines: List<Line>,
}

// Fails with an `Unreadable`. She may have chosen a `text_column`, which had the `text_heading`.
pub fn read(text: Str, text_column: Size? = none, text_heading: Text? = none) -> StringTable {
  read_as(text, layouts.guess(text), text_column, text_heading)
}

fn read_as(text: Str, layout: Layout, chosen_column: Size?, chosen_heading: Text?) -> StringTable {
  var body = rows.read(text, layout)
  width = body.first()?.cells.size else 2
  has_header = layout != :key_value and body.first() is some(first) and is_header(first.cells)
  header = if has_header { some(body.remove(0)) } else { none }
  column_names = header?.cells else List.filled_by(width, unnamed_column)
  text_column = headers.text_column(column_names, chosen_column, chosen_heading)

  // A row of the wrong size has lost a separator or gained one, so its text can't be trusted.
  for row in body {
    if row.cells.size <= text_column { fail Unreadable.too_few_cells(row.line) }
    if row.cells.size > width { fail Unreadable.too_many_cells(row.line) }
  }

  lines = body.map(row => to_line(row, text_column))
  StringTable { text, header, rows: body, layout, column_names, text_column, lines }
}

fn to_line(row: Row, text_column: Size) -> Line {
  Line { id: unicode.trim(row.cells[0]), text: row.cells[text_column] }
}

// Makes a line of a first row that only looked like a header.
pub fn StringTable.port_header(edit self) {
  claim @header_text() is none

  row = @header.take() else return
  @lines.insert(0, to_line(row, @text_column))
  @rows.insert(0, row)
  @has_ported_header = true
}

// Returns the header's cell in the text column, which isn't ported.
pub fn StringTable.header_text(self) -> Text? { (try @header).cells.get(@text_column) }

// Returns a column's cells, each with its row's identifier. The header's is among them, since that
// may be a line that only looked like a header.
pub fn StringTable.cells_in(self, column: Size) -> List<Line> {
  var cells = List<Line>()
  if @header is some(row) { cells.push(to_line(row, column)) }
  for row in @rows {
    if column < row.cells.size { cells.push(to_line(row, column)) }
  }

  cells
}

// Returns the table with a new text for each line, or none if its layout can't hold one of them.
pub fn StringTable.with_texts(self, texts: [Text]) -> Text? {
  require texts.size == @lines.size

  // What's written reads back with the same identifiers in the same order, each with its new text.
  claim if result is some(written) { @reads_back(written, texts) }

  var changes = List<Change>()
  for at, row in @rows {
    if texts[at] != @lines[at].text { changes.push(Change { number: row.number, text: texts[at] }) }
  }

  written = rows.write(@text, @layout, @text_column, changes)
  if @reads_back(written, texts) { written } else { none }
}

pub fn StringTable.reads_back(self, written: Str, texts: [Text]) -> Bool {
  var again = read_as(written, @layout, @text_column, none) catch _ { return false }
  if @has_ported_header { again.port_header() }
  again.lines.map(line => line.id) == @lines.map(line => line.id)
    and again.lines.map(line => line.text) == texts
}
