// Reads a pasted string table, and writes it back with new text and nothing else changed.
import csv
import unicode
import ../porting { Line }
import ./headers { is_header, unnamed_column }
import ./layouts { Layout }
import ./line_ends
import ./quoted_cells { cut_plain_rows, is_tall, quote_if_tall, unquote_if_tall }

pub type Unreadable =
  | lone_cr(line: Int)
  | bad_quotes(line: Int)
  | too_few_cells(line: Int)
  | too_many_cells(line: Int)

// `number` counts rows as the layout's writer does, and `line` counts lines as a person does.
data Row { number: Size, line: Int, cells: List<Text> }

// The identifiers are in the first column. `rows` has the row of each of the `lines`.
pub type StringTable {
  text: Text,
  header: Row?,
  has_ported_header: Bool = false,
  rows: List<Row>,
  pub readonly layout: Layout,
  pub readonly column_names: List<Text>,
  pub readonly text_column: Size,
  pub readonly lines: List<Line>,
}

// Fails with an `Unreadable`. She may have chosen a `text_column`, which had the `text_heading`.
pub fn read(text: Str, text_column: Size? = none, text_heading: Text? = none) -> StringTable {
  read_as(text, layouts.guess(text), text_column, text_heading)
}

fn read_as(text: Str, layout: Layout, chosen_column: Size?, chosen_heading: Text?) -> StringTable {
  if line_ends.first_lone_cr(text, layout) is some(line) { fail Unreadable.lone_cr(line) }
  var rows = if layout is :quoted(separator) {
    quoted_rows(text, separator)
  } else {
    plain_rows(text, layout)
  }

  rows.retain(row => row.cells.size > 1 or not layouts.is_skipped(row.cells[0]))

  width = rows.first()?.cells.size else 2
  has_header = layout != :key_value and rows.first() is some(first) and is_header(first.cells)
  header = if has_header { some(rows.remove(0)) } else { none }
  column_names = header?.cells else List.filled_by(width, unnamed_column)
  text_column = headers.text_column(column_names, chosen_column, chosen_heading)

  // A row of the wrong size has lost a separator or gained one, so its text can't be trusted.
  for row in rows {
    if row.cells.size <= text_column { fail Unreadable.too_few_cells(row.line) }
    if row.cells.size > width { fail Unreadable.too_many_cells(row.line) }
  }

  lines = rows.map(row => row.to_line(text_column))
  StringTable { text, header, rows, layout, column_names, text_column, lines }
}

fn Row.to_line(self, text_column: Size) -> Line {
  Line { id: unicode.trim(@cells[0]), text: @cells[text_column] }
}

// Makes a line of a first row that only looked like a header.
pub fn StringTable.port_header(edit self) {
  claim @header_text() is none

  row = @header.take() else return
  @lines.insert(0, row.to_line(@text_column))
  @rows.insert(0, row)
  @has_ported_header = true
}

// Returns the header's cell in the text column, which isn't ported.
pub fn StringTable.header_text(self) -> Text? { (try @header).cells.get(@text_column) }

// Returns a column's cells, each with its row's identifier. The header's is among them, since that
// may be a line that only looked like a header.
pub fn StringTable.cells_in(self, column: Size) -> List<Line> {
  var cells = List<Line>()
  if @header is some(row) { cells.push(row.to_line(column)) }
  for row in @rows {
    if column < row.cells.size { cells.push(row.to_line(column)) }
  }

  cells
}

fn quoted_rows(text: Str, separator: csv.Separator) -> List<Row> {
  var reader = csv.reader(text, separator), rows = List<Row>()
  loop {
    has_row = reader.next() catch problem { fail Unreadable.bad_quotes(problem.line) }
    if not has_row { return rows }
    rows.push(Row { number: reader.row_number, line: reader.line, cells: copy reader.row })
  }
}

fn plain_rows(text: Str, layout: Layout) -> List<Row> {
  var rows = List<Row>(), line = 1
  for number, written in cut_plain_rows(text, layout) {
    content = written.trim_suffix("\n").trim_suffix("\r")
    rows.push(Row { number, line, cells: plain_cells(content, layout) })
    line += written.count("\n")
  }

  rows
}

fn plain_cells(line: Str, layout: Layout) -> List<Text> {
  if layout == :plain_tabs { return line.split('\t').list().map(unquote_if_tall) }
  (id, some(value)) = line.cut('=') else return ["{line}"]
  ["{id}", "{value.trim_start()}"]
}

// Returns the table with a new text for each line, or none if its layout can't hold one of them.
pub fn StringTable.with_texts(self, texts: [Text]) -> Text? {
  require texts.size == @lines.size

  // What's written reads back with the same identifiers in the same order, each with its new text.
  claim if result is some(written) { @reads_back(written, texts) }

  written = if @layout is :quoted(separator) {
    @write_quoted(texts, separator)
  } else {
    @write_plain(texts)
  }

  if @reads_back(written, texts) { written } else { none }
}

pub fn StringTable.reads_back(self, written: Str, texts: [Text]) -> Bool {
  var again = read_as(written, @layout, @text_column, none) catch _ { return false }
  if @has_ported_header { again.port_header() }
  again.lines.map(line => line.id) == @lines.map(line => line.id)
    and again.lines.map(line => line.text) == texts
}

// The game reads this file, so a cell isn't guarded against a spreadsheet's formulas.
fn StringTable.write_quoted(self, texts: [Text], separator: csv.Separator) -> Text {
  var changes = List<csv.Change>()
  for at, row in @rows {
    if texts[at] != @lines[at].text { changes.push(:set(row.number, @text_column, texts[at])) }
  }

  csv.with_changes(@text, csv.Writer.for_programs(separator), changes) catch _ {
    panic("this text has been read once")
  }
}

fn StringTable.write_plain(self, texts: [Text]) -> Text {
  var written = cut_plain_rows(@text, @layout).map(line => "{line}")
  for at, row in @rows {
    line = written[row.number]
    later_cells = row.cells[@text_column + 1..].sum(cell => quote_if_tall(cell).size + 1)
    end = line.trim_suffix("\n").trim_suffix("\r").size - later_cells
    old_text = @lines[at].text
    cell = if is_tall(old_text) { quote_if_tall(texts[at]) } else { texts[at] }
    written[row.number] = "{line[..end - quote_if_tall(old_text).size]}{cell}{line[end..]}"
  }

  written.join("")
}
