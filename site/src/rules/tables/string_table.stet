// Reads a pasted string table, and writes it back with new text and nothing else changed.
import csv
import unicode
import ../porting { Line }
import ./headers { is_header, unnamed_column }
import ./layouts { Layout }
import ./line_ends

pub type Unreadable =
  | lone_cr(line: Int)
  | bad_quotes(line: Int)
  | too_few_cells(line: Int)
  | too_many_cells(line: Int)

// `number` counts rows as the layout's writer does, and `line` counts lines as a person does.
data Row { number: Size, line: Int, cells: List<Text> }

// The identifiers are in the first column. `rows` has the row of each of the `lines`.
pub type StringTable {
  text: Text,
  header: Row?,
  has_ported_header: Bool = false,
  rows: List<Row>,
  pub readonly layout: Layout,
  pub readonly column_names: List<Text>,
  pub readonly text_column: Size,
  pub readonly lines: List<Line>,
}

const cell_ends = ascii_set("\t\n")

// Fails with an `Unreadable`. She may have chosen a `text_column`, which had the `text_heading`.
pub fn read(text: Str, text_column: Size? = none, text_heading: Text? = none) -> StringTable {
  read_as(text, layouts.guess(text), text_column, text_heading)
}

fn read_as(text: Str, layout: Layout, chosen_column: Size?, chosen_heading: Text?) -> StringTable {
  if first_lone_cr(text, layout) is some(line) { fail Unreadable.lone_cr(line) }
  var rows = if layout is :quoted(separator) {
    quoted_rows(text, separator)
  } else {
    plain_rows(text, layout)
  }

  rows.retain(row => row.cells.size > 1 or not layouts.is_skipped(row.cells[0]))

  width = rows.first()?.cells.size else 2
  has_header = layout != :key_value and rows.first() is some(first) and is_header(first.cells)
  header = if has_header { some(rows.remove(0)) } else { none }
  column_names = header?.cells else List.filled_by(width, unnamed_column)
  text_column = headers.text_column(column_names, chosen_column, chosen_heading)

  // A row of the wrong size has lost a separator or gained one, so its text can't be trusted.
  for row in rows {
    if row.cells.size <= text_column { fail Unreadable.too_few_cells(row.line) }
    if row.cells.size > width { fail Unreadable.too_many_cells(row.line) }
  }

  lines = rows.map(row => row.to_line(text_column))
  StringTable { text, header, rows, layout, column_names, text_column, lines }
}

// A game may or may not end a row at a CR that has no LF, so nothing says where its identifiers
// are. Returns the first line that ends in one, outside a quoted cell.
fn first_lone_cr(text: Str, layout: Layout) -> Int? {
  if text.count("\r") == text.count("\r\n") { return none }
  in_cells = breaks_in_cells(line_ends.as_shown(text), layout)
  for at, end in line_ends.ends_in(text) {
    if end == "\r" and not in_cells.has(at) { return at + 1 }
  }

  none
}

fn Row.to_line(self, text_column: Size) -> Line {
  Line { id: unicode.trim(@cells[0]), text: @cells[text_column] }
}

// Makes a line of a first row that only looked like a header.
pub fn StringTable.port_header(edit self) {
  claim @header_text() is none

  row = @header.take() else return
  @lines.insert(0, row.to_line(@text_column))
  @rows.insert(0, row)
  @has_ported_header = true
}

// Returns the header's cell in the text column, which isn't ported.
pub fn StringTable.header_text(self) -> Text? { (try @header).cells.get(@text_column) }

// Returns a column's cells, each with its row's identifier. The header's is among them, since that
// may be a line that only looked like a header.
pub fn StringTable.cells_in(self, column: Size) -> List<Line> {
  var cells = List<Line>()
  if @header is some(row) { cells.push(row.to_line(column)) }
  for row in @rows {
    if column < row.cells.size { cells.push(row.to_line(column)) }
  }

  cells
}

fn quoted_rows(text: Str, separator: csv.Separator) -> List<Row> {
  var reader = csv.reader(text, separator), rows = List<Row>()
  loop {
    has_row = reader.next() catch problem { fail Unreadable.bad_quotes(problem.line) }
    if not has_row { return rows }
    rows.push(Row { number: reader.row_number, line: reader.line, cells: copy reader.row })
  }
}

fn plain_rows(text: Str, layout: Layout) -> List<Row> {
  var rows = List<Row>(), line = 1
  for number, written in cut_rows(text, layout) {
    content = written.trim_suffix("\n").trim_suffix("\r")
    rows.push(Row { number, line, cells: plain_cells(content, layout) })
    line += written.count("\n")
  }

  rows
}

// Returns each row of a plain layout as it's written, with its line end.
fn cut_rows(text: Str, layout: Layout) -> List<Str> {
  if layout != :plain_tabs { return text.split_inclusive('\n') }
  var rows = List<Str>(), start = 0, at = 0
  loop {
    if tall_cell_size(text[at..]) is some(size) { at += size }
    end = at + (text[at..].bytes.find_in(cell_ends) else break)
    at = end + 1
    if text[end] == '\n' {
      rows.push(text[start..at])
      start = at
    }
  }

  if start < text.size { rows.push(text[start..]) }
  rows
}

// Returns the size of the cell of several lines that a text starts with, if it does. That opens
// with a quote, has no tab inside, doubles its own quotes, and closes right before a tab or a row's
// end.
fn tall_cell_size(text: Str) -> Int? {
  inside = (try text.strip_prefix("\"")).cut('\t').0
  var end = try inside.find('"')
  while inside.get(end + 1) == '"' { end += 2 + try inside[end + 2..].find('"') }
  ends_cell = inside.get(end + 1) is none | some('\n' | '\r')
  if ends_cell and is_tall(inside[..end]) { end + 2 } else { none }
}

pub fn is_tall(text: Str) -> Bool { text.has('\n') or text.has('\r') }

// These two are for `plain_tabs`, where a cell of one line is written just as it is.
fn unquote_if_tall(cell: Str) -> Text {
  if is_tall(cell) { cell[1..cell.size - 1].replace(`""`, `"`) } else { cell }
}

fn quote_if_tall(text: Str) -> Text {
  if is_tall(text) { "\"{text.replace(`"`, `""`)}\"" } else { text }
}

fn plain_cells(line: Str, layout: Layout) -> List<Text> {
  if layout == :plain_tabs { return line.split('\t').list().map(unquote_if_tall) }
  (id, some(value)) = line.cut('=') else return ["{line}"]
  ["{id}", "{value.trim_start()}"]
}

// Returns the table with a new text for each line, or none if its layout can't hold one of them.
pub fn StringTable.with_texts(self, texts: [Text]) -> Text? {
  require texts.size == @lines.size

  // What's written reads back with the same identifiers in the same order, each with its new text.
  claim if result is some(written) { @reads_back(written, texts) }

  written = if @layout is :quoted(separator) {
    @write_quoted(texts, separator)
  } else {
    @write_plain(texts)
  }

  if @reads_back(written, texts) { written } else { none }
}

pub fn StringTable.reads_back(self, written: Str, texts: [Text]) -> Bool {
  var again = read_as(written, @layout, @text_column, none) catch _ { return false }
  if @has_ported_header { again.port_header() }
  again.lines.map(line => line.id) == @lines.map(line => line.id)
    and again.lines.map(line => line.text) == texts
}

// The game reads this file, so a cell isn't guarded against a spreadsheet's formulas.
fn StringTable.write_quoted(self, texts: [Text], separator: csv.Separator) -> Text {
  var changes = List<csv.Change>()
  for at, row in @rows {
    if texts[at] != @lines[at].text { changes.push(:set(row.number, @text_column, texts[at])) }
  }

  csv.with_changes(@text, csv.Writer.for_programs(separator), changes) catch _ {
    panic("this text has been read once")
  }
}

fn StringTable.write_plain(self, texts: [Text]) -> Text {
  var written = cut_rows(@text, @layout).map(line => "{line}")
  for at, row in @rows {
    line = written[row.number]
    later_cells = row.cells[@text_column + 1..].sum(cell => quote_if_tall(cell).size + 1)
    end = line.trim_suffix("\n").trim_suffix("\r").size - later_cells
    old_text = @lines[at].text
    cell = if is_tall(old_text) { quote_if_tall(texts[at]) } else { texts[at] }
    written[row.number] = "{line[..end - quote_if_tall(old_text).size]}{cell}{line[end..]}"
  }

  written.join("")
}

// Returns a table's text after an edit in a field. `at_first` is its text when she began to type.
pub fn after_edit(typed: Str, before: Str, at_first: Str) -> Text {
  if not before.has('\r') and not at_first.has('\r') { return typed }
  shown = line_ends.as_shown(typed)
  in_cells = breaks_in_cells(shown, layouts.guess(shown))
  line_ends.restore(typed, before, at_first, at => not in_cells.has(at))
}

// Returns the lines that end inside a quoted cell. A table that she's typing may not be readable
// yet, so this doesn't go by its rows.
fn breaks_in_cells(text: Str, layout: Layout) -> Set<Int> {
  if layout is :quoted(separator) { return breaks_in_quotes(text, separator) }
  var found = Set<Int>(), line = 0
  for row in cut_rows(text, layout) {
    breaks = row.trim_suffix("\n").count("\n")
    for inside in line..line + breaks { found.add(inside) }
    line += breaks + 1
  }

  found
}

fn breaks_in_quotes(text: Str, separator: csv.Separator) -> Set<Int> {
  var found = Set<Int>(), line = 0, is_quoted = false, may_open = true
  for byte in text.trim_prefix("\u{feff}").bytes {
    if byte == '"' and (is_quoted or may_open) {
      is_quoted = not is_quoted
      may_open = true
      continue
    }

    may_open = byte == separator or byte == '\n'
    if byte == '\n' {
      if is_quoted { found.add(line) }
      line += 1
    }
  }

  found
}
