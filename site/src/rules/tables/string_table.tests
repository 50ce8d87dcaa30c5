import ./helpers { Style, lines_of }

test "a damaged row is reported by its line" {
  expect read("ONE\tTak\n\nTWO Nie") fails Unreadable.too_few_cells(3)
  expect read("id,pl\nONE,Tak, tak") fails Unreadable.too_many_cells(2)
  expect read("id,pl\nONE,\"Tak") fails Unreadable.bad_quotes(2)
}

test "an empty table has no lines" { expect lines_of(each("", " \n", "id\tpl")).is_empty() }

test "only the text changes, byte for byte" {
  before = each(
    "\u{feff}id;pl;note\r\n\" 007\";stare;\"a;b\"\r\n\r\n=B;\"inne\";\r\n",
    "# Uwaga\n007\tstare\t5\" ekran\r\n=B\tinne",
    "; Uwaga\n007 =  stare\r\n\nB=inne\n",
  )
  expect read(before).with_texts(["nowe", "inne"]) == before.replace("stare", "nowe")
}

test "a new text is quoted if it needs to be" {
  expect read("id,pl\nA,x\n").with_texts(["a, \"b\""]) == "id,pl\nA,\"a, \"\"b\"\"\"\n"
}

test "a text that would add a row is never written" {
  expect read("A=x").with_texts(["x\nB=y"]) is none
}

table OddId | text: Str {
  padded    | " 007 "
  name      | "przycisk A"
  variable  | `{żółw}.%s`
  formula   | "+1e3"
  heading   | "id"
}

table OddText | text: Str {
  empty       | ""
  like_an_id  | "przycisk A"
  equation    | "a=b "
  polish      | `Żółć\n{0}`
}

data DrawnRow { id: OddId, before: OddText, after: OddText, is_crlf: Bool, follows_blank: Bool }

fn table_of(style: Style, rows: [DrawnRow], pick: fn(DrawnRow) -> OddText) -> Text {
  var text: Text = style.top
  for row in rows {
    line_end = if row.is_crlf { "\r\n" } else { "\n" }
    if row.follows_blank { text.add(line_end) }
    text.add("{line_end}{row.id.text}{style.joint}{pick(row).text}{style.after}")
  }

  text
}

test "in any layout, the export is the same table with the new texts" (
  style: Style,
  rows: List<DrawnRow>,
  ends_in_newline: Bool,
) {
  end = if ends_in_newline { "\n" } else { "" }
  strings = read(table_of(style, rows, row => row.before) + end)
  var texts = rows.map(row => "{row.after.text}")
  if style == :key_value { texts.insert(0, "Nic") }
  expect strings.with_texts(texts) == table_of(style, rows, row => row.after) + end
}

test "the check before an export refuses any other identifiers or texts" {
  strings = read("A=x\nB=y")
  expect strings.reads_back("A=new\nB=y", ["new", "y"])
  damaged = each("a=new\nB=y", "B=new\nA=y", "A=x\nB=y", "A=new", "A=new\nB", "A=new\nB=y\nC=z")
  expect not strings.reads_back(damaged, ["new", "y"])
}

// A cell as a spreadsheet copies it, and the text that's in it.
table Cell      | written: Str                   | text: Str {
  empty         | ""                             | ""
  word          | "Nic"                          | "Nic"
  inner_quotes  | `Karczma "Pod Dębem"`          | `Karczma "Pod Dębem"`
  whole_quote   | `"Stój"`                       | `"Stój"`
  opening_quote | `"Idź tam,`                    | `"Idź tam,`
  closing_quote | `i wróć."`                     | `i wróć."`
  two_lines     | "\"Raz\nDwa\""                 | "Raz\nDwa"
  crlf          | "\"Raz\r\n\r\n# Trzy\""        | "Raz\r\n\r\n# Trzy"
  own_quotes    | "\"\"\"Raz\"\"\n\"\"Dwa\"\"\"" | "\"Raz\"\n\"Dwa\""
  last_break    | "\"Raz\n\""                    | "Raz\n"
}

data TabRow { text: Cell, note: Cell, is_crlf: Bool }

// The header has a stray quote, whatever the other rows have.
fn table_of_tabs(rows: [TabRow], has_notes: Bool, text_of: fn(TabRow) -> Text) -> Text {
  var text = if has_notes { "id\tpl\t5\" ekran" } else { "id\t5\" ekran" }
  for number, row in rows {
    text.add("{if row.is_crlf { "\r\n" } else { "\n" }}ROW_{number}\t{text_of(row)}")
    if has_notes { text.add("\t{row.note.written}") }
  }

  text
}

test "whatever quotes a table of tabs has, each cell is read whole, and written back in its place" (
  rows: List<TabRow>,
  has_notes: Bool,
) {
  end = each("", "\n", "\r\n")
  strings = read(table_of_tabs(rows, has_notes, row => row.text.written) + end)
  expect strings.lines
    == List.filled_by(rows.size, at => Line { id: "ROW_{at}", text: rows[at].text.text })
  expect strings.with_texts(rows.map(row => row.text.text.replace("a", "ąę")))
    == table_of_tabs(rows, has_notes, row => row.text.written.replace("a", "ąę")) + end
}

test "a quote that doesn't make a cell of several lines leaves its next line as a row" {
  cell =
    each("\"Raz\nDwa", "\"Raz\nDwa\" i", "\"Raz \"i\"\nDwa\"", " \"Raz\nDwa\"", "\"Raz\nDwa\"\"")
  expect read("ONE\t5\"\nTWO\t{cell}") fails Unreadable.too_few_cells(3)
}

test "a damaged row is reported by its line, after a cell of several" {
  expect read("ONE\t5\"\nTWO\t\"Raz\nDwa\"\nTHREE") fails Unreadable.too_few_cells(4)
}

test "beside a stray quote, a cell keeps its quotes while it has several lines, and never gains them" {
  strings = read("A\t5\"\nB\t\"Raz\nDwa\"")
  expect strings.with_texts(["\"x\"", "\"y\"\nz"]) == "A\t\"x\"\nB\t\"\"\"y\"\"\nz\""
  expect strings.with_texts(["x", "y \"z\""]) == "A\tx\nB\ty \"z\""
  expect strings.with_texts(["x\ny", "z"]) is none
}

table RowEnd | text: Str {
  lf         | "\n"
  crlf       | "\r\n"
  cr         | "\r"
  cr_crlf    | "\r\r\n"
}

data EndedRow { end: RowEnd, break_in_cell: RowEnd? }

test "in any layout, a table has just its rows' identifiers, or is refused at the first that ends in a lone CR" (
  style: Style,
  top_end: RowEnd,
  rows: List<EndedRow>,
) {
  var text = "{style.top}{top_end.text}", refused_at: Int? = none
  var ids: List<Text> = if style == :key_value { ["FIRST"] } else { [] }
  if top_end is :cr | :cr_crlf { refused_at = style.top.lines().size }
  for number, row in rows {
    cell = if style != :key_value and row.break_in_cell is some(inside) {
      "\"Raz{inside.text}Dwa\""
    } else {
      "Nic"
    }

    ids.push("HUD.RT{number}")
    text.add("HUD.RT{number}{style.joint}{cell}{style.after}")
    if refused_at is none and row.end is :cr | :cr_crlf {
      refused_at = line_ends.as_shown(text).lines().size
    }

    text.add(row.end.text)
  }

  if refused_at is some(line) {
    expect read(text) fails Unreadable.lone_cr(line)
  } else {
    expect read(text).lines.map(line => line.id) == ids
  }
}

test "a quote shields a CR only if it opens a quoted cell" {
  text = each(
    "A=\"x\ry\"\n",
    "A,5\" x\rB,5\" y\n",
    "A\t5\"\rB\t\"x\"\n",
    "A\t\"x\rB\ty\"\nC\t5\"",
    "# \"x\rA=y\"",
  )
  expect read(text) fails Unreadable.lone_cr(1)
}

test "any run of signs is refused, or is written back as it was" (picks: List<u8>) {
  signs = ["\t", "\n", "\r", "\r\n", "\"", "\"", ",", "=", "ż"]
  text = each("", "id\t5\"\nA\t") + picks.map(pick => signs[Int(pick) % signs.size]).join("")
  strings = read(text) catch _ { return }
  expect strings.with_texts(strings.lines.map(line => line.text)) == text
}

test "a CR inside a quoted cell is part of its text" {
  text = "id,pl\nA,\"Raz\rDwa\"\nB,Nic\n"
  expect lines_of(text) == ["A:Raz\rDwa", "B:Nic"]
  expect read(text).with_texts(["Trzy\rDwa", "Nic"]) == text.replace("Raz", "Trzy")
}
