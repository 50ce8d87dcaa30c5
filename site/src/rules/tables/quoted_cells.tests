import ../porting { Line }
import ./rows { Unreadable }
import ./string_table { read }

// A cell as a spreadsheet copies it, and the text that's in it.
table Cell      | written: Str                   | text: Str {
  empty         | ""                             | ""
  word          | "Nic"                          | "Nic"
  inner_quotes  | `Karczma "Pod Dębem"`          | `Karczma "Pod Dębem"`
  whole_quote   | `"Stój"`                       | `"Stój"`
  opening_quote | `"Idź tam,`                    | `"Idź tam,`
  closing_quote | `i wróć."`                     | `i wróć."`
  two_lines     | "\"Raz\nDwa\""                 | "Raz\nDwa"
  crlf          | "\"Raz\r\n\r\n# Trzy\""        | "Raz\r\n\r\n# Trzy"
  own_quotes    | "\"\"\"Raz\"\"\n\"\"Dwa\"\"\"" | "\"Raz\"\n\"Dwa\""
  last_break    | "\"Raz\n\""                    | "Raz\n"
}

data TabRow { text: Cell, note: Cell, is_crlf: Bool }

// The header has a stray quote, whatever the other rows have.
fn table_of_tabs(rows: [TabRow], has_notes: Bool, text_of: fn(TabRow) -> Text) -> Text {
  var text = if has_notes { "id\tpl\t5\" ekran" } else { "id\t5\" ekran" }
  for number, row in rows {
    text.add("{if row.is_crlf { "\r\n" } else { "\n" }}ROW_{number}\t{text_of(row)}")
    if has_notes { text.add("\t{row.note.written}") }
  }

  text
}

test "whatever quotes a table of tabs has, each cell is read whole, and written back in its place" (
  rows: List<TabRow>,
  has_notes: Bool,
) {
  end = each("", "\n", "\r\n")
  strings = read(table_of_tabs(rows, has_notes, row => row.text.written) + end)
  expect strings.lines
    == List.filled_by(rows.size, at => Line { id: "ROW_{at}", text: rows[at].text.text })
  expect strings.with_texts(rows.map(row => row.text.text.replace("a", "ąę")))
    == table_of_tabs(rows, has_notes, row => row.text.written.replace("a", "ąę")) + end
}

test "a quote that doesn't make a cell of several lines leaves its next line as a row" {
  cell =
    each("\"Raz\nDwa", "\"Raz\nDwa\" i", "\"Raz \"i\"\nDwa\"", " \"Raz\nDwa\"", "\"Raz\nDwa\"\"")
  expect read("ONE\t5\"\nTWO\t{cell}") fails Unreadable.too_few_cells(3)
}

test "a damaged row is reported by its line, after a cell of several" {
  expect read("ONE\t5\"\nTWO\t\"Raz\nDwa\"\nTHREE") fails Unreadable.too_few_cells(4)
}

test "beside a stray quote, a cell keeps its quotes while it has several lines, and never gains them" {
  strings = read("A\t5\"\nB\t\"Raz\nDwa\"")
  expect strings.with_texts(["\"x\"", "\"y\"\nz"]) == "A\t\"x\"\nB\t\"\"\"y\"\"\nz\""
  expect strings.with_texts(["x", "y \"z\""]) == "A\tx\nB\ty \"z\""
  expect strings.with_texts(["x\ny", "z"]) is none
}

test "in any table that the CSV reader accepts, the same breaks are found inside cells" (
  picks: List<u8>,
) {
  signs = ["\n", "\n", ",", ",", "ż", "\"", "\"\"", "\"a\nb\"", "\"\n\"\"\n,\""]
  text = picks.map(pick => signs[Int(pick) % signs.size]).join("")
  var reader = csv.reader(text, ','), wanted = List<Int>()
  loop {
    has_row = reader.next() catch _ { return }
    if not has_row { break }
    for inside in 0..reader.row.sum(cell => cell.count("\n")) {
      wanted.push(reader.line - 1 + inside)
    }
  }

  expect breaks_in_quotes(text, ',') == Set.of(wanted)
}
