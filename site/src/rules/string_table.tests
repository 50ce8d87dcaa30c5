fn lines_of(text: Str) -> List<Text> { read(text).lines.map(line => "{line.id}:{line.text}") }

test "tabs, commas, semicolons and key=value are all read" {
  text = each(
    "ONE\tTak, tak\nTWO\tNie",
    "id,text\r\nONE,\"Tak, tak\"\r\nTWO,Nie\r\n",
    "\u{feff}Key;en;PL\nONE;Yes;Tak, tak\n\nTWO;No;Nie",
    "Term|English|Polish\nONE|Yes|Tak, tak\nTWO|No|Nie",
    "# Menu\n[main]\nONE = Tak, tak\r\nTWO=Nie",
  )
  expect lines_of(text) == ["ONE:Tak, tak", "TWO:Nie"]
}

test "a quote in a table of tabs may be just text" {
  expect lines_of("ONE\t\"Stój\", rzekł") == ["ONE:\"Stój\", rzekł"]
}

test "lines of key=value have no header" {
  (id, text) = each(("KEY", "Weź klucz przyciskiem X"), ("LANGUAGE", "Polski"))
  expect lines_of("{id}={text}") == ["{id}:{text}"]
}

test "another column can be chosen, if the table has it" {
  expect read("id,pl,new\nA,x,y", text_column: 2).lines[0].text == "y"
  expect read("id,pl,new\nA,x,y", text_column: each(0, 3)).lines[0].text == "x"
}

test "a damaged row is reported by its line" {
  expect read("ONE\tTak\n\nTWO Nie") fails Unreadable.too_few_cells(3)
  expect read("id,pl\nONE,Tak, tak") fails Unreadable.too_many_cells(2)
  expect read("id,pl\nONE,\"Tak") fails Unreadable.bad_quotes(2)
}

test "an empty table has no lines" { expect lines_of(each("", " \n", "id\tpl")).is_empty() }

test "only the text changes, byte for byte" {
  before = each(
    "\u{feff}id;pl;note\r\n\" 007\";stare;\"a;b\"\r\n\r\n=B;\"inne\";\r\n",
    "# Uwaga\n007\tstare\t5\" ekran\r\n=B\tinne",
    "; Uwaga\n007 =  stare\r\n\nB=inne\n",
  )
  expect read(before).with_texts(["nowe", "inne"]) == before.replace("stare", "nowe")
}

test "a new text is quoted if it needs to be" {
  expect read("id,pl\nA,x\n").with_texts(["a, \"b\""]) == "id,pl\nA,\"a, \"\"b\"\"\"\n"
}

test "a text that a layout can hold is always written" (picks: List<u8>) {
  signs = ["\t", "\n", "\r", "\"", ",", "=", " ", "ż", "#"]
  text = picks.map(pick => signs[Int(pick) % signs.size]).join("")
  for source in [
    "id,pl\nA,x\nB,y", "A\tx\nB\ty", "A\t5\"\nB\ty", "A\t\"x\nx\"\nB\t5\"", "A=x\nB=y",
  ] {
    strings = read(source)
    if strings.layout.can_hold(text, strings.lines[0].text) {
      expect strings.with_texts([copy text, "y"]) is not none
    }
  }
}

test "a text that would add a row is never written" {
  expect read("A=x").with_texts(["x\nB=y"]) is none
}

table Style  | top: Str            | joint: Str | after: Str {
  commas     | "id,pl,note"        | ","        | `,"a, ""b"""`
  semicolons | "\u{feff}Key;en;PL" | ";Yes;"    | ""
  tabs       | "id\tpl\tnote"      | "\t"       | "\t"
  plain_tabs | "id\tpl\t5\" ekran" | "\t"       | "\tż"
  key_value  | "[main]\nFIRST=Nic" | " =  "     | ""
}

table OddId | text: Str {
  padded    | " 007 "
  name      | "przycisk A"
  variable  | `{żółw}.%s`
  formula   | "+1e3"
  heading   | "id"
}

table OddText | text: Str {
  empty       | ""
  like_an_id  | "przycisk A"
  equation    | "a=b "
  polish      | `Żółć\n{0}`
}

data DrawnRow { id: OddId, before: OddText, after: OddText, is_crlf: Bool, follows_blank: Bool }

fn table_of(style: Style, rows: [DrawnRow], pick: fn(DrawnRow) -> OddText) -> Text {
  var text: Text = style.top
  for row in rows {
    line_end = if row.is_crlf { "\r\n" } else { "\n" }
    if row.follows_blank { text.add(line_end) }
    text.add("{line_end}{row.id.text}{style.joint}{pick(row).text}{style.after}")
  }

  text
}

test "in any layout, the export is the same table with the new texts" (
  style: Style,
  rows: List<DrawnRow>,
  ends_in_newline: Bool,
) {
  end = if ends_in_newline { "\n" } else { "" }
  strings = read(table_of(style, rows, row => row.before) + end)
  var texts = rows.map(row => "{row.after.text}")
  if style == :key_value { texts.insert(0, "Nic") }
  expect strings.with_texts(texts) == table_of(style, rows, row => row.after) + end
}

test "the check before an export refuses any other identifiers or texts" {
  strings = read("A=x\nB=y")
  expect strings.reads_back("A=new\nB=y", ["new", "y"])
  damaged = each("a=new\nB=y", "B=new\nA=y", "A=x\nB=y", "A=new", "A=new\nB", "A=new\nB=y\nC=z")
  expect not strings.reads_back(damaged, ["new", "y"])
}

test "commas in the text don't hide a table's semicolons" {
  expect lines_of("ONE;Naciśnij A, aby skoczyć, i biegnij\nTWO;Naciśnij B, aby uciec")
    == ["ONE:Naciśnij A, aby skoczyć, i biegnij", "TWO:Naciśnij B, aby uciec"]
}

test "key=value lines may be lined up with tabs" {
  expect lines_of("ONE\t\t= Naciśnij A\nANOTHER\t=\tNaciśnij B")
    == ["ONE:Naciśnij A", "ANOTHER:Naciśnij B"]
}

test "every identifier may start as a comment does" {
  expect lines_of("# Menu\n#STR_1,Naciśnij A") == ["#STR_1:Naciśnij A"]
}

table Joint | text: Str | own_sign: Str {
  comma     | ","       | ","
  semicolon | ";"       | ";"
  bar       | "|"       | "|"
  tab       | "\t"      | "\t"
  equals    | "="       | ""
  lined_up  | "\t\t= "  | ""
}

table Prefix | text: Str {
  nothing    | ""
  hash       | "#"
}

type Signs = List<u8> where it.size <= 6

test "whatever signs are in its texts, a table with no header is cut after its identifiers" (
  joint: Joint,
  prefix: Prefix,
  is_quoted: Bool,
  rows: List<Signs>,
) {
  signs = [", ", ",", "; ", " | ", "=", "1,5"]
  var source = "", wanted = List<Text>()
  for number, picks in rows {
    text = "Skok{picks.map(pick => signs[Int(pick) % signs.size]).join("i")}."
    has_quotes = not joint.own_sign.is_empty() and (is_quoted or text.contains(joint.own_sign))
    cell = if has_quotes { "\"{text}\"" } else { "{text}" }
    source.add("{prefix.text}LINE_{number}{joint.text}{cell}\n")
    wanted.push("{prefix.text}LINE_{number}:{text}")
  }

  expect lines_of(source) == wanted
}

test "a cell of a table of tabs may start with an equals sign, or have a comma" {
  expect lines_of("TITLE\t=== MENU ===\nONE\tNic") == ["TITLE:=== MENU ===", "ONE:Nic"]
  expect lines_of("Yes, sir\tTak jest") == ["Yes, sir:Tak jest"]
  expect lines_of("\"Yes, sir\";Tak jest") == ["Yes, sir:Tak jest"]
}

table Brackets | text: Str {
  button       | "[A]"
  indented     | "  [menu główne]"
  doubled      | "[[poziom]]"
  indexed      | "[poziom[0].menu]"
}

table Remainder | text: Str            | is_prose: Bool {
  nothing       | ""                   | false
  spaces        | " \u{a0}"            | false
  hash          | " # główne"          | false
  slashes       | "// [A] Skok"        | false
  words         | " Skok"              | true
  touching      | "Skok"               | true
  second_button | " [B]"               | true
  chord         | "+[B] Unik # szybko" | true
  mark          | ":"                  | true
}

test "in any layout, a row in brackets is skipped just if at most a comment follows them" (
  style: Style,
  brackets: Brackets,
  remainder: Remainder,
  is_first: Bool,
) {
  rest = "{style.top.trim_prefix("\u{feff}")}\nONE{style.joint}Nic{style.after}"
  row = "{brackets.text}{remainder.text}"
  text = if is_first { "{row}\r\n{rest}" } else { "{rest}\n{row}" }
  if remainder.is_prose {
    _ = read(text) catch problem {
      expect problem == :too_few_cells(if is_first { 1 } else { rest.lines().size + 1 })
      return
    }

    panic("the row was passed over")
  } else {
    expect lines_of(text) == lines_of(rest)
  }
}

test "an identifier may start with brackets" {
  expect lines_of("[menu]OK=Tak; nie\nONE=Nic") == ["[menu]OK:Tak; nie", "ONE:Nic"]
  expect lines_of("[menu] a, b=Tak\nONE=Nic") == ["[menu] a, b:Tak", "ONE:Nic"]
}

// A cell as a spreadsheet copies it, and the text that's in it.
table Cell      | written: Str                   | text: Str {
  empty         | ""                             | ""
  word          | "Nic"                          | "Nic"
  inner_quotes  | `Karczma "Pod Dębem"`          | `Karczma "Pod Dębem"`
  whole_quote   | `"Stój"`                       | `"Stój"`
  opening_quote | `"Idź tam,`                    | `"Idź tam,`
  closing_quote | `i wróć."`                     | `i wróć."`
  two_lines     | "\"Raz\nDwa\""                 | "Raz\nDwa"
  crlf          | "\"Raz\r\n\r\n# Trzy\""        | "Raz\r\n\r\n# Trzy"
  own_quotes    | "\"\"\"Raz\"\"\n\"\"Dwa\"\"\"" | "\"Raz\"\n\"Dwa\""
  last_break    | "\"Raz\n\""                    | "Raz\n"
}

data TabRow { text: Cell, note: Cell, is_crlf: Bool }

// The header has a stray quote, whatever the other rows have.
fn table_of_tabs(rows: [TabRow], has_notes: Bool, text_of: fn(TabRow) -> Text) -> Text {
  var text = if has_notes { "id\tpl\t5\" ekran" } else { "id\t5\" ekran" }
  for number, row in rows {
    text.add("{if row.is_crlf { "\r\n" } else { "\n" }}ROW_{number}\t{text_of(row)}")
    if has_notes { text.add("\t{row.note.written}") }
  }

  text
}

test "whatever quotes a table of tabs has, each cell is read whole, and written back in its place" (
  rows: List<TabRow>,
  has_notes: Bool,
) {
  end = each("", "\n", "\r\n")
  strings = read(table_of_tabs(rows, has_notes, row => row.text.written) + end)
  expect strings.lines
    == List.filled_by(rows.size, at => Line { id: "ROW_{at}", text: rows[at].text.text })
  expect strings.with_texts(rows.map(row => row.text.text.replace("a", "ąę")))
    == table_of_tabs(rows, has_notes, row => row.text.written.replace("a", "ąę")) + end
}

test "a quote that doesn't make a cell of several lines leaves its next line as a row" {
  cell =
    each("\"Raz\nDwa", "\"Raz\nDwa\" i", "\"Raz \"i\"\nDwa\"", " \"Raz\nDwa\"", "\"Raz\nDwa\"\"")
  expect read("ONE\t5\"\nTWO\t{cell}") fails Unreadable.too_few_cells(3)
}

test "a damaged row is reported by its line, after a cell of several" {
  expect read("ONE\t5\"\nTWO\t\"Raz\nDwa\"\nTHREE") fails Unreadable.too_few_cells(4)
}

test "beside a stray quote, a cell keeps its quotes while it has several lines, and never gains them" {
  strings = read("A\t5\"\nB\t\"Raz\nDwa\"")
  expect strings.with_texts(["\"x\"", "\"y\"\nz"]) == "A\t\"x\"\nB\t\"\"\"y\"\"\nz\""
  expect strings.with_texts(["x", "y \"z\""]) == "A\tx\nB\ty \"z\""
  expect strings.with_texts(["x\ny", "z"]) is none
}

table RowEnd | text: Str {
  lf         | "\n"
  crlf       | "\r\n"
  cr         | "\r"
  cr_crlf    | "\r\r\n"
}

data EndedRow { end: RowEnd, break_in_cell: RowEnd? }

test "in any layout, a table has just its rows' identifiers, or is refused at the first that ends in a lone CR" (
  style: Style,
  top_end: RowEnd,
  rows: List<EndedRow>,
) {
  var text = "{style.top}{top_end.text}", refused_at: Int? = none
  var ids: List<Text> = if style == :key_value { ["FIRST"] } else { [] }
  if top_end is :cr | :cr_crlf { refused_at = style.top.lines().size }
  for number, row in rows {
    cell = if style != :key_value and row.break_in_cell is some(inside) {
      "\"Raz{inside.text}Dwa\""
    } else {
      "Nic"
    }

    ids.push("HUD.RT{number}")
    text.add("HUD.RT{number}{style.joint}{cell}{style.after}")
    if refused_at is none and row.end is :cr | :cr_crlf {
      refused_at = line_ends.as_shown(text).lines().size
    }

    text.add(row.end.text)
  }

  if refused_at is some(line) {
    expect read(text) fails Unreadable.lone_cr(line)
  } else {
    expect read(text).lines.map(line => line.id) == ids
  }
}

test "a quote shields a CR only if it opens a quoted cell" {
  text = each(
    "A=\"x\ry\"\n",
    "A,5\" x\rB,5\" y\n",
    "A\t5\"\rB\t\"x\"\n",
    "A\t\"x\rB\ty\"\nC\t5\"",
    "# \"x\rA=y\"",
  )
  expect read(text) fails Unreadable.lone_cr(1)
}

test "any run of signs is refused, or is written back as it was" (picks: List<u8>) {
  signs = ["\t", "\n", "\r", "\r\n", "\"", "\"", ",", "=", "ż"]
  text = each("", "id\t5\"\nA\t") + picks.map(pick => signs[Int(pick) % signs.size]).join("")
  strings = read(text) catch _ { return }
  expect strings.with_texts(strings.lines.map(line => line.text)) == text
}

test "a CR inside a quoted cell is part of its text" {
  text = "id,pl\nA,\"Raz\rDwa\"\nB,Nic\n"
  expect lines_of(text) == ["A:Raz\rDwa", "B:Nic"]
  expect read(text).with_texts(["Trzy\rDwa", "Nic"]) == text.replace("Raz", "Trzy")
}
