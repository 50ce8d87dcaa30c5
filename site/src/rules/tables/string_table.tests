import ./helpers { Style, lines_of }

test "a damaged row is reported by its line" {
  expect read("ONE\tTak\n\nTWO Nie") fails Unreadable.too_few_cells(3)
  expect read("id,pl\nONE,Tak, tak") fails Unreadable.too_many_cells(2)
  expect read("id,pl\nONE,\"Tak") fails Unreadable.bad_quotes(2)
}

test "an empty table has no lines" { expect lines_of(each("", " \n", "id\tpl")).is_empty() }

test "only the text changes, byte for byte" {
  before = each(
    "\u{feff}id;pl;note\r\n\" 007\";stare;\"a;b\"\r\n\r\n=B;\"inne\";\r\n",
    "# Uwaga\n007\tstare\t5\" ekran\r\n=B\tinne",
    "; Uwaga\n007 =  stare\r\n\nB=inne\n",
  )
  expect read(before).with_texts(["nowe", "inne"]) == before.replace("stare", "nowe")
}

test "a new text is quoted if it needs to be" {
  expect read("id,pl\nA,x\n").with_texts(["a, \"b\""]) == "id,pl\nA,\"a, \"\"b\"\"\"\n"
}

test "a text that would add a row is never written" {
  expect read("A=x").with_texts(["x\nB=y"]) is none
}

table OddId | text: Str {
  padded    | " 007 "
  name      | "przycisk A"
  variable  | `{żółw}.%s`
  formula   | "+1e3"
  heading   | "id"
}

table OddText | text: Str {
  empty       | ""
  like_an_id  | "przycisk A"
  equation    | "a=b "
  polish      | `Żółć\n{0}`
}

data DrawnRow { id: OddId, before: OddText, after: OddText, is_crlf: Bool, follows_blank: Bool }

fn table_of(style: Style, rows: [DrawnRow], pick: fn(DrawnRow) -> OddText) -> Text {
  var text: Text = style.top
  for row in rows {
    line_end = if row.is_crlf { "\r\n" } else { "\n" }
    if row.follows_blank { text.add(line_end) }
    text.add("{line_end}{row.id.text}{style.joint}{pick(row).text}{style.after}")
  }

  text
}

test "in any layout, the export is the same table with the new texts" (
  style: Style,
  rows: List<DrawnRow>,
  ends_in_newline: Bool,
) {
  end = if ends_in_newline { "\n" } else { "" }
  strings = read(table_of(style, rows, row => row.before) + end)
  var texts = rows.map(row => "{row.after.text}")
  if style == :key_value { texts.insert(0, "Nic") }
  expect strings.with_texts(texts) == table_of(style, rows, row => row.after) + end
}

test "the check before an export refuses any other identifiers or texts" {
  strings = read("A=x\nB=y")
  expect strings.reads_back("A=new\nB=y", ["new", "y"])
  damaged = each("a=new\nB=y", "B=new\nA=y", "A=x\nB=y", "A=new", "A=new\nB", "A=new\nB=y\nC=z")
  expect not strings.reads_back(damaged, ["new", "y"])
}

test "any run of signs is refused, or is written back as it was" (picks: List<u8>) {
  signs = ["\t", "\n", "\r", "\r\n", "\"", "\"", ",", "=", "ż"]
  text = each("", "id\t5\"\nA\t") + picks.map(pick => signs[Int(pick) % signs.size]).join("")
  strings = read(text) catch _ { return }
  expect strings.with_texts(strings.lines.map(line => line.text)) == text
}
