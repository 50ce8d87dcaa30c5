import ./helpers { Style, lines_of }
import ./rows { Unreadable }
import ./string_table { read }

table End | text: Str {
  lf      | "\n"
  crlf    | "\r\n"
}

type Change = keep | retype | remove | add_before

data DrawnRow { end: End, break_in_cell: End?, change: Change }

fn cells(number: Int, row: DrawnRow, word: Str) -> Text {
  cell_end = row.break_in_cell else return "ROW_{number},{word}"
  "ROW_{number},\"Raz {number}{cell_end.text}\"\"{word}\"\" {number}\""
}

test "after each edit of a table, what she didn't edit has its bytes, and new rows end as the first" (
  first: End,
  rows: List<DrawnRow>,
) {
  top = "\u{feff}\"id\nkey\",pl{first.text}"
  var written = List.filled_by(rows.size, at => "{cells(at, rows[at], "Dwa")}{rows[at].end.text}")
  at_first = top + written.join("")
  var text = copy at_first
  for at, row in rows {
    match row.change {
      :keep => continue
      :retype => written[at] = "{cells(at, row, "Trzy")}{row.end.text}"
      :remove => written[at] = ""
      :add_before => written[at] = "NEW_{at},\"Raz\nDwa\"{first.text}{written[at]}"
    }

    wanted = top + written.join("")
    text = after_edit(as_shown(wanted), text, at_first)
    expect text == wanted
  }
}

fn drawn_text(picks: [u8]) -> Text {
  signs = ["\r", "\n", "\r\n", "\"", ",", "\t", "=", "ż"]
  picks.map(pick => signs[Int(pick) % signs.size]).join("")
}

test "whatever the text was, the field goes on showing just what she typed" (
  at_first: List<u8>,
  before: List<u8>,
  after: List<u8>,
) {
  typed = as_shown(drawn_text(after))
  expect as_shown(after_edit(typed, drawn_text(before), drawn_text(at_first))) == typed
}

test "any text that's left alone, or cut and pasted back, has the same bytes" (picks: List<u8>) {
  text = drawn_text(picks)
  expect after_edit(as_shown(text), each(copy text, ""), text) == text
}

fn edited(before: Str, typed: Str) -> Text { after_edit(typed, before, before) }

test "edits in two places at once leave the rows between them" {
  expect edited("A,x\r\nB,\"y\r\ny\"\nC,z\n", "A,xx\nB,\"y\ny\"\nC,z\nD,w\n")
    == "A,xx\r\nB,\"y\r\ny\"\nC,z\nD,w\r\n"
}

test "a last row that had no end gets the first row's" {
  expect edited("A=x\r\nB=y", "A=x\nB=y\nC=z") == "A=x\r\nB=y\r\nC=z"
  expect edited("A=x\nB=y\r\nC=z", "A=x\nB=y\nC=z\n") == "A=x\nB=y\r\nC=z\n"
}

test "a quote that opens no cell doesn't change how a new row ends" {
  row = each("A=\"Stój", "A\t\"Stój", "A,5\" ekran")
  expect edited("{row}\r\n", "{row}\nB\n") == "{row}\r\nB\r\n"
}

test "a break in a cell that she hasn't closed yet is LF" {
  expect edited("A,x\r\nB,\"Raz", "A,x\nB,\"Raz\n") == "A,x\r\nB,\"Raz\n"
}

test "another table that's pasted into the emptied field has LF" {
  expect after_edit("B=y\nC=z\n", "", "A=x\r\n") == "B=y\nC=z\n"
}

test "a new row doesn't end as a blank line did, in a cell that she has removed" {
  expect after_edit("A,x\n\n", "A,x\r\n", "A,x\r\nB,\"Raz\n\nDwa\"\r\n") == "A,x\r\n\r\n"
}

test "beside a stray quote, a new break in a cell of several lines is LF, and a new row ends as others do" {
  expect edited("A\t\"x\ny\"\r\nB\t5\"\r\n", "A\t\"x\nz\ny\"\nB\t5\"\nC\tw\n")
    == "A\t\"x\nz\ny\"\r\nB\t5\"\r\nC\tw\r\n"
}

test "another table that's pasted over one with lone CRs has none, but an edited cell keeps its own" {
  expect edited("A=x\rB=y\r", "C=z\nD=w\n") == "C=z\nD=w\n"
  expect edited("A,\"x\ry\"\n", "A,\"xx\ny\"\n") == "A,\"xx\ry\"\n"
}

table RowEnd | text: Str {
  lf         | "\n"
  crlf       | "\r\n"
  cr         | "\r"
  cr_crlf    | "\r\r\n"
}

data EndedRow { end: RowEnd, break_in_cell: RowEnd? }

test "in any layout, a table has just its rows' identifiers, or is refused at the first that ends in a lone CR" (
  style: Style,
  top_end: RowEnd,
  rows: List<EndedRow>,
) {
  var text = "{style.top}{top_end.text}", refused_at: Int? = none
  var ids: List<Text> = if style == :key_value { ["FIRST"] } else { [] }
  if top_end is :cr | :cr_crlf { refused_at = style.top.lines().size }
  for number, row in rows {
    cell = if style != :key_value and row.break_in_cell is some(inside) {
      "\"Raz{inside.text}Dwa\""
    } else {
      "Nic"
    }

    ids.push("HUD.RT{number}")
    text.add("HUD.RT{number}{style.joint}{cell}{style.after}")
    if refused_at is none and row.end is :cr | :cr_crlf { refused_at = as_shown(text).lines().size }

    text.add(row.end.text)
  }

  if refused_at is some(line) {
    expect read(text) fails Unreadable.lone_cr(line)
  } else {
    expect read(text).lines.map(line => line.id) == ids
  }
}

test "a quote shields a CR only if it opens a quoted cell" {
  text = each(
    "A=\"x\ry\"\n",
    "A,5\" x\rB,5\" y\n",
    "A\t5\"\rB\t\"x\"\n",
    "A\t\"x\rB\ty\"\nC\t5\"",
    "# \"x\rA=y\"",
  )
  expect read(text) fails Unreadable.lone_cr(1)
}

test "a CR inside a quoted cell is part of its text" {
  text = "id,pl\nA,\"Raz\rDwa\"\nB,Nic\n"
  expect lines_of(text) == ["A:Raz\rDwa", "B:Nic"]
  expect read(text).with_texts(["Trzy\rDwa", "Nic"]) == text.replace("Raz", "Trzy")
}
