test "in any plain table, writing each cell's own text over it changes nothing" (picks: List<u8>) {
  signs = ["\t", "\n", "\r", "\r\n", "\"", "\"", ",", "=", " ", "ż", "\t\"a\n\"\"\"\t"]
  text = picks.map(pick => signs[Int(pick) % signs.size]).join("")
  layout = each(Layout.plain_tabs, Layout.key_value)
  found = read(text, layout) catch _ { return }
  for row in found {
    for column in 1..row.cells.size {
      change = Change { number: row.number, text: row.cells[column] }
      expect write(text, layout, column, [change]) == text
    }
  }
}

test "a cell is found between others that have quotes and breaks" {
  text = "A\t\"x\n\"\"x\"\"\"\t5\"\t\"y\r\ny\"\r\nB\tz"
  expect write(text, :plain_tabs, 2, [Change { number: 0, text: "6" }]) == text.replace("5\"", "6")
}
