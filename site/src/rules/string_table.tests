fn lines_of(text: Str) -> List<Text> { read(text).lines.map(line => "{line.id}:{line.text}") }

test "tabs, commas, semicolons and key=value are all read" {
  text = each(
    "ONE\tTak, tak\nTWO\tNie",
    "id,text\r\nONE,\"Tak, tak\"\r\nTWO,Nie\r\n",
    "\u{feff}Key;en;PL\nONE;Yes;Tak, tak\n\nTWO;No;Nie",
    "Term|English|Polish\nONE|Yes|Tak, tak\nTWO|No|Nie",
    "# Menu\n[main]\nONE = Tak, tak\r\nTWO=Nie",
  )
  expect lines_of(text) == ["ONE:Tak, tak", "TWO:Nie"]
}

test "a quote in a table of tabs may be just text" {
  expect lines_of("ONE\t\"Stój\", rzekł") == ["ONE:\"Stój\", rzekł"]
}

test "another column can be chosen, if the table has it" {
  expect read("id,pl,new\nA,x,y", text_column: 2).lines[0].text == "y"
  expect read("id,pl,new\nA,x,y", text_column: each(0, 3)).lines[0].text == "x"
}

test "a damaged row is reported by its line" {
  expect read("ONE\tTak\n\nTWO Nie") fails Unreadable.too_few_cells(3)
  expect read("id,pl\nONE,Tak, tak") fails Unreadable.too_many_cells(2)
  expect read("id,pl\nONE,\"Tak") fails Unreadable.bad_quotes(2)
}

test "an empty table has no lines" { expect lines_of(each("", " \n", "id\tpl")).is_empty() }

test "only the text changes, byte for byte" {
  before = each(
    "\u{feff}id;pl;note\r\n\" 007\";stare;\"a;b\"\r\n\r\n=B;\"inne\";\r\n",
    "# Uwaga\n007\tstare\t5\" ekran\r\n=B\tinne",
    "; Uwaga\n007 =  stare\r\n\nB=inne\n",
  )
  expect read(before).with_texts(["nowe", "inne"]) == before.replace("stare", "nowe")
}

test "a new text is quoted if it needs to be" {
  expect read("id,pl\nA,x\n").with_texts(["a, \"b\""]) == "id,pl\nA,\"a, \"\"b\"\"\"\n"
}

test "a text that a layout can hold is always written" (picks: List<u8>) {
  signs = ["\t", "\n", "\r", "\"", ",", "=", " ", "ż", "#"]
  text = picks.map(pick => signs[Int(pick) % signs.size]).join("")
  for source in ["id,pl\nA,x\nB,y", "A\tx\nB\ty", "A\t5\"\nB\ty", "A=x\nB=y"] {
    strings = read(source)
    if strings.layout.can_hold(text) { expect strings.with_texts([copy text, "y"]) is not none }
  }
}

test "a text that would add a row is never written" {
  expect read("A=x").with_texts(["x\nB=y"]) is none
}
