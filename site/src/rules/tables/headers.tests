import ./helpers { lines_of }
import ./string_table { read }

test "lines of key=value have no header" {
  (id, text) = each(("KEY", "Weź klucz przyciskiem X"), ("LANGUAGE", "Polski"))
  expect lines_of("{id}={text}") == ["{id}:{text}"]
}

test "another column can be chosen, if the table has it" {
  expect read("id,pl,new\nA,x,y", text_column: 2).lines[0].text == "y"
  expect read("id,pl,new\nA,x,y", text_column: each(0, 3)).lines[0].text == "x"
}
