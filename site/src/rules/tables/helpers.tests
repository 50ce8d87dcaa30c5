import ./string_table { read }

pub fn lines_of(text: Str) -> List<Text> { read(text).lines.map(line => "{line.id}:{line.text}") }

// A table's first rows in each layout, and what stands before and after a later row's text.
pub table Style | top: Str            | joint: Str | after: Str {
  commas        | "id,pl,note"        | ","        | `,"a, ""b"""`
  semicolons    | "\u{feff}Key;en;PL" | ";Yes;"    | ""
  tabs          | "id\tpl\tnote"      | "\t"       | "\t"
  plain_tabs    | "id\tpl\t5\" ekran" | "\t"       | "\tż"
  key_value     | "[main]\nFIRST=Nic" | " =  "     | ""
}
