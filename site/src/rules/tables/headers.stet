// Tells a header from a line, and picks the column that has the Polish text.
import unicode

const id_headings: List<Text> = [
  "id", "key", "keys", "name", "string_id", "string id", "identifier", "klucz",
]

// The likeliest come first.
const text_headings: List<Text> = [
  "pl", "pl-pl", "pl_pl", "polish", "polish(pl)", "polski", "tekst", "text",
]

pub fn is_header(cells: [Text]) -> Bool {
  id_headings.has(heading(cells[0])) or cells.any(cell => text_headings.has(heading(cell)))
}

fn heading(cell: Str) -> Text { unicode.trim(cell).lower_ascii() }

pub fn unnamed_column(at: Int) -> Text { "Column {at + 1}" }

// A column may have been chosen in an earlier table, where it had the `chosen_heading`. If this
// table has no such column, the likeliest is picked.
pub fn text_column(names: [Text], chosen_column: Size?, chosen_heading: Text?) -> Size {
  wanted = follow_column(chosen_column, chosen_heading, names)
  if wanted is some(column) and 0 < column < names.size { column } else { guess_column(names) }
}

// Returns where a chosen column is now.
fn follow_column(column: Size?, old_name: Text?, names: [Text]) -> Size? {
  name = old_name else return column
  if names.get(try column) == name { column } else { names.find(name) }
}

fn guess_column(names: [Text]) -> Size {
  for wanted in text_headings {
    if names.find_where(name => heading(name) == wanted) is some(column) and column > 0 {
      return column
    }
  }

  1
}
