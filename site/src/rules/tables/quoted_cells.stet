// Finds quoted cells where the CSV reader can't. So there are three ways, with different answers:
//
// - The CSV reader reads a `quoted` table's rows, and refuses a quote that's out of place.
// - `breaks_in_quotes` finds the same cells in any table that the reader accepts, and refuses none.
//   It takes a stray quote as text, and lets a cell that's never closed run to the end, since she
//   may still be typing it.
// - `tall_cell_size` is for `plain_tabs`, which the reader has refused. Any quote there may be just
//   text, so a cell counts only if it's closed, has no tab, and is "tall", with several lines.
import csv
import ./layouts { Layout }

const cell_ends = ascii_set("\t\n")

// Returns each row of a plain layout as it's written, with its line end.
pub fn cut_plain_rows(text: Str, layout: Layout) -> List<Str> {
  if layout != :plain_tabs { return text.split_inclusive('\n') }
  var rows = List<Str>(), start = 0, at = 0
  loop {
    if tall_cell_size(text[at..]) is some(size) { at += size }
    end = at + (text[at..].bytes.find_in(cell_ends) else break)
    at = end + 1
    if text[end] == '\n' {
      rows.push(text[start..at])
      start = at
    }
  }

  if start < text.size { rows.push(text[start..]) }
  rows
}

// Returns the size of the cell of several lines that a text starts with, if it does. That opens
// with a quote, has no tab inside, doubles its own quotes, and closes right before a tab or a row's
// end.
fn tall_cell_size(text: Str) -> Int? {
  inside = (try text.strip_prefix("\"")).cut('\t').0
  var end = try inside.find('"')
  while inside.get(end + 1) == '"' { end += 2 + try inside[end + 2..].find('"') }
  ends_cell = inside.get(end + 1) is none | some('\n' | '\r')
  if ends_cell and is_tall(inside[..end]) { end + 2 } else { none }
}

pub fn is_tall(text: Str) -> Bool { text.has('\n') or text.has('\r') }

// These two are for `plain_tabs`, where a cell of one line is written just as it is.
pub fn unquote_if_tall(cell: Str) -> Text {
  if is_tall(cell) { cell[1..cell.size - 1].replace(`""`, `"`) } else { cell }
}

pub fn quote_if_tall(text: Str) -> Text {
  if is_tall(text) { "\"{text.replace(`"`, `""`)}\"" } else { text }
}

// Returns the lines that end inside a quoted cell. A table that she's typing may not be readable
// yet, so this doesn't go by its rows.
pub fn breaks_in_cells(text: Str, layout: Layout) -> Set<Int> {
  if layout is :quoted(separator) { return breaks_in_quotes(text, separator) }
  var found = Set<Int>(), line = 0
  for row in cut_plain_rows(text, layout) {
    breaks = row.trim_suffix("\n").count("\n")
    for inside in line..line + breaks { found.add(inside) }
    line += breaks + 1
  }

  found
}

fn breaks_in_quotes(text: Str, separator: csv.Separator) -> Set<Int> {
  var found = Set<Int>(), line = 0, is_quoted = false, may_open = true
  for byte in text.trim_prefix("\u{feff}").bytes {
    if byte == '"' and (is_quoted or may_open) {
      is_quoted = not is_quoted
      may_open = true
      continue
    }

    may_open = byte == separator or byte == '\n'
    if byte == '\n' {
      if is_quoted { found.add(line) }
      line += 1
    }
  }

  found
}
