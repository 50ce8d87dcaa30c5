// A browser's text field makes every line end an LF. This puts back the ones that a text had, and
// finds a row that ends in a CR alone.
import diff
import ./layouts { Layout }
import ./quoted_cells { breaks_in_cells }

// Returns a text as a field holds it.
pub fn as_shown(text: Str) -> Text { text.replace("\r\n", "\n").replace("\r", "\n") }

// Returns a table's text after an edit in a field. `at_first` is its text when she began to type.
pub fn after_edit(typed: Str, before: Str, at_first: Str) -> Text {
  if not before.has('\r') and not at_first.has('\r') { return typed }
  shown = as_shown(typed)
  in_cells = breaks_in_cells(shown, layouts.guess(shown))
  restore(typed, before, at_first, at => not in_cells.has(at))
}

// Returns a field's text, with the line ends that it had `before` this edit. A line that was there
// `at_first` gets its end back too, as when she undoes a deletion. A new break that `ends_row` is
// like the first such one that's kept, and any other is LF.
pub fn restore(typed: Str, before: Str, at_first: Str, ends_row: fn(Int) -> Bool) -> Text {
  shown = as_shown(typed)
  lines = shown.split_inclusive('\n')
  var ends = kept_ends(at_first, lines, ends_row, is_latest: false)
  for at, kept in kept_ends(before, lines, ends_row, is_latest: true) { ends[at] = kept }

  var row_end: Str = "\n"
  for at in 0..shown.count("\n") {
    if ends.get(at) is some(kept) and kept != "\r" and ends_row(at) {
      row_end = kept
      break
    }
  }

  var text = "", end: Str = ""
  for at, line in lines {
    content = line.strip_suffix("\n") else return text + line
    follows_cr = content.is_empty() and end == "\r"
    end = ends.get(at) else if ends_row(at) { row_end } else { "\n" }

    // A lone CR and then an LF would be a single break.
    if follows_cr and end == "\n" { end = "\r\n" }
    text.add("{content}{end}")
  }

  text
}

// Returns the old end of each line that's still there, under its new place. If the old text is the
// latest, a run of edited lines keeps its last break too, since that comes after her edit. But
// no row that she writes ends in a lone CR, which would stop her table from being read.
fn kept_ends(
  old_text: Str,
  lines: [Str],
  ends_row: fn(Int) -> Bool,
  is_latest: Bool,
) -> Map<Int, Str> {
  old_ends = ends_in(old_text)
  shown = as_shown(old_text)
  old_lines = shown.split_inclusive('\n')
  same = diff.items(old_lines, lines)
    .filter_map(change => if change is :same(from, to) { some((Int(from), Int(to))) } else { none })
  var kept = Map<Int, Str>(), last = (-1, -1)
  for (from, to) in same + [(old_lines.size, lines.size)] {
    follows_edit = from > last.0 + 1 and to > last.1 + 1
    if is_latest and follows_edit and old_ends.get(from - 1) is some(end) {
      if end != "\r" or not ends_row(to - 1) { kept[to - 1] = end }
    }

    // Each new row starts out blank, and isn't some blank line that she removed earlier.
    may_be_new = not is_latest and old_lines.get(from) == "\n" and from > last.0 + 1
    if not may_be_new and old_ends.get(from) is some(end) { kept[to] = end }
    last = (from, to)
  }

  kept
}

fn ends_in(text: Str) -> List<Str> {
  var ends = List<Str>()
  for at, byte in text.bytes {
    if byte == '\r' {
      ends.push(if text.get(at + 1) == '\n' { "\r\n" } else { "\r" })
    }

    if byte == '\n' and not text[..at].ends_with("\r") { ends.push("\n") }
  }

  ends
}

// A game may or may not end a row at a CR that has no LF, so nothing says where its identifiers
// are. Returns the first line that ends in one, outside a quoted cell.
pub fn first_lone_cr(text: Str, layout: Layout) -> Int? {
  if text.count("\r") == text.count("\r\n") { return none }
  in_cells = breaks_in_cells(as_shown(text), layout)
  for at, end in ends_in(text) {
    if end == "\r" and not in_cells.has(at) { return at + 1 }
  }

  none
}
