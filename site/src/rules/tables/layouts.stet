// The ways in which a string table may be laid out, and how the page tells which one it has.
import csv
import unicode
import ../placeholders
import ./quoted_cells { is_tall }

// `quoted` is what a spreadsheet saves. In the other two a quote is just text, though `plain_tabs`
// has quotes round a cell of several lines.
pub type Layout = quoted(csv.Separator) | plain_tabs | key_value

const separators = ascii_set("\t,;|=")

// It goes by what ends the first identifier, since the texts may have any sign in them.
pub fn guess(text: Str) -> Layout {
  var rows = text.lines().filter(line => not is_comment(line) and not opens_with_bracket(line))

  // An identifier may start as a comment does, as in "#STR_JUMP".
  if rows.is_empty() {
    rows = text.lines().filter(line => sign_after_id(line) is not none)
  }

  first = rows.first() else return :plain_tabs

  // A spreadsheet's first cell may have other signs in it, but tabs may also line up "=" signs.
  if first.has('\t') and not rows.all(row => sign_after_id(row) == '=') {
    _ = csv.rows(text, '\t') catch _ { return :plain_tabs }
    return :quoted('\t')
  }

  match sign_after_id(first) {
    some('=') => :key_value
    some(';') => :quoted(';')
    some('|') => :quoted('|')
    else => :quoted(',')
  }
}

// Returns a row's first separator, past any quotes round its identifier and tabs before an "=".
fn sign_after_id(row: Str) -> u8? {
  trimmed = unicode.trim(row)
  rest = if trimmed.starts_with("\"") { trimmed[1..].cut('"').1 else trimmed } else { trimmed }
  at = try rest.bytes.find_in(separators)
  if rest[at..].trim_start().starts_with("=") { '=' } else { rest[at] }
}

// A blank line counts too.
fn is_comment(line: Str) -> Bool {
  trimmed = unicode.trim(line)
  trimmed.is_empty() or trimmed[0] is '#' | ';' or trimmed.starts_with("//")
}

fn opens_with_bracket(line: Str) -> Bool { unicode.trim(line).starts_with("[") }

// "[menu] ; główne" heads a section, but "[A] Skok" is text that has lost its identifier.
fn heads_section(line: Str) -> Bool {
  if not opens_with_bracket(line) { return false }
  end = placeholders.balanced(line, '[', ']') else line.size
  is_comment(line[end..])
}

// Whether a row with no separator is passed over. Any other has lost its identifier or its text.
pub fn is_skipped(row: Str) -> Bool { is_comment(row) or heads_section(row) }

// Without quoting, a text has to keep to its own line and cell. A cell of several lines has quotes.
pub fn Layout.can_hold(self, text: Str, old_text: Str) -> Bool {
  match self {
    :quoted(_) => true
    :plain_tabs => (not is_tall(text) or is_tall(old_text)) and not text.has('\t')
    :key_value => not is_tall(text) and text.trim_start() == text
  }
}

pub fn Layout.file_ending(self) -> Str {
  match self {
    :quoted('\t') | :plain_tabs => "tsv"
    :quoted(_) => "csv"
    :key_value => "txt"
  }
}
