// Recognizes what a game fills in or interprets as it runs: variables, markup and escapes.
import unicode
import ./tags

const name_bytes = ascii_set_where(c => c is 'a'..='z' | 'A'..='Z' | '0'..='9' | '_')
const letters = ascii_set_where(c => c is 'a'..='z' | 'A'..='Z' | '@')
const digits = ascii_set("0123456789")
const printf_options = ascii_set("0123456789$.+-#lh")
const braces = ascii_set(`{}`)
const variable_signs = ascii_set(`{}%$`)

// Returns the size of the placeholder that the text starts with, if it does. `symbols` are those of
// the controls, since "[A]" is a button's symbol in brackets, where "[name]" is a tag.
pub fn size_at_start(text: Str, symbols: [Text]) -> Int? {
  match try text.get(0) {
    '{' => choice_opening(text) else balanced_braces(text)
    '}' => choice_joint(text)
    '%' => percent_name(text) else printf(text)
    '$' => dollar_name(text)
    '<' => tag(text)
    '[' => bracketed(text, symbols)
    '&' => entity(text)
    '\\' => escape(text)
    else => none
  }
}

// Returns what the game fills in, inside a tag too, and the syntax of each ICU choice. This goes by
// the text alone, so nothing that she lists can hide a variable.
pub fn variables_in(text: Str) -> List<Text> {
  var variables = List<Text>(), rest = text
  while rest.bytes.find_in(variable_signs) is some(start) {
    rest = rest[start..]
    size = size_at_start(rest, [])
    if size is some(end) { variables.push(rest[..end]) }
    rest = rest[(size else 1)..]
  }

  variables
}

pub fn has_variable(text: Str) -> Bool { not variables_in(text).is_empty() }

fn balanced_braces(text: Str) -> Int? { balanced(text, '{', '}') }

// Returns where the first pair of these signs ends, past any that are inside it.
pub fn balanced(text: Str, opening: u8, closing: u8) -> Int? {
  var depth = 0
  for at, byte in text.bytes {
    if byte == opening { depth += 1 }
    if byte == closing {
      depth -= 1
      if depth == 0 { return at + 1 }
    }
  }

  none
}

// An ICU choice, such as "{n, plural, one {…} other {…}}", has prose in its branches. So only the
// syntax round them is a placeholder. This is the part before the first branch.
fn choice_opening(text: Str) -> Int? {
  (head, some(_)) = text[1..].cut('{') else return none
  kind = (try head.cut(',').1).trim()
  if head.has('}') or not (kind.starts_with("plural") or kind.starts_with("select")) { return none }
  head.size + 2
}

// This is the part between two branches, which has one selector, or after the last, which has none.
fn choice_joint(text: Str) -> Int {
  size = text[1..].bytes.find_in(braces) else return 1
  selectors = text[1..size + 1].replace(`\n`, " ").replace(`\t`, " ").words().list().size
  expected = if text[size + 1] == '{' { 1 } else { 0 }
  if selectors == expected { size + 2 } else { 1 }
}

// Returns where the name after a sign ends. It may be Polish, as in "$imię".
fn name_end(text: Str) -> Int {
  1 + unicode.split_prefix_where(text[1..], c => unicode.is_word_char(c) or c == '_').0.size
}

// Reads "%NAME%" and "%input.jump%", but leaves "%s%d" and "%dx%d" to `printf`.
fn percent_name(text: Str) -> Int? {
  var end = name_end(text)
  while end > 1 and text.get(end) is some('.' | '-' | ':') and name_end(text[end..]) > 1 {
    end += name_end(text[end..])
  }

  if text.get(end) != '%' { return none }
  if end > 1 and text.get(end + 1) is some(next) and name_bytes.has(next) { return none }
  end + 1
}

// Reads "%s", "%1$d" and "%.2f", and also Qt's "%1" and Python's "%(name)s".
fn printf(text: Str) -> Int? {
  start = if text.get(1) == '(' { (try text.find(')')) + 1 } else { 1 }
  end = text.bytes.skip(start, printf_options)
  if text.get(end) is some(conversion) and letters.has(conversion) { return end + 1 }
  number_end = text.bytes.skip(1, digits)
  if number_end > 1 { number_end } else { none }
}

// Reads "$name", "$NAME$" and "${name}".
fn dollar_name(text: Str) -> Int? {
  if text.get(1) == '{' { return balanced_braces(text) }
  end = name_end(text)
  if end == 1 { return none }
  if text.get(end) == '$' { end + 1 } else { end }
}

fn tag(text: Str) -> Int? {
  first = try text.get(1)
  if not (name_bytes.has(first) or first is '/' | '#') { return none }
  (inside, some(_)) = text[1..].cut('>') else return none
  if inside.has('<') { none } else { inside.size + 2 }
}

fn bracketed(text: Str, symbols: [Text]) -> Int? {
  (inside, some(rest)) = text[1..].cut(']') else return none

  // In "[B]bold[/B]", the B is markup, whatever the controller has.
  is_button = shows_buttons(inside, symbols) and not tags.is_closed_in_text(inside, rest)
  is_prose = has_space(inside) and not inside.has('=')
  if is_button or is_prose or inside.has('[') { none } else { inside.size + 2 }
}

// Brackets may hold one symbol, or several, as in "[LT+RT]" and "[LB/RB]".
fn shows_buttons(inside: Str, symbols: [Text]) -> Bool {
  symbols.has(inside)
    or symbols.has("[{inside}]")
    or inside.replace("+", "/").split('/').list().all(part => symbols.has(part))
}

pub fn has_space(text: Str) -> Bool { text.char_list().any(c => c.is_space()) }

fn escape(text: Str) -> Int? {
  if escaped_code(text) is not none { return 6 }
  if letters.has(try text.get(1)) { 2 } else { none }
}

// Reads the number in an escape such as "\u00a0", if the text starts with one.
fn escaped_code(text: Str) -> Int? {
  (try (try text.strip_prefix(`\u`)).slice(0, 4)).parse_digits(16)
}

pub fn escaped_char(text: Str) -> Char? { Char.of(u32(try escaped_code(text))) }

fn entity(text: Str) -> Int? {
  end = text.bytes.skip(if text.get(1) == '#' { 2 } else { 1 }, name_bytes)
  if end > 2 and text.get(end) == ';' { end + 1 } else { none }
}
