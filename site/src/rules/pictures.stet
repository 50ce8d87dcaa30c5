// Finds the pictures that she has listed in a line, and says which texts she may list. For those
// that she hasn't, see `checks/unlisted_pictures`.
import unicode
import ./pieces { Piece, Signs, is_in_word }
import ./placeholders
import ./setup { Id, Platform }
import ./tags

// Looks for the listed pictures while a line is being cut. Its methods take the `rest` of that
// line.
pub type Finder { pub readonly listed: [Text], line_size: Int, pairs: List<tags.Pair> }

// What a pair of square brackets with a picture in it is.
pub type Brackets = prose | tag(size: Int)

pub fn Finder.new(line: Str, listed: [Text]) -> Finder {
  pairs: List<tags.Pair> = if listed.is_empty() { [] } else { tags.pairs_in(line) }
  Finder { listed, line_size: line.size, pairs }
}

// Returns 0 if no picture starts here.
pub fn Finder.size_at_start(self, rest: Str) -> Int { @longest(rest, @listed) }

// The longest wins, so the picture "<pad>" isn't found in a listed "<pad><hold>". A picture has
// both tags of a pair or neither, so "<B>" isn't found in "<B>Uwaga</B>".
fn Finder.longest(self, rest: [u8], candidates: [Text]) -> Int {
  start = @line_size - rest.size
  var longest = 0
  for picture in candidates {
    invariant longest == 0
      or any found in candidates { found.size == longest and rest.starts_with(found) }

    if picture.size <= longest or not rest.starts_with(picture) { continue }
    end = start + picture.size
    if @pairs.all(pair => (start <= pair.opening < end) == (start <= pair.closing < end)) {
      longest = picture.size
    }
  }

  longest
}

// Square brackets round a picture are prose, as they are round "[A]". But an "=" of their own makes
// them a tag. Returns none unless brackets start here and have a picture in them.
pub fn Finder.brackets_at_start(self, rest: Str) -> Brackets? {
  if rest[0] != '[' { return none }
  present = @listed.filter(picture => rest.contains(picture))
  if present.is_empty() or not rest.has(']') { return none }
  (size, marks) = try @read_brackets(rest, present)
  if not present.any(picture => occurs_in(rest[1..size], picture)) { return none }
  if has_own_equals(marks) { Brackets.tag(size) } else { Brackets.prose }
}

// Returns the size of the brackets that start here, and each "[", "]" and "=" inside them. Those
// that are part of a picture don't count.
fn Finder.read_brackets(self, rest: [u8], present: [Text]) -> (Int, List<u8>)? {
  var marks = List<u8>(), size = 1, depth = 1
  loop {
    picture_size = @longest(rest[size..], present)
    size += picture_size
    if picture_size > 0 { continue }

    byte = try rest.get(size)
    size += 1
    if byte is not '[' | ']' | '=' { continue }
    depth += depth_change(byte)
    if depth == 0 { return (size, marks) }
    marks.push(byte)
  }
}

// An "=" inside a further pair of square brackets belongs to those.
fn has_own_equals(marks: [u8]) -> Bool {
  var depth = 0
  for byte in marks {
    if byte == '=' and depth == 0 { return true }
    depth += depth_change(byte)
  }

  false
}

table depth_change(byte: u8) -> Int {
  '['  => 1
  ']'  => -1
  else => 0
}

// Whether a picture is anywhere in a text, other than as the start of a longer word.
fn occurs_in(text: Str, picture: Str) -> Bool {
  if not text.contains(picture) { return false }
  may_run_on = picture.char_list().last().map(is_in_word) == true
  not may_run_on
    or text.split_text(picture)
      .list()[1..]
      .any(after => not after.first_chars(1).char_list().any(is_in_word))
}

// Returns the pictures that are pieces of a line, in order.
pub fn found_in(line: Str, signs: Signs) -> List<Text> {
  pieces.split(line, signs).filter(piece => piece.kind == :picture).map(piece => piece.text)
}

// Returns the pictures that a placeholder has taken some or all of, as in "{hint:<sprite=12>}". A
// whole piece that's spelled like one is either that picture, or a tag that's closed, and neither
// is buried.
pub fn buried_in(parts: [Piece], signs: Signs) -> List<Text> {
  var buried = List<Text>()
  if signs.pictures.is_empty() or parts.all(piece => piece.kind != :placeholder) { return buried }
  rest = parts.map(piece => if signs.pictures.has(piece.text) { "\n" } else { piece.text }).join("")
  for picture in signs.pictures {
    if occurs_in(rest, picture) and not buried.has(picture) { buried.push(picture) }
  }

  buried
}

// Why a text can't be a control's picture.
pub type Refusal = variable | taken(control_name: Text) | symbol | not_markup

// A blank text is no picture, and is never refused.
pub fn refusal(picture: Str, control: Id, platform: Platform, symbols: [Text]) -> Refusal? {
  if picture.is_empty() { return none }
  if placeholders.has_variable(picture) { return Refusal.variable }
  if platform.controls.first_where(
    other => other.id != control and other.forms.get(:picture) == picture
  ) is some(owner) {
    return Refusal.taken(owner.name())
  }

  parts = pieces.split(picture, Signs { symbols })
  inside = picture.trim_prefix("[").trim_suffix("]")
  if symbols.has(picture) or symbols.has(inside) { return Refusal.symbol }
  is_usable = match parts {
    [only] => can_draw(only)
    else => parts[0].is_tag()
      and parts[parts.size - 1].is_tag()
      and parts.all(part => part.kind != :placeholder or part.is_tag())
  }

  if is_usable { none } else { Refusal.not_markup }
}

// A space or a closing tag draws no button.
fn can_draw(piece: Piece) -> Bool {
  text = piece.text
  if piece.kind == :mark {
    return text.char_list().all(c => unicode.category(c) == :private_use)
  }

  if piece.kind != :placeholder { return false }
  match text[0] {
    '<' | '[' => text[1] != '/'
    '\\' => placeholders.escaped_char(text)?.is_space() == false
    else => text.starts_with("&#")
  }
}
