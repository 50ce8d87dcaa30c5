// Cuts a line into pieces, once. A rewrite then works a piece at a time and never reads its own
// output, which is why swapping two buttons can't replace a mention twice.
import unicode
import ./placeholders
import ./tags

// A `mark` is one character, such as a comma. A `name` is a control's, and may be several words.
// A `picture` is one that she has listed. An old control's then becomes a `name`, as its symbol
// does.
pub type Kind = word | space | mark | placeholder | picture | name

pub data Piece { text: Text, kind: Kind }

// What she has listed, on any platform, that decides how a line is cut.
pub data Signs { symbols: List<Text>, pictures: List<Text> = [] }

pub spec fn joined(pieces: [Piece]) -> [u8] { pieces.flat_map(piece => piece.text.bytes) }

// An old control's picture is still one once it has become a name.
pub fn Signs.is_listed_picture(self, piece: Piece) -> Bool {
  piece.kind is :picture | :name and @pictures.has(piece.text)
}

// Returns a line's words, spaces, marks, placeholders and listed pictures.
pub fn split(line: Str, signs: Signs) -> List<Piece> {
  // Every byte of the line is in exactly one piece.
  claim joined(result) == line.bytes

  // Only what she has listed, byte for byte, is a picture, and so may leave a line.
  claim every piece in result {
    if piece.kind == :picture { signs.pictures.has(piece.text) }
  }

  pairs: List<tags.Pair> = if signs.pictures.is_empty() { [] } else { tags.pairs_in(line) }
  var pieces = List<Piece>(), rest = line
  while not rest.is_empty() {
    (size, kind) = measure_first(rest, line.size - rest.size, signs, pairs)
    pieces.push(Piece { text: rest[..size], kind })
    rest = rest[size..]
  }

  pieces
}

// `text` is the rest of a line, from `offset` on.
fn measure_first(text: Str, offset: Int, signs: Signs, pairs: [tags.Pair]) -> (Int, Kind) {
  claim if result.1 == :picture {
    any picture in signs.pictures { picture.size == result.0 and text.starts_with(picture) }
  }

  (size, kind) = measure_unlisted(text, signs.symbols)
  if kind is :word | :space { return (size, kind) }

  longest = longest_picture(text, offset, signs.pictures, pairs)
  if longest > 0 and longest >= size { return (longest, :picture) }

  measure_round_picture(text, offset, signs, pairs) else (size, kind)
}

// Square brackets round a picture are prose, as they are round "[A]". But an "=" of their own,
// outside any picture, makes them a tag.
fn measure_round_picture(text: Str, offset: Int, signs: Signs, pairs: [tags.Pair]) -> (Int, Kind)? {
  if text[0] != '[' { return none }
  present = signs.pictures.filter(picture => text.contains(picture))
  if present.is_empty() { return none }
  var size = 1, depth = 1, has_value = false
  while depth > 0 {
    byte = try text.get(size)
    skipped = longest_picture(text.bytes[size..], offset + size, present, pairs)
    size += max(skipped, 1)
    if skipped > 0 { continue }
    if byte == '[' { depth += 1 }
    if byte == ']' { depth -= 1 }
    if byte == '=' and depth == 1 { has_value = true }
  }

  if not present.any(picture => has_picture(text[1..size], picture)) { return none }
  if has_value { (size, :placeholder) } else { (1, :mark) }
}

// The longest wins, so the picture "<pad>" isn't found in a listed "<pad><hold>". A picture has
// both tags of a pair or neither, so "<B>" isn't found in "<B>Uwaga</B>".
fn longest_picture(text: [u8], offset: Int, pictures: [Text], pairs: [tags.Pair]) -> Int {
  var longest = 0
  for picture in pictures {
    invariant longest == 0
      or any found in pictures { found.size == longest and text.starts_with(found) }

    if picture.size <= longest or not text.starts_with(picture) { continue }
    end = offset + picture.size
    if pairs.all(pair => (offset <= pair.opening < end) == (offset <= pair.closing < end)) {
      longest = picture.size
    }
  }

  longest
}

// Whether a picture is anywhere in a text, other than as the start of a longer word.
pub fn has_picture(text: Str, picture: Str) -> Bool {
  if not text.contains(picture) { return false }
  may_run_on = picture.char_list().last().map(is_in_word) == true
  not may_run_on
    or text.split_text(picture)
      .list()[1..]
      .any(after => not after.first_chars(1).char_list().any(is_in_word))
}

fn is_in_word(c: Char) -> Bool { unicode.is_word_char(c) or c == '_' }

fn measure_unlisted(text: Str, symbols: [Text]) -> (Int, Kind) {
  claim result.1 != :picture

  if placeholders.size_at_start(text, symbols) is some(size) { return (size, :placeholder) }
  (word, _) = unicode.split_prefix_where(text, is_in_word)
  if not word.is_empty() { return (word.size, :word) }
  (space, _) = unicode.split_prefix_where(text, c => c.is_space())
  if not space.is_empty() { return (space.size, :space) }
  (text.first_chars(1).size, :mark)
}

pub fn placeholders_in(line: Str, signs: Signs) -> List<Text> {
  split(line, signs).filter(piece => piece.kind == :placeholder).map(piece => piece.text)
}

pub fn pictures_in(line: Str, signs: Signs) -> List<Text> {
  split(line, signs).filter(piece => piece.kind == :picture).map(piece => piece.text)
}

// Returns what a piece is compared by. That ignores capitals, how an accent is encoded, and which
// kind of space was typed.
pub fn Piece.plain(self) -> Text {
  if @kind == :space { " " } else { plain(@text) }
}

pub fn plain(word: Str) -> Text { unicode.lower_simple(unicode.nfc(word)) }

pub fn text_of(pieces: [Piece]) -> Text {
  claim result.bytes == joined(pieces)

  var text = ""
  for piece in pieces { text.add(piece.text) }
  text
}

pub fn Piece.is_tag(self) -> Bool { @kind == :placeholder and @text[0] is '<' | '[' }

pub fn Piece.is_markup(self) -> Bool { @kind is :placeholder | :picture }

// These may come between a verb and its object, as in "naciśnij szybko dwa razy przycisk A".
const adverbs: List<Text> = [
  "szybko", "krótko", "długo", "lekko", "mocno", "powoli", "delikatnie", "teraz", "ponownie",
  "znowu", "jeszcze", "jednocześnie", "dwukrotnie", "trzykrotnie", "wielokrotnie", "raz", "dwa",
  "trzy", "razy",
]

// Whether a piece can stand between a verb and its object.
pub fn Piece.is_filler(self) -> Bool {
  match @kind {
    :space => not @text.has('\n')
    :placeholder if placeholders.escaped_char(@text) is some(c) =>
      (c.is_space() and c != '\n') or is_opening_mark("{c}")
    :placeholder => @text[0] is not '\\' | '}'
    :picture => true
    :mark => is_opening_mark(@text)
    :word => adverbs.has(@plain()) or @text.to_int() is not none
    :name => false
  }
}

fn is_opening_mark(text: Str) -> Bool { text is "[" | "(" | "\"" | "„" | "«" | "*" }

pub fn Piece.is_closing_mark(self) -> Bool { @text is "]" | ")" | "”" | "»" }

// The mark in "1.5" or "1,5" ends neither a sentence nor a clause.
pub fn is_decimal_mark(parts: [Piece], at: Int) -> Bool {
  parts[at].text is "." | "," and parts.get(at + 1)?.text[0].is_digit() == true
}

// Returns the places of the words right before and after a piece, looking past fillers and the
// marks that enclose it. Any other mark, such as a comma, leaves that side with no word.
pub fn words_beside(parts: [Piece], at: Int) -> List<Int> {
  before = parts[..at].find_last_where(piece => not piece.is_filler())
  gap = parts[at + 1..].find_where(piece => not piece.is_filler() and not piece.is_closing_mark())
  var places = List<Int>()
  if before is some(place) { places.push(place) }
  if gap is some(size) { places.push(at + 1 + size) }
  places.filter(place => parts[place].kind == :word)
}
