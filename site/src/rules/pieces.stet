// Cuts a line into pieces, once. A rewrite then works a piece at a time and never reads its own
// output, which is why swapping two buttons can't replace a mention twice.
import unicode
import ./pictures { Finder }
import ./placeholders

// A `mark` is one character, such as a comma. A `name` is a control's, and may be several words.
// A `picture` is one that she has listed, and any other is a `placeholder`. An old control's
// picture then becomes a `name`, as its symbol does.
pub type Kind = word | space | mark | placeholder | picture | name

pub data Piece { text: Text, kind: Kind }

// What she has listed, on any platform, that decides how a line is cut.
pub data Signs { symbols: List<Text>, pictures: List<Text> = [] }

pub spec fn joined(pieces: [Piece]) -> [u8] { pieces.flat_map(piece => piece.text.bytes) }

// An old control's picture is still one once it has become a name.
pub fn Signs.is_listed_picture(self, piece: Piece) -> Bool {
  piece.kind is :picture | :name and @pictures.has(piece.text)
}

// Returns a line's words, spaces, marks, placeholders and listed pictures.
pub fn split(line: Str, signs: Signs) -> List<Piece> {
  // Every byte of the line is in exactly one piece.
  claim joined(result) == line.bytes

  // Only what she has listed, byte for byte, is a picture, and so may leave a line.
  claim every piece in result {
    if piece.kind == :picture { signs.pictures.has(piece.text) }
  }

  finder = Finder(line, signs.pictures)
  var pieces = List<Piece>(), rest = line
  while not rest.is_empty() {
    (size, kind) = measure_first(rest, signs.symbols, finder)
    pieces.push(Piece { text: rest[..size], kind })
    rest = rest[size..]
  }

  pieces
}

fn measure_first(rest: Str, symbols: [Text], finder: Finder) -> (Int, Kind) {
  claim if result.1 == :picture {
    any picture in finder.listed { picture.size == result.0 and rest.starts_with(picture) }
  }

  (size, kind) = measure_without_pictures(rest, symbols)
  if kind is :word | :space { return (size, kind) }

  picture_size = finder.size_at_start(rest)
  if picture_size > 0 and picture_size >= size { return (picture_size, :picture) }

  match finder.brackets_at_start(rest) {
    some(:prose) => (1, :mark)
    some(:tag(tag_size)) => (tag_size, :placeholder)
    none => (size, kind)
  }
}

fn measure_without_pictures(text: Str, symbols: [Text]) -> (Int, Kind) {
  claim result.1 != :picture

  if placeholders.size_at_start(text, symbols) is some(size) { return (size, :placeholder) }
  (word, _) = unicode.split_prefix_where(text, is_in_word)
  if not word.is_empty() { return (word.size, :word) }
  (space, _) = unicode.split_prefix_where(text, c => c.is_space())
  if not space.is_empty() { return (space.size, :space) }
  (text.first_chars(1).size, :mark)
}

pub fn is_in_word(c: Char) -> Bool { unicode.is_word_char(c) or c == '_' }

pub fn placeholders_in(line: Str, signs: Signs) -> List<Text> {
  split(line, signs).filter(piece => piece.kind == :placeholder).map(piece => piece.text)
}

// Returns what a piece is compared by. That ignores capitals, how an accent is encoded, and which
// kind of space was typed.
pub fn Piece.plain(self) -> Text {
  if @kind == :space { " " } else { plain(@text) }
}

pub fn plain(word: Str) -> Text { unicode.lower_simple(unicode.nfc(word)) }

pub fn has_line_break(text: Str) -> Bool {
  text.has('\n')
    or text.char_list().any(c => c is '\r' | '\u{b}' | '\u{c}' | '\u{85}' | '\u{2028}' | '\u{2029}')
}

pub fn text_of(pieces: [Piece]) -> Text {
  claim result.bytes == joined(pieces)

  var text = ""
  for piece in pieces { text.add(piece.text) }
  text
}

pub fn Piece.is_tag(self) -> Bool { @kind == :placeholder and @text[0] is '<' | '[' }

pub fn Piece.is_markup(self) -> Bool { @kind is :placeholder | :picture }
