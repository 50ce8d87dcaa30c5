// Says which texts she may list as pictures, and finds the listed ones that can't be ported.
import unicode
import ./doubts { Doubt }
import ./lexicon { Lexicon }
import ./pieces { Piece, Signs, plain }
import ./placeholders
import ./setup { Id, Platform }

// Why a text can't be a control's picture.
pub type Refusal = variable | taken(control_name: Text) | symbol | not_markup

// A blank text is no picture, and is never refused.
pub fn refusal(picture: Str, control: Id, platform: Platform, symbols: [Text]) -> Refusal? {
  if picture.is_empty() { return none }
  if placeholders.has_variable(picture) { return Refusal.variable }
  if platform.controls.first_where(
    other => other.id != control and other.forms.get(:picture) == picture
  ) is some(owner) {
    return Refusal.taken(owner.name())
  }

  parts = pieces.split(picture, Signs { symbols })
  inside = picture.trim_prefix("[").trim_suffix("]")
  if symbols.has(picture) or symbols.has(inside) { return Refusal.symbol }
  is_usable = match parts {
    [only] => can_draw(only)
    else => parts[0].is_tag()
      and parts[parts.size - 1].is_tag()
      and parts.all(part => part.kind != :placeholder or part.is_tag())
  }

  if is_usable { none } else { Refusal.not_markup }
}

// A space or a closing tag draws no button.
fn can_draw(piece: Piece) -> Bool {
  text = piece.text
  if piece.kind == :mark {
    return text.char_list().all(c => unicode.category(c) == :private_use)
  }

  if piece.kind != :placeholder { return false }
  match text[0] {
    '<' | '[' => text[1] != '/'
    '\\' => placeholders.escaped_char(text)?.is_space() == false
    else => text.starts_with("&#")
  }
}

// Finds the listed pictures that a placeholder has taken some or all of, as in
// "{hint:<sprite=12>}". A whole piece that's spelled like one is either that picture, or a tag
// that's closed, and neither is buried.
pub fn buried(parts: [Piece], signs: Signs) -> List<Doubt> {
  var doubts = List<Doubt>()
  if signs.pictures.is_empty() or parts.all(piece => piece.kind != :placeholder) { return doubts }
  rest = parts.map(piece => if signs.pictures.has(piece.text) { "\n" } else { piece.text }).join("")
  for picture in signs.pictures {
    doubt = Doubt.buried_picture(picture)
    if pieces.has_picture(rest, picture) and not doubts.has(doubt) { doubts.push(doubt) }
  }

  doubts
}

// A draft has to read back with a picture for each of the old line's, and no others.
pub fn misread(parts: [Piece], draft: [Text], signs: Signs) -> List<Doubt> {
  if signs.pictures.is_empty() { return [] }
  var wanted = List<Text>()
  for at, piece in parts {
    if signs.is_listed_picture(piece) { wanted.push(draft[at]) }
  }

  if pieces.pictures_in(draft.join(""), signs) == wanted { [] } else { [:misread_picture] }
}
