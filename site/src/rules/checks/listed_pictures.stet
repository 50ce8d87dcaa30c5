// Holds a line back if one of her listed pictures can't be ported in it.
import ../doubts { Doubt }
import ../pictures
import ../pieces { Piece, Signs }

// A placeholder never changes, so nor does a picture inside it.
pub fn buried(parts: [Piece], signs: Signs) -> List<Doubt> {
  pictures.buried_in(parts, signs).map(picture => Doubt.buried_picture(picture))
}

// A draft has to read back with a picture for each of the old line's, and no others.
pub fn misread(parts: [Piece], draft: [Text], signs: Signs) -> List<Doubt> {
  if signs.pictures.is_empty() { return [] }
  var wanted = List<Text>()
  for at, piece in parts {
    if signs.is_listed_picture(piece) { wanted.push(draft[at]) }
  }

  if pictures.found_in(draft.join(""), signs) == wanted { [] } else { [:misread_picture] }
}
